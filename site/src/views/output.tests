import test_tabs { css, open_tab }
import ../steps { begin_stroke, cell, downloaded, enter, pick_layout, stroke }

with test_tabs

test "the CSS follows the painting, and hides an erased region in that layout" {
  tab = open_tab("/")
  tab.click("Eraser")
  stroke(tab, cell(2, 1), cell(4, 1))
  enter(tab, "Gap", "10")
  enter(tab, "Margin", "30")
  text = downloaded(tab)
  expect text.cut_text("/* Desktop */\n").1?.lines() == [
    `@media (width >= 1024px) {`,
    `  .page {`,
    `    grid-template-columns: 220px minmax(0, 1fr) minmax(0, 1fr) 280px;`,
    `    grid-template-rows: minmax(96px, max-content) 1fr 1fr minmax(88px, max-content);`,
    `    grid-template-areas:`,
    `      "header header  header  header"`,
    `      ".      article article sidebar"`,
    `      ".      article article sidebar"`,
    `      ".      footer  footer  footer";`,
    `    gap: 10px;`,
    `    padding: 30px;`,
    `  }`,
    `  .page-menu { display: none !important; }`,
    `}`,
  ]
  expect tab.is_visible("menu is left out of Desktop.")

  tab.click(css(".listing button"))
  expect tab.copied() == text
}

test "the listing scrolls to the chosen layout, and the page stays where it is" {
  tab = open_tab("/")
  pick_layout(tab, "Tablet")
  comment = tab.bounding_boxes(css("#listing span", text: "/* Tablet */"))[0]
  expect (comment.y - tab.bounding_box(css("#listing")).y).abs() < 60.0
  expect tab.bounding_box(css("h1")).y > 0.0
}

test "the HTML has each region's element" {
  tab = open_tab("/")
  tab.type("Element", "section")
  tab.click("HTML")
  markup = downloaded(tab)
  expect markup.lines()[1] == `  <section class="page-header">header</section>`
  tab.click("Whole page")
  whole = downloaded(tab)
  expect whole.contains(markup) and whole.contains("@media (width < 600px)")
}

test "there's no code while a region is misshapen, and a repair brings it back" {
  tab = open_tab("/")
  before = downloaded(tab)
  tab.click(cell(2, 2))
  expect tab.is_disabled("Download") and not tab.has_text(css(".listing"), "display")
  tab.click("Repair article")
  expect tab.has_text(css(".listing"), "display")
  expect downloaded(tab) == before
}

test "the code is held back as soon as a stroke bends a region" {
  tab = open_tab("/")
  begin_stroke(tab, cell(2, 1), cell(2, 2))
  expect tab.is_disabled("Download")
  tab.point_at(cell(2, 4), 12.0, 12.0)
  expect tab.is_enabled("Download")
}

test "each part of the code, and the design, is downloaded under its own name" {
  tab = open_tab("/")
  for part in ["CSS", "HTML", "Whole page"] {
    tab.click(part)
    tab.click("Download")
  }

  tab.click("Save")
  expect tab.downloads().map(file => file.name)
    == ["layout.css", "regions.html", "layout.html", "design.json"]
}
