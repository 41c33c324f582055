import test_tabs { css, open_blank_tab, open_tab, role }
import ./steps { cell, checks, downloaded, picture }

with test_tabs

test "README.md's example goes from the magazine, through a check and its fix, to the CSS" {
  narrow = "sidebar is too narrow at 600–723 px. It needs 220 px, and gets as little as 178 px."
  tab = open_tab("/")
  expect checks(tab).size == 3 and checks(tab)[1] == narrow
  tab.click("Show in Tablet")
  expect tab.is_visible("Tablet at 600 px")
  expect tab.texts(css(".page-sidebar .caption")) == ["sidebar 178 px"]
  tab.click("Start Tablet at 724 px")
  expect checks(tab).size == 2 and not checks(tab).has(narrow)

  tablet = [
    `/* Tablet */`,
    `@media (724px <= width < 1024px) {`,
    `  .page {`,
    `    grid-template-columns: minmax(0, 1fr) minmax(0, 1fr) minmax(0, 1fr);`,
    `    grid-template-rows: minmax(88px, max-content) minmax(64px, max-content) 1fr minmax(80px, max-content);`,
    `    grid-template-areas:`,
    `      "header  header  header"`,
    `      "menu    menu    menu"`,
    `      "article article sidebar"`,
    `      "footer  footer  footer";`,
    `    gap: 16px;`,
    `    padding: 16px;`,
    `  }`,
    `}`,
  ]
  expect downloaded(tab).contains(tablet.join("\n"))
}

test "the page fits a phone, even with twelve columns, and can be painted there" {
  tab = open_tab("/")
  tab.resize(360, 740)
  tab.tap(css(".quick-palette button", text: "footer"))
  tab.tap(cell(4, 1))
  expect picture(tab) == "hhhh/maas/maas/ffff"
  for _ in 4..12 { tab.press_in(role(:button, "Add a column"), "enter") }
  expect not tab.overflows_horizontally(css("html"))
}

test "on a phone's touch screen, the top bar and the buttons of a panel are whole" {
  set_time_limit(2m)
  width = each(320, 360, 390, 412)
  tab = open_blank_tab()
  tab.add_touch_screen()
  tab.resize(width, 800)
  tab.visit("/")
  expect not tab.overflows_horizontally(css("html"))

  var boxes = ["Save", "Help"].map(button => tab.bounding_box(button))
  for track in ["#track-column-0", "#track-column-3", "#track-row-0"] {
    tab.tap(css(track))
    boxes.append(tab.bounding_boxes(css(".track-editor button")))
    expect not tab.overflows_horizontally(role(:dialog))
    tab.press("escape")
  }

  expect boxes.size == 2 + 6 + 6 + 7
  for box in boxes { expect box.x >= 0.0 and box.x + box.width <= F64(width) }
}

test "nothing that's done at random breaks the page" {
  set_time_limit(5m)
  open_tab("/").run_random_steps(150)
}
