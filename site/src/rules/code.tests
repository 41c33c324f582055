import ./design { Design }
import ./examples { Example }
import ./layouts { Layout, Layouts }
import ./pictures { grid_of }
import ./regions { Regions }
import ./sheet { sheet_for }

fn small_design() -> Design {
  var regions = Regions()
  for name in ["menu", "article"] { _ = regions.add(name) }

  var wide = grid_of("abb/.bb")
  wide.resize_track(:column, 0, :fixed(200))
  wide.resize_track(:column, 2, :share(3))
  wide.resize_track(:row, 1, :fixed(80))
  var layouts = Layouts(Layout { name: "Small", grid: grid_of("b") })
  layouts.split(700, "")
  layouts.set(1, Layout { name: "Wide */</style>", grid: wide, gap: 8, margin: 32 })
  Design { regions, layouts }
}

fn sheet_of(design: Design) -> Sheet { sheet_for(design) else panic("every region is solid") }

test "the rules place each region, and hide the one that's left out" {
  expect css(sheet_of(small_design()), :window).lines() == [
    `body { margin: 0; }`,
    "",
    `.page {`,
    `  display: grid;`,
    `  box-sizing: border-box;`,
    `  min-height: 100dvh;`,
    `}`,
    "",
    `.page-menu { grid-area: menu; }`,
    `.page-article { grid-area: article; }`,
    "",
    `/* Small */`,
    `@media (width < 700px) {`,
    `  .page {`,
    `    grid-template-columns: minmax(0, 1fr);`,
    `    grid-template-rows: 1fr;`,
    `    grid-template-areas:`,
    `      "article";`,
    `    gap: 16px;`,
    `    padding: 16px;`,
    `  }`,
    `  .page-menu { display: none !important; }`,
    `}`,
    "",
    `/* Wide //style> */`,
    `@media (width >= 700px) {`,
    `  .page {`,
    `    grid-template-columns: 200px minmax(0, 1fr) minmax(0, 3fr);`,
    `    grid-template-rows: 1fr 80px;`,
    `    grid-template-areas:`,
    `      "menu article article"`,
    `      ".    article article";`,
    `    gap: 8px;`,
    `    padding: 32px;`,
    `  }`,
    `}`,
  ]
}

test "a fitting row has its least height, and grows only for its content" {
  var design = small_design()
  design.change_layout(1, it => it.grid.resize_track(:row, 0, :fit(64)))
  expect css(sheet_of(design), :window)
    .contains("grid-template-rows: minmax(64px, max-content) 80px;")
}

test "a maximum width applies in its own layout alone, and centers the page" {
  var design = small_design()
  design.change_layout(0, it => it.max_width = 500)
  sheet = sheet_of(design)
  expect css(sheet, :window).lines()[19..23]
    == [`    padding: 16px;`, `    max-width: 500px;`, `    margin-inline: auto;`, `  }`]
  expect css(sheet, :window).lines().count(line => line.contains("max-width")) == 1
}

test "a figure loses the margins that browsers give it" {
  expect css(sheet_of(Example.dashboard.design()), :window)
    .contains(`.page-chart { grid-area: chart; margin: 0; }`)
}

test "a middle layout is bounded on both sides" {
  expect css(sheet_of(Example.magazine.design()), :window)
    .contains("@media (600px <= width < 1024px)")
}

expect [0, 1].map(index => lines_of_block(sheet_of(small_design()), index)) == [(12, 23), (25, 36)]

test "the markup is in reading order" {
  var design = small_design()
  design.regions.move(0, 1)
  expect markup(sheet_of(design)).lines() == [
    `<div class="page">`,
    `  <article class="page-article">article</article>`,
    `  <nav class="page-menu">menu</nav>`,
    `</div>`,
  ]
}

test "the reading order has no effect on where the regions go" {
  var design = small_design()
  design.regions.move(0, 1)
  expect css(sheet_of(design), :window).contains(`"menu article article"`)
}

test "the whole page has a phone measure its own width" {
  expect whole_page(sheet_of(small_design()))
    .contains(`<meta name="viewport" content="width=device-width, initial-scale=1">`)
}

expect sheet_for(Example.tangle.design()) is none
