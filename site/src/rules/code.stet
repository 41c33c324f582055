// Writes a sheet out as CSS, with the HTML that goes with it.
import ./grid { Grid, RegionId }
import ./layouts { Widths }
import ./regions { Region }
import ./sheet { Block, Sheet }
import ./track { Track }

// The preview runs the same rules as the finished page, but measures its frame and not the window.
pub table Target | query: Str   | full_height: Str {
  window         | "@media"     | "100dvh"
  preview        | "@container" | "100%"
}

pub fn css(sheet: Sheet, target: Target) -> Text {
  page = [
    ".page \{",
    "  display: grid;",
    "  box-sizing: border-box;",
    "  min-height: {target.full_height};",
    "}",
  ]
  areas = sheet.regions.map(area_css)

  // The widths are checked for a grid that reaches both edges of the window.
  var parts: List<Text> = if target is :window { [`body { margin: 0; }`] } else { [] }
  parts.push(page.join("\n"))
  if not areas.is_empty() { parts.push(areas.join("\n")) }
  parts += sheet.blocks.map(block => block_css(block, sheet.regions, target))
  parts.join("\n\n") + "\n"
}

// The numbers of the first and the last line that one layout has in the CSS.
pub fn lines_of_block(sheet: Sheet, index: Size) -> (Int, Int) {
  sizes = sheet.blocks.map(block => block_css(block, sheet.regions, :window).lines().size)
  last = css(sheet, :window).lines().size - sizes[index + 1..].sum(size => size + 1)
  (last - sizes[index] + 1, last)
}

// Browsers give a figure margins, which would leave it 80 pixels narrower than it was checked at.
fn area_css(region: Region) -> Text {
  reset = if region.tag is :figure { " margin: 0;" } else { "" }
  ".page-{region.name} \{ grid-area: {region.name};{reset} }"
}

fn block_css(block: Block, regions: [Region], target: Target) -> Text {
  layout = block.layout
  var lines: List<Text> = [
    "/* {comment_safe(layout.name)} */",
    "{target.query} ({condition(block.widths)}) \{",
    "  .page \{",
    "    grid-template-columns: {layout.grid.columns.map(column_size).join(" ")};",
    "    grid-template-rows: {layout.grid.rows.map(row_size).join(" ")};",
    "    grid-template-areas:",
    "      {area_rows(layout.grid, regions).join("\n      ")};",
    "    gap: {layout.gap}px;",
    "    padding: {layout.margin}px;",
  ]
  if layout.max_width is some(most) {
    lines += ["    max-width: {most}px;", "    margin-inline: auto;"]
  }

  lines.push("  }")

  // This has to outrank any display that the designer gives the region, even in a style attribute.
  lines += block.hidden.map(region => "  .page-{region.name} \{ display: none !important; }")
  lines.push("}")
  lines.join("\n")
}

// With min-width and max-width, a zoomed window of 599.5 pixels would fall between two layouts.
fn condition(widths: Widths) -> Text {
  until = widths.until else return "width >= {widths.from}px"
  if widths.from == 0 { "width < {until}px" } else { "{widths.from}px <= width < {until}px" }
}

// A bare 1fr would stretch to fit a long word, and the widths that were checked wouldn't hold.
fn column_size(track: Track) -> Text {
  match track {
    :share(_) => "minmax(0, {track.label()})"
    :share_at_least(_, least) => "minmax({least}px, {track.label()})"
    else => track.label()
  }
}

// With auto in place of max-content, a fitting row would stretch over the leftover height.
fn row_size(track: Track) -> Text {
  if track is :fit(least) { "minmax({least}px, max-content)" } else { track.label() }
}

// The names are padded so that the columns line up.
fn area_rows(grid: Grid, regions: [Region]) -> List<Text> {
  names = grid.owners.map(line => line.map(owner => area_name(owner, regions)))
  sizes =
    List.filled_by(grid.columns.size, column => names.map(line => line[column].size).max() else 0)
  names.map(line => {
    padded = List.filled_by(line.size, column => line[column].pad_end(sizes[column]))
    "\"{padded.join(" ").trim()}\""
  })
}

fn area_name(owner: RegionId?, regions: [Region]) -> Text {
  id = owner else return "."
  regions.first_where(region => region.id == id)?.name else panic("all paint belongs to a region")
}

// A layout's name can be any text, and mustn't end the comment or the style element that it's in.
fn comment_safe(name: Str) -> Text { name.replace("*", "").replace("<", "") }

pub fn markup(sheet: Sheet) -> Text {
  children =
    sheet.regions.map(it => "  <{it.tag.name} class=\"page-{it.name}\">{it.name}</{it.tag.name}>\n")
  "<div class=\"page\">\n{children.join("")}</div>\n"
}

// A page that works by itself. Its regions are tinted so that they show before they have content.
// They have no padding, which would make a thin one spill out of its tracks.
pub fn whole_page(sheet: Sheet) -> Text {
  """
    <!doctype html>
    <html lang="en">
    <meta charset="utf-8">
    <meta name="viewport" content="width=device-width, initial-scale=1">
    <title>Layout</title>
    <style>
    body \{ font-family: system-ui, sans-serif; }
    .page > * \{ background: #ece9f8; text-indent: 8px; line-height: 2; }

    {css(sheet, :window)}</style>
    {markup(sheet)}</html>

    """
}
