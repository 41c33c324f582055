# Page Regions Painter

Paint a page's named regions on a grid for each screen width, have them checked for shape, size and
reading order, and take the CSS. It runs in the browser with no server, and keeps your design there.
It's written in Stet, whose pages are experimental. It has only been tried in Chromium.

    stet run --watch    # serves the page, and prints its address
    stet release        # proves, tests, and writes the site to site/dist

## Using it

1. **Pick a layout on the ruler.** Drag the line between two layouts to move the breakpoint, or
   start a new layout at the width that you're looking at.
2. **Pick a region and paint** with the brush, the box or the eraser. Click a row's or a column's
   size to fix it in pixels, or to let it share the leftover space.
3. **Read the checks.** Most come with a fix, and stripes on the ruler mark the widths that are tight.
4. **Drag the preview's edge,** and then copy or download the CSS and the HTML.

Changes can be undone until you reload. Help lists the keys, and the example "A tangle to mend" has
every kind of finding.

## The rules that it keeps

| Rule | Proved, for every design | Only tested |
|-|-|-|
| Style rules are produced only when every region is one solid rectangle. | There's a style sheet exactly when no region is misshapen in any layout. A region is called solid exactly when it has every cell of a rectangle and no other. | Writing that sheet out as CSS. |
| Each screen width belongs to exactly one layout. | Each whole width from 0 up is in one layout, whatever is split, moved or removed. It gets that layout's part of the sheet, and no other. | The media queries' text. They're written as ranges, so fractional widths have no gap either. |
| A region that's left out of a layout is reported, and explicitly hidden there. | It's among that layout's findings. The sheet hides exactly the regions that have no cell there. | The list on the page, and the `display: none`. |
| The repair that's offered is the smallest. | It leaves the region solid, and neither wipes out another region nor bends a solid one. No other such rectangle changes fewer cells. | That there always is one, and how ties are settled. |
| The widths at which a region is too narrow are found. | Given a region's fixed pixels and shares, the range that's found has all the checked whole widths at which it's too narrow, and no others. | Adding those up from the columns, which is compared with Chromium's layout. Choosing the widths to check, and finding a grid that overflows. |
| There's a warning when visual order departs from reading order. | Given where each region starts, there's a warning exactly when some two are seen out of order. | Finding where each starts, and which two the warning names. |

It's also proved that no two regions share a name. All that's drawn or pressed is only tested, as
are Undo, saving and opening files.

## Where the brief was silent

- "Smallest" means the fewest cells changed, so a repair can erase as well as add. One that would
  harm a neighbor is passed over, and a tie goes to the larger rectangle.
- Regions are seen in the order of their top left cells, row by row and from the left. A design that
  is meant to be read down each column, or from the right, gets warnings.
- Each region has a minimum width. Widths are checked from 320 px up unless you change that, and a
  misshapen region's are checked once it's solid. A scrollbar's width isn't allowed for.
- Only a misshapen region holds back the CSS. It holds back the preview too, which runs the same
  rules with container queries in place of media queries.
- A design has up to 12 regions and 6 layouts, and a grid has up to 12 rows and 12 columns.

## The code

site/src/rules has the rules and their claims, with no vars or views. site/src/state has the open
design and the gestures, and site/src/views draws them.

The page uses Stet's look, sortable, code_view, undo, the divider from panes, uploads, icons, tabs,
menus, dialog, toasts, tooltips and shortcuts. It leaves these parts, which might seem to fit:

- **Panes,** since the panels have to stack on a phone, where panes would scroll sideways.
- **range_slider,** which has two thumbs, where the ruler has up to five breakpoints.
- **Tabs for the layouts,** which are drawn to scale with dividers between them.
- **data_table,** since the findings are sentences with fixes, and the grid is a canvas.
