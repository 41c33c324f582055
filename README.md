# Page Regions Painter

Paint a page's named regions on a grid for each screen width, have them checked for shape, size and
reading order, and take the CSS. It runs in the browser with no server, and keeps your design there.
It's written in Stet, whose pages are experimental. It has only been tried in Chromium.

    stet run --watch    # serves the page, and prints its address
    stet release        # proves, tests, and writes the site to site/dist

## Using it

1. **Pick a layout on the ruler.** Drag the line between two layouts to move the breakpoint, or
   start a new layout at the width that you're looking at.
2. **Pick a region and paint** with the brush, the box or the eraser. Click a row's or a column's
   size to fix it in pixels, or to let it share the leftover space. A row can also fit its content, a
   sharing column can have a least width, and a layout can have a maximum page width. The same panel
   moves a row up or down, or a column left or right.
3. **Read the checks.** Most come with a fix, and stripes on the ruler mark the widths that are tight.
4. **Drag the preview's edge,** and then copy or download the CSS and the HTML.

The last 1,000 changes can be undone, until you reload or another tab changes the design. The browser
keeps one design for all its tabs, so the page asks before an example or a file replaces yours. Help
lists the keys, and the example "A tangle to mend" has every kind of finding.

## The rules that it keeps

A region is *solid* if its cells make one whole rectangle, *left out* if it has none, and otherwise
*misshapen*. To *bend* a solid region is to make it misshapen.

| Rule | Proved, for every design | Only tested |
|-|-|-|
| Style rules are produced only when every region is one solid rectangle. | There are style rules exactly when no region is misshapen in any layout, which is exactly when no error is listed. | |
| Each screen width belongs to exactly one layout. | Each whole width from 0 up is in one layout, whatever is split, moved or removed. It gets that layout's rules, and no other's. | That there's no gap at a fractional width, such as 599.5 px. |
| A region that's left out of a layout is reported, and explicitly hidden there. | It's listed as left out, and marked to be hidden, exactly when it has no cell there. | That it stays hidden against your own styles. |
| A misshapen region is offered the smallest repair. | It's listed, and always has a repair that makes it solid without wiping out or bending another region. No other such repair changes fewer cells. It adds and erases just the cells that it says. | How ties are settled. |
| A repair takes from other regions exactly the cells that it says it takes. | It names each other region that loses cells, with the number that it loses, and names no more. | That they're named in reading order. |
| The widths at which a region is too narrow are found. | A solid region is listed exactly when it's under its minimum width on some screen, from "Narrowest screen" up. The range has all those screens and no others, and the width quoted is the region's on the first, rounded down. A grid that doesn't fit is listed in the same way, and its maximum is blamed exactly when it fits no screen. | |
| Least widths and the maximum are kept to. | A region is never narrower than the least width of any of its columns. Unless the grid doesn't fit, the region and the margins fit both the screen and the maximum. | The centering. |
| A region with a fitting row is never shorter than its content. | Nothing, since it's the browser that sizes rows. | All of it, in Chromium. |
| There's a warning when visual order departs from reading order. | There's one exactly when some two painted regions are seen out of order. Each step of the reading order that goes backward has its own, and every warning names two regions that really are out of order. | Making the reading order follow a layout. |
| The list of checks can be trusted. | It has each of the findings above, under the right layout. It has none that's false and none twice, and the most serious come first. | Which are warnings and which are notes. |
| Splitting or removing a layout leaves the others alone. | The others keep their paint, tracks, spacing, maximums and names. After a split no screen looks any different, and after a removal only the removed layout's screens do. | |
| Changing a row or a column never bends a solid region. | Resizing one changes no paint. Duplicating repeats its paint, removing drops it, and the rest is kept. A solid region stays solid, or is left out if it lay wholly in what was removed. Each move is checked as it's made, and is refused exactly when there's no neighbor on that side or it would bend a solid region. The regions that it's said to break up are those that it would. | |
| A move loses no paint and no size. | The two rows or columns exchange their paint and their sizing, least sizes included. Every region has as many cells as before. | |
| A move changes nothing outside those two rows or columns. | The rest of the grid, the layout's name, spacing and maximum, the other layouts, the breakpoints, the regions and their reading order all stay as they were. | That a double click on a button doesn't paint. |

It's also proved that:

- No two regions share a name, and changing one region's settings changes no other's.
- Removing a region erases its paint and nobody else's.
- Adding or reordering regions loses none, and a moved region goes to the place that was asked for.
- A moved breakpoint goes as near to the width that was asked for as its neighbors allow.
- All the paint in a file that's opened belongs to some region.
- No column fits its content, and no sharing row has a least size.

**Where the proofs stop.** They say nothing of a crash or a hang, and these gaps apply to every rule:

- **The page itself is only tested.** That's all that it draws or words, and that a button acts on the
  layout, row or column that you chose and keeps the result.
- **The text of the CSS is only tested,** as is which names CSS accepts. What's proved is which grid
  each width gets, and which regions it hides.
- **The proved widths are the page's own arithmetic,** for screens of whole pixels with no scrollbar.
  That a browser arrives at the same widths is only tested.
- **Undo and saving are only tested,** as is that a good file opens again, and that one from an earlier
  version gives the same CSS.

**The downloaded code** is tested by site/test/exported_page.mjs. It has Chromium lay out the CSS and
the whole page of 19 designs, on both sides of each breakpoint and half a pixel below it. Each
painted region has to be in its place and at its size, and each left-out one hidden. That's tried
again with a designer's own `display` on every region, given in five ways. Beside it,
real_content.mjs fills the regions with content and measures the rows, and quoted_widths.mjs compares
the checks' own words with Chromium's widths on 1,202 screens, for 12 random designs. They allow for
Chromium's rounding, which is under a fifth of a pixel.

**Keys, presses, crashes and phones** are only tested, with real input in Chromium, by the other
scripts there. They check three rules that have to hold everywhere:

- Undo takes back the latest edit and no other, wherever the focus is. drawn_sittings.mjs compares
  random sittings with a plain list of their edits.
- A field that isn't being typed in shows what the design has. It checks that after every step.
- Pressing a button never paints a cell that's under it. double_press_same_as_single.mjs compares a double press
  with a single one, by mouse and by finger, on each kind of thing that can cover the canvas.

killed_browser.mjs kills Chromium after some edits, and phone_screens.mjs measures all that's shown
on touch screens of six widths. Touch is Chromium's emulation, and no real phone has been tried.

**Checked as it runs.** A design that's read from a file or from the browser is refused if it breaks
a rule of its types, such as having its breakpoints out of order. An edit checks that its track or
layout exists, and is refused if another tab has saved a design that this one hasn't seen. That can
miss a save in the last few milliseconds.

## Other rules and limits

- The smallest repair is the one that changes the fewest cells, so it can erase as well as add. One
  that would wipe out a neighbor or bend a solid one is passed over, and a tie goes to the larger
  rectangle.
- A repair may trim other regions, solid or not. Its check then names each one, in reading order,
  with the number of cells that it loses.
- A page is seen row by row, from the left, so regions are seen in the order of their top left cells.
  A design that is meant to be read down each column, or from the right, gets warnings.
- Each region has a minimum width. Widths are checked from 320 px up unless you change that, and a
  misshapen region's are checked once it's solid. The CSS clears the body's margin, since the widths
  are for a grid that fills the window.
- A row that fits its content is as tall as that needs, and at least its least height (0 to 4000 px).
  Leftover height goes to the sharing rows, or else stays empty below the last row. A region that
  spans a sharing row grows that, and leaves its fitting rows alone. Columns can't fit their content.
- A fixed row that's made to fit takes its size as its least height, and a sharing one starts at 0. A
  fitting row that's made fixed takes its least height as its size, or 80 px if that's 0.
- A sharing column whose share would be less than its least width (0 to 4000 px) gets that width, and
  the others divide what remains by the same rule. Changing its shares keeps the least width, and
  making it fixed drops it. Least widths count toward a grid that doesn't fit.
- On a screen that's wider than its layout's maximum page width (1 to 4000 px, margins included), the
  page is laid out as on a screen of that width, and centered. So a region can be too narrow on every
  wider screen, and a grid that doesn't fit its maximum fits on none. The ruler and the preview reach
  at least 320 px past the last layout's start and its maximum.
- A file is refused if one of those settings is out of range, or on a track that can't have it. A
  design that was saved before there were any opens with the same checks and the same CSS.
- The checks don't allow for a scrollbar. Where that matters, add about 15 px to a minimum width.
- A left-out region stays hidden whatever `display` your styles give it, before or after the CSS, by
  any selector or in a `style` attribute. Only your own `!important` can bring it back. Where it's
  painted, your `display` applies.
- Only a misshapen region holds back the CSS. It holds back the preview too, which runs the same
  rules with container queries in place of media queries, and gives each region 48 px of content.
- The keys for Undo and Redo do what those buttons do, wherever the focus is, even in a dialog. So does
  Undo in the browser's own menus, when it's offered. But while typing is waiting to be entered in the
  field that has the focus, Undo takes back just that, all at once. Redo then brings it back, unless
  you've left the field or undone more.
- A field shows what the design has, unless you're typing in it. "New region" keeps its text until
  that's added.
- Typing that leaves a number as it was, because it's refused or ends on the old value, leaves Undo
  and Redo as they were. A track's size shows as it's typed, and is one Undo step once it's entered
  or left. That step includes a choice of fixed, shared or fitting that was made just before.
- A row or a column that's moved changes places with its neighbor, and each takes its paint and its
  sizing along. Nothing wraps around. A move may mend or rearrange a misshapen region, but one that
  would bend a solid region is disabled. So a track can't step into or through a region that spans
  several.
- The panel follows a moved track, and a screen reader hears its new place. The focus stays on the
  button that was pressed. If that's now disabled it goes to the panel's title, so that one Enter too
  many does nothing. Undo and Redo don't move the panel.
- For half a second after a click or a tap on anything else, a press in the same spot doesn't paint or
  move the slider, since a panel, a menu or a dialog may have gone from under the pointer. The same
  spot is within 16 px for a mouse, and 32 px for a finger or a pen.
- Each move is one Undo step, after that of any size that was being typed. Swapping two tracks that
  are just alike makes none, and leaves Redo as it was.
- On a touch screen from 320 px up, the page and all that opens over it fit without panning sideways.
  A grid with more columns than there's room for scrolls within its own box, as the code does.
- A design has up to 12 regions and 6 layouts, and a grid has up to 12 rows and 12 columns.
- Undo goes back 1,000 steps, and older ones are forgotten without a word.
- A single click on a cell paints even if it also closes a panel. A pinch on the canvas paints too.
- High-contrast themes aren't supported, and the paint can't be seen in them.
- Clearing the site's data clears the design at once, in an open tab too.
- An edit that's five seconds old outlasts a browser that's killed. It comes back a moment after the
  page opens.
- A design that an earlier version of the page kept is shown until the first edit, which is kept in a
  new place. From then on, a tab that's still running that version shares nothing until it's reloaded.
- If the kept design can't be read, the page says so and shows an example. It has no button to get
  that design back. The next edit moves its text to a key that ends in `design.unread`, or leaves it
  under `design` if an earlier version kept it.

## The code

site/src/rules has the rules and their claims, with no vars or views. There, faults.stet says what
the findings have to be. site/src/state has the open design and the gestures, and site/src/views
draws them. `stet test --scripts` also runs the scripts in site/test, which need node and Chromium.

The page uses Stet's look, sortable, code_view, undo, the divider from panes, uploads, icons, tabs,
menus, dialog, toasts, tooltips and shortcuts. It leaves these parts, which might seem to fit:

- **Panes,** since the panels have to stack on a phone, where panes would scroll sideways.
- **range_slider,** which has two thumbs, where the ruler has up to five breakpoints.
- **Tabs for the layouts,** which are drawn to scale with dividers between them.
- **data_table,** since the findings are sentences with fixes, and the grid is a canvas.
