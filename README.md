# Page Regions Painter

This page is for a web designer who is sketching a layout. You paint named regions, such as a header
and a sidebar, on a grid for each range of screen widths. The page checks their shape, their size and
their reading order, shows a preview that you can resize, and gives you the CSS and the HTML.

It runs in the browser with no server, and keeps your design there. It's written in Stet, whose pages
are experimental, and it has only been tried in Chromium.

## Starting it

Run this in the project's folder, and open the address that it prints.

    stet run --watch

To publish the page, run `stet release`, which proves it, tests it and writes it to site/dist.

## An example

1. A first visit shows the example "Magazine article", which has layouts named Phone, Tablet and
   Desktop. If you see another design, choose that one under **Examples**.
2. Look under **Checks**. The second of the three says: "sidebar is too narrow at 600–723 px. It
   needs 220 px, and gets as little as 178 px." Stripes on the ruler mark the same widths.
3. Click **Tablet** beside that check. The preview goes to 600 px, where the sidebar is 178 px wide.
4. Click the check's fix, **Start Tablet at 724 px**. Phone takes over the widths that were too tight,
   and the check goes away.
5. Click **Download** above the CSS. You get layout.css, which has these rules for Tablet:

   ```css
   /* Tablet */
   @media (724px <= width < 1024px) {
     .page {
       grid-template-columns: minmax(0, 1fr) minmax(0, 1fr) minmax(0, 1fr);
       grid-template-rows: minmax(88px, max-content) minmax(64px, max-content) 1fr minmax(80px, max-content);
       grid-template-areas:
         "header  header  header"
         "menu    menu    menu"
         "article article sidebar"
         "footer  footer  footer";
       gap: 16px;
       padding: 16px;
     }
   }
   ```

The tab **HTML** has the markup that goes with it, and **Whole page** has both in one file.

For a design of your own, pick a layout on the ruler, pick a region, and paint with the brush, the box
or the eraser. Drag the line between two layouts to move the breakpoint, or start a new layout at the
width that you're looking at. Drag the preview's edge to try other widths.

Each row or column is a *track*, and clicking its size opens its panel. There you can fix it in
pixels, let it share the leftover space, or move it. A row can also fit its content, a sharing column
can have a least width, and a layout can have a maximum page width. Help lists the keys, and the
example "A tangle to mend" has every kind of finding.

## The rules that must always hold

Each rule here says how much of it is proved, which means for every design, and how much is only
tested. [Where the proofs stop](#where-the-proofs-stop) applies to all of them.

A region is *solid* if its cells make one whole rectangle, *left out* if it has none, and otherwise
*misshapen*. To *bend* a solid region is to make it misshapen.

### Style rules and layouts

- **Style rules are produced only when every region is one solid rectangle.** It's proved that there
  are style rules exactly when no region is misshapen in any layout, which is exactly when no error is
  listed. It's only tested that the preview is held back with them.
- **Each screen width belongs to exactly one layout.** It's proved that each whole width from 0 up is
  in one layout, whatever is split, moved or removed, and gets that layout's rules and no other's.
  It's only tested that there's no gap at a fractional width, such as 599.5 px.
- **A region that's left out of a layout is reported, and explicitly hidden there.** It's proved to be
  listed as left out, and marked to be hidden, exactly when it has no cell there. It's only tested
  that it stays hidden whatever `display` your styles give it, before or after the CSS, by any
  selector or in a `style` attribute. Only your own `!important` can bring it back. Where it's
  painted, your `display` applies.
- **Splitting or removing a layout leaves the others alone.** It's proved that they keep their paint,
  tracks, spacing, maximums and names. After a split no screen looks any different, and after a
  removal only the removed layout's screens do.
- **A moved breakpoint goes as near to the width that was asked for as its neighbors allow.** This is
  proved.

### Checks and repairs

- **The list of checks can be trusted.** It's proved to have each finding that these rules call for,
  under the right layout, with none that's false, none twice, and the most serious first. It's only
  tested which are warnings and which are notes.
- **A misshapen region is offered the smallest repair.** It's proved that the region is listed, and
  always has a repair that makes it solid without wiping out another region or bending a solid one.
  No other such repair changes fewer cells, and it adds and erases just the cells that it says. It's
  only tested that a tie goes to the larger rectangle.
- **A repair takes from other regions exactly the cells that it says it takes.** It may trim them,
  solid or not. It's proved to name each one that loses cells, with the number that it loses, and to
  name no more. It's only tested that they're named in reading order.
- **The widths at which a region is too narrow are found.** It's proved that a solid region is listed
  exactly when it's under its minimum width on some screen, from "Narrowest screen" up. The range has
  all those screens and no others, and the width quoted is the region's on the first, rounded down. A
  grid that doesn't fit is listed in the same way, and its maximum is blamed exactly when it fits no
  screen.
- **There's a warning when visual order departs from reading order.** It's proved that there's one
  exactly when some two painted regions are seen out of order. Each step of the reading order that
  goes backward has its own, and every warning names two regions that really are out of order. The fix
  that makes the reading order follow a layout is only tested.

### Rows and columns

- **Least widths and the maximum are kept to.** It's proved that a region is never narrower than the
  least width of any of its columns. Unless the grid doesn't fit, the region and the margins fit both
  the screen and the maximum. The centering is only tested.
- **A region with a fitting row is never shorter than its content.** This is only tested, since it's
  the browser that sizes rows.
- **No column fits its content, and no sharing row has a least size.** This is proved.
- **Changing a row or a column never bends a solid region.** It's proved that resizing one changes no
  paint, that duplicating repeats its paint, that removing drops it, and that the rest is kept. A solid
  region stays solid, or is left out if it lay wholly in what was removed. Each move is checked as it's
  made. It's proved to be refused exactly when there's no neighbor on that side or it would bend a
  solid region, and the regions that it's said to break up are those that it would.
- **A move loses no paint and no size, and changes nothing outside its two rows or columns.** It's
  proved that the two exchange their paint and their sizing, least sizes included, and that every
  region has as many cells as before. The rest of the grid, the layout's name, spacing and maximum,
  the other layouts, the breakpoints, the regions and their reading order all stay as they were.

### Regions

All four of these are proved.

- **No two regions share a name,** and changing one region's settings changes no other's.
- **Removing a region erases its paint and nobody else's.**
- **Adding or reordering regions loses none,** and a moved region goes to the place that was asked for.
- **All the paint in a file that's opened belongs to some region.**

### Keys, fields and presses

All three of these are only tested.

- **Undo takes back the latest edit and no other, wherever the focus is.** The keys for Undo and Redo
  do what those buttons do, even in a dialog. So does Undo in the browser's own menus, when it's
  offered. But while typing is waiting to be entered in the field that has the focus, Undo takes back
  just that, all at once. Redo then brings it back, unless you've left the field or undone more.
- **A field that isn't being typed in shows what the design has.** "New region" keeps its text until
  that's added.
- **Pressing a button never paints a cell that's under it, even with a double click.** A panel, a menu
  or a dialog may go from under the pointer. So for half a second after a click or a tap on anything
  else, a press in the same spot doesn't paint or move the slider. The same spot is within 16 px for a
  mouse, and 32 px for a finger or a pen.

## Where the proofs stop

The proofs say nothing of a crash or a hang, and they leave these gaps.

- **The page itself is only tested.** That's all that it draws or words, and that a button acts on the
  layout, row or column that you chose and keeps the result.
- **The text of the CSS is only tested,** as is which names CSS accepts. What's proved is which grid
  each width gets, and which regions it hides.
- **The proved widths are the page's own arithmetic,** for screens of whole pixels with no scrollbar.
  It's only tested that a browser arrives at the same widths.
- **Undo and saving are only tested,** as is that a good file opens again, and that one from an earlier
  version gives the same CSS.

Some things are checked as the page runs. A design that's read from a file or from the browser is
refused if it breaks a rule of its types, such as having its breakpoints out of order. An edit checks
that its track or layout exists.

## The other rules and limits

### Checks and the preview

- A page is seen row by row, from the left, so regions are seen in the order of their top left cells.
  A design that is meant to be read down each column, or from the right, gets warnings.
- Each region has a minimum width. Widths are checked from 320 px up unless you change that, and a
  misshapen region's are checked once it's solid.
- The widths are for a grid that fills the window, so the CSS clears the body's margin. They don't
  allow for a scrollbar. Where that matters, add about 15 px to a minimum width.
- The preview runs the same rules as the CSS, with container queries in place of media queries, and
  gives each region 48 px of content.
- The ruler and the preview reach at least 320 px past the last layout's start and its maximum.

### Sizes

- A design has up to 12 regions and 6 layouts, and a grid has up to 12 rows and 12 columns.
- A row that fits its content is as tall as that needs, and at least its least height (0 to 4000 px).
  Leftover height goes to the sharing rows, or else stays empty below the last row. A region that
  spans a sharing row grows that, and leaves its fitting rows alone.
- A fixed row that's made to fit takes its size as its least height, and a sharing one starts at 0. A
  fitting row that's made fixed takes its least height as its size, or 80 px if that's 0.
- A sharing column whose share would be less than its least width (0 to 4000 px) gets that width, and
  the others divide what remains by the same rule. Changing its shares keeps the least width, and
  making it fixed drops it. Least widths count toward a grid that doesn't fit.
- On a screen that's wider than its layout's maximum page width (1 to 4000 px, margins included), the
  page is laid out as on a screen of that width, and centered. So a region can be too narrow on every
  wider screen, and a grid that doesn't fit its maximum fits on none.

### Moving a row or a column

- A track changes places with its neighbor, and nothing wraps around. A move may mend or rearrange a
  misshapen region. One that would bend a solid region is disabled, so a track can't step into or
  through a region that spans several.
- The panel follows a moved track, and a screen reader hears its new place. The focus stays on the
  button that was pressed. If that's now disabled it goes to the panel's title, so that one Enter too
  many does nothing. Undo and Redo don't move the panel.

### Undo

- The last 1,000 steps can be undone, until you reload or another tab changes the design. Older ones
  are forgotten without a word.
- A track's size shows as it's typed, and is one step once it's entered or left. That step includes a
  choice of fixed, shared or fitting that was made just before.
- Each move is one step, after that of any size that was being typed.
- Typing that leaves a number as it was, because it's refused or ends on the old value, leaves Undo
  and Redo as they were. So does swapping two tracks that are just alike.

### Keeping a design, and files

- The browser keeps one design for all its tabs, so the page asks before an example or a file replaces
  yours. An edit is refused if another tab has saved a design that this one hasn't seen. That can miss
  a save in the last few milliseconds.
- An edit that's five seconds old outlasts a browser that's killed. It comes back a moment after the
  page opens.
- Clearing the site's data clears the design at once, in an open tab too.
- A design that an earlier version of the page kept is shown until the first edit, which is kept in a
  new place. From then on, a tab that's still running that version shares nothing until it's reloaded.
- If the kept design can't be read, the page says so and shows an example. It has no button to get
  that design back. The next edit moves its text to a key that ends in `design.unread`, or leaves it
  under `design` if an earlier version kept it.
- A file is refused if a least height, a least width or a maximum page width is out of range, or is on
  a track that can't have it. A design that was saved before there were any opens with the same checks
  and the same CSS.

### Pointers and screens

- A single click on a cell paints even if it also closes a panel. A pinch on the canvas paints too.
- On a touch screen from 320 px up, the page and all that opens over it fit without panning sideways.
  A grid with more columns than there's room for scrolls within its own box, as the code does.
- High-contrast themes aren't supported, and the paint can't be seen in them.

## The code

site/src/rules has the rules and their claims, with no vars or views. There, faults.stet says what
the findings have to be. site/src/views draws the page, and site/src/state has what it remembers.
Every change goes through editor.stet, while store.stet keeps the design and history.stet has Undo's
steps. undo_keys.stet says who hears Undo's keys first, and presses.stet says when a press may paint.

The page uses Stet's look, sortable, code_view, undo, the divider from panes, uploads, icons, tabs,
menus, dialog, toasts, tooltips and shortcuts. It leaves four parts that might seem to fit.

- Panes would scroll sideways on a phone, where the panels have to stack.
- range_slider has two thumbs, and the ruler has up to five breakpoints.
- Tabs don't suit the layouts, which are drawn to scale with dividers between them.
- data_table doesn't suit the findings, which are sentences with fixes, or the grid, which is a canvas.

## The tests

`stet prove` proves the claims, and `stet test` runs the tests. A file's tests are beside it, and the
page tests share the helpers in site/src/steps.tests. The example above is a test in app.tests.

`stet test --scripts` also runs the scripts in site/test, which need node and Chromium. Three of them
have Chromium lay out the downloaded code. They allow for its rounding, which is under a fifth of a
pixel.

- exported_page.mjs lays out the CSS and the whole page of 19 designs, on both sides of each
  breakpoint and half a pixel below it. Each painted region has to be in its place and at its size,
  and each left-out one hidden. That's tried again with a designer's own `display` on every region,
  given in five ways.
- real_content.mjs fills the regions with content, and measures the rows.
- quoted_widths.mjs compares the checks' own words with Chromium's widths on 1,202 screens, for 12
  random designs.

The others use the page with real input. Touch is Chromium's emulation, and no real phone has been
tried.

- undo_keys.mjs tries Undo's keys in fields, in panels and in Help. drawn_sittings.mjs compares random
  sittings with a plain list of their edits, and checks every field after every step.
- double_click_known_results.mjs compares a few double clicks with results that were worked out by
  hand. double_press_same_as_single.mjs compares a double press with a single one, by mouse and by
  finger, on each kind of thing that can cover the canvas.
- killed_browser.mjs kills Chromium after some edits, and opens the page again.
- phone_screens.mjs measures all that's shown on touch screens of six widths.
