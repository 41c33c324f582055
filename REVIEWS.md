# Reviews

The bugs and questions of both reviews below have since been fixed or settled. README.md says what
holds today.

## 2027-01-08, at 7d0798a

I drove the built page in Chromium, with real mouse and key events and with scrollbars showing.

These found nothing wrong:
- The moves in the ticket's seven cases, and double clicks on a move in grids of up to 12 tracks.
- 700 random steps, with each move compared with a model, and then all undone and redone.
- 60 random grids, with their shapes, order warnings and 18 repairs compared with a brute-force model.
- The downloaded CSS of 60 more, with names such as `a-start` and `page`, and with tall content. Its
  widths agreed with the checks, left-out regions were hidden, and no fitting row was too short.
- Files that are empty, cut short, deeply nested or begin with a byte order mark; a kept design that's
  cut short; full storage; and two tabs.
- Six 12 by 12 layouts with every region misshapen, which load in 4 s and take an edit in under 1 s.

### Bugs, worst first

**1. A killed browser loses nearly a minute of edits.**
- Input: enter a new Gap (101, 102, …) about every 2 seconds, up to 158. Kill the browser's processes
  with SIGKILL, start it with the same profile, and open the page.
- Right answer: Gap is 158 or close to it. README.md says that a killed browser "may lose the last
  few seconds of edits".
- What it did: Gap was 130, so 28 edits and 55 seconds had gone, and the page said nothing. Runs of 25
  and 88 edits lost 43 and 55 seconds.

**2. A double click on a button that lies over the canvas paints the cell beneath it.** The clicks
were 130 ms apart, in a 1440 by 900 window unless it says otherwise.
- Input: on a fresh page, open Desktop's column 2 and double-click "Remove".
  - Right answer: the column goes, and nothing is painted. README.md says that changing a track never
    bends a solid region, and that removing one keeps the rest of the paint.
  - What it did: row 3 became "menu header sidebar", where it should be "menu article sidebar". So
    header is misshapen, and the CSS and the preview are held back. "Duplicate" does the same on
    columns 1 and 2.
- Input: set Desktop's Gap to 20, choose Examples and "Dashboard", and double-click "Cancel".
  - Right answer: the design is as it was, since she has just declined to change it.
  - What it did: sidebar's cell in row 3 was painted as header, and that was saved. Cancel also
    painted in windows 1280, 1024 and 390 px wide. At the last two, a double click on "Replace it"
    painted on the design that had just been opened.
- The stray paint is a step of its own, so Undo takes it back if she notices before a reload.

**3. Undo stops after 1,000 steps, and nothing says so.** This needs a long sitting.
- Input: set Gap to 17, and replace that design with "Dashboard". Make 1,000 edits (I scripted changes
  of Gap), and then Undo as far as it goes.
- Right answer: her own design comes back. README.md says "Changes can be undone until you reload, or
  another tab changes the design", and the dialog names only reloading and closing the tab.
- What it did: Undo was disabled after 1,000 steps, at the Dashboard. Her design was gone.

### For the owner to decide

- **Should a move that would bend a solid region be disabled?** This is README.md's open question. In
  the magazine's Desktop it disables 8 of the 12 moves between neighbors, and in its Tablet the
  sidebar's column can't move left. After the ticket's case 6, "Move left" can't take the move back.
- **Should the widths allow for a scrollbar?** README.md and Help say that they don't. Give the
  magazine's Desktop a first row of at least 900 px, and look at 1024 px. The preview gets a scrollbar,
  and the article is captioned "428 px" but is 413 px wide. So a region can be up to 15 px under its
  minimum with no warning.
- **Should the "Replace your design" dialog mention other tabs?** Replace your design in one tab, and
  make any edit in a second. Undo is then disabled in the first, and your design is gone. README.md
  says so, but the dialog names only reloading and closing the tab.
- **Should a click that closes a track's panel also paint?** Open a column's panel and click a cell
  beside it. The panel closes, and the cell is painted with the region in hand.

## 2027-01-08, a second review, at 5479864

The code is as it was for the review above, so its bugs stand. I looked at what it left: typing, the
keys, touch (as Chromium emulates it), and edits that are interrupted.

These found nothing wrong:
- About 7,700 random clicks, drags, keys and typed numbers, a third of them by touch, with Undo or a
  second tab's edit in the middle of some drags. Nothing crashed. After each, the canvas, the fields
  and the preview agreed with the saved design, except twice, when a field stuck as in bug 2.
- Typing a value and, without Enter, using Save, Download, Copy, Undo, another layout or another
  region. Layout names with emoji, quotes or Arabic. Undo on a Russian keyboard, and with Caps Lock.
- Double clicks on the fixes, "Remove region" and "Remove this layout", and Undo during a reordering.
- The preview's choice of layout on both sides of each breakpoint, with its scrollbar showing.
- Opening a file twice, files with negative or huge ids, Back after an edit in another tab, and
  blocked storage, which the page reports.

### Bugs, worst first

Each input starts from a fresh page. Bugs 1 and 2 are in a 1440 by 900 window.

**1. Ctrl+Z in a panel that has just been opened takes back an older edit, and keeps the latest.**
- Input: pick sidebar, type 300 in "Min. width", and press Enter. Click "Add a row", open the new
  row's panel, and press Ctrl+Z without typing anything. Then click the heading "Preview".
- Right answer: the new row goes, since Help gives that key for Undo, or at worst nothing happens.
  Either way sidebar still needs 300 px.
- What it did: the row stayed, and sidebar's minimum went back to 220, which was saved. The warning
  "sidebar is too narrow at 1024 px and up" went away, and Redo was disabled.
- Gap and "Narrowest screen" go the same way. Set Gap to 40, make column 1 300 px, close its panel,
  open it again, press Ctrl+Z and click a region. The column is still 300 px, and Gap is 24.
- The change is a step of its own, so the Undo button takes it back if she notices before a reload.

**2. After that same key, a number field can stick, and show a value that the design doesn't have.**
- Input: type 40 in Gap, press Enter, and click Undo. Open column 1's panel, press Ctrl+Z and then
  Escape, and click Redo.
- Right answer: Gap shows 40, as the design has it.
- What it did: Gap showed 24, while the saved design and the copied CSS had 40. It still showed 24
  after I opened "Dashboard", whose gap is 16. Clicking into the field and leaving it puts it right.
- "Narrowest screen" likewise showed 320 while the checks began at 700, so it seemed that widths had
  passed which were never checked.
- It needs no Undo button: enter a "Screen width" of 1400, pick Tablet, open column 1's panel, and
  press Ctrl+Z and Escape. The field then says 768 on Phone (390 px) and on Desktop (1280 px).

**3. On a phone's touch screen, the page is wider than the screen.** This hides controls, and loses
nothing. The exact widths will vary with the phone's font.
- Input: open the page on a touch screen that's 360 px wide, and tap column 4's size.
- Right answer: the top bar and the panel fit, as they do in a 390 px window with a mouse. README.md
  has the panels stack on a phone so that they don't scroll sideways.
- What it did: the page was 419 px wide. Help was off the screen, and the panel ran 37 px past the
  edge, through "Share the leftover". She has to pan sideways to see them.
- The page was as wide on screens of 320, 375, 390 and 412 px. At 390, Help reads "He". The ticket's
  case 7 still holds there.

### For the owner to decide

- **Should an open tab keep its design when the browser's site data is cleared?** It goes back to the
  magazine at once, with no message and with Undo disabled, so she has no chance to use Save.
- **Should the page work in a high-contrast theme?** With forced colors, painted and empty cells look
  alike, the preview is only its captions, and the chosen layout's name is white on light gray.
- **Should a pinch on the canvas paint?** It doesn't zoom. One finger paints the cells that it crosses,
  which can bend a solid region.
- **Should there be a way to get back a kept design that can't be read?** As README.md says, its text
  goes to `design.unread`. It's safe there, but only the browser's developer tools can reach it.
