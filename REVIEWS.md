# Reviews

## 2027-01-08, at 7d0798a

I drove the built page in Chromium, with real mouse and key events and with scrollbars showing.

These found nothing wrong:
- The moves in the ticket's seven cases, and double clicks on a move in grids of up to 12 tracks.
- 700 random steps, with each move compared with a model, and then all undone and redone.
- 60 random grids, with their shapes, order warnings and 18 repairs compared with a brute-force model.
- The downloaded CSS of 60 more, with names such as `a-start` and `page`, and with tall content. Its
  widths agreed with the checks, left-out regions were hidden, and no fitting row was too short.
- Files that are empty, cut short, deeply nested or begin with a byte order mark; a kept design that's
  cut short; full storage; and two tabs.
- Six 12 by 12 layouts with every region misshapen, which load in 4 s and take an edit in under 1 s.

### Bugs, worst first

**1. A killed browser loses nearly a minute of edits.**
- Input: enter a new Gap (101, 102, …) about every 2 seconds, up to 158. Kill the browser's processes
  with SIGKILL, start it with the same profile, and open the page.
- Right answer: Gap is 158 or close to it. README.md says that a killed browser "may lose the last
  few seconds of edits".
- What it did: Gap was 130, so 28 edits and 55 seconds had gone, and the page said nothing. Runs of 25
  and 88 edits lost 43 and 55 seconds.

**2. A double click on a button that lies over the canvas paints the cell beneath it.** The clicks
were 130 ms apart, in a 1440 by 900 window unless it says otherwise.
- Input: on a fresh page, open Desktop's column 2 and double-click "Remove".
  - Right answer: the column goes, and nothing is painted. README.md says that changing a track never
    bends a solid region, and that removing one keeps the rest of the paint.
  - What it did: row 3 became "menu header sidebar", where it should be "menu article sidebar". So
    header is misshapen, and the CSS and the preview are held back. "Duplicate" does the same on
    columns 1 and 2.
- Input: set Desktop's Gap to 20, choose Examples and "Dashboard", and double-click "Cancel".
  - Right answer: the design is as it was, since she has just declined to change it.
  - What it did: sidebar's cell in row 3 was painted as header, and that was saved. Cancel also
    painted in windows 1280, 1024 and 390 px wide. At the last two, a double click on "Replace it"
    painted on the design that had just been opened.
- The stray paint is a step of its own, so Undo takes it back if she notices before a reload.

**3. Undo stops after 1,000 steps, and nothing says so.** This needs a long sitting.
- Input: set Gap to 17, and replace that design with "Dashboard". Make 1,000 edits (I scripted changes
  of Gap), and then Undo as far as it goes.
- Right answer: her own design comes back. README.md says "Changes can be undone until you reload, or
  another tab changes the design", and the dialog names only reloading and closing the tab.
- What it did: Undo was disabled after 1,000 steps, at the Dashboard. Her design was gone.

### For the owner to decide

- **Should a move that would bend a solid region be disabled?** This is README.md's open question. In
  the magazine's Desktop it disables 8 of the 12 moves between neighbors, and in its Tablet the
  sidebar's column can't move left. After the ticket's case 6, "Move left" can't take the move back.
- **Should the widths allow for a scrollbar?** README.md and Help say that they don't. Give the
  magazine's Desktop a first row of at least 900 px, and look at 1024 px. The preview gets a scrollbar,
  and the article is captioned "428 px" but is 413 px wide. So a region can be up to 15 px under its
  minimum with no warning.
- **Should the "Replace your design" dialog mention other tabs?** Replace your design in one tab, and
  make any edit in a second. Undo is then disabled in the first, and your design is gone. README.md
  says so, but the dialog names only reloading and closing the tab.
- **Should a click that closes a track's panel also paint?** Open a column's panel and click a cell
  beside it. The panel closes, and the cell is painted with the region in hand.
