import widgets/dialog { Dialog }
import widgets/shortcuts
import ../state/commands

pub view Help(on.close) {
  <Dialog aria-label="How it works" on.close={on.close()}>
    <div class="stack">
      <header class="row">
        <h2>"How it works"</h2>
        <button class="end small" on.click={on.close()}>"Close"</button>
      </header>
      <p>
        <b>"Pick a layout on the ruler. "</b>
        "Each screen width belongs to exactly one. Drag the line between two to move the breakpoint."
      </p>
      <p>
        <b>"Paint its regions. "</b>
        "Click a row's or a column's size to change it. The dotted line follows the reading order, "
        "and turns red where it goes backward."
      </p>
      <p>
        <b>"Move a row or a column. "</b>
        "In the panel that its size opens, “Move up” and “Move down”, or “Move left” and “Move "
        "right”, swap it with its neighbor. Its paint and its size go with it. A move that would "
        "break up a solid region is disabled."
      </p>
      <p>
        <b>"Size it for real content. "</b>
        "A row set to “Fit the content” is as tall as its content needs, and never less than its "
        "“At least” height. It takes none of the leftover height. A sharing column whose share would "
        "be less than its “At least” width gets that width, and the others divide what remains. On a "
        "screen that's wider than “Max. page width”, the page keeps to that width, margins included, "
        "and is centered. Leave it empty for no maximum."
      </p>
      <p>
        <b>"Read the checks. "</b>
        "They don't allow for a scrollbar, so add about 15 px to a minimum width where that matters."
      </p>
      <p>
        <b>"Take the CSS. "</b>
        "It appears once every region is one solid rectangle. A region that you leave out of a "
        "layout is hidden there."
      </p>
      <h3>"Keys"</h3>
      <p>"On the grid, the arrows move, Space paints, and Shift with an arrow does both."</p>
      <shortcuts.Sheet commands={commands.all}/>
    </div>
  </Dialog>
}
