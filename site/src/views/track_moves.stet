// Moving a row or a column: the buttons in its panel, and how the panel follows it.
import icons { Icon }
import widgets/menus
import ../rules/grid { Axis }
import ../rules/words { listed }
import ../state/editor

pub table Direction | axis: Axis | step: Int {
  up                | :row       | -1
  down              | :row       | 1
  left              | :column    | -1
  right             | :column    | 1
}

pub fn can_move(index: Size, direction: Direction) -> Bool {
  editor.grid.can_move_track(direction.axis, index, index + direction.step)
}

// The names of the solid regions that this move would bend, in reading order.
fn names_bent_by(index: Size, direction: Direction) -> List<Text> {
  to = index + direction.step
  if not editor.grid.are_neighbors(direction.axis, index, to) { return [] }
  bent = editor.grid.bent_by_move(direction.axis, index, to)
  editor.regions.all.filter(region => bent.has(region.id)).map(region => "{region.name}")
}

// Moves the tracks along one axis. Each place has its own panel, so following a track means opening
// the next one, by the id that tracks.stet gives it.
pub helper mover(axis: Axis) {
  // The way that a track has just gone, until its panel has caught up with it.
  pub var following: Direction? = none
  pub var announcement = ""

  pub fn move(index: Size, direction: Direction) {
    to = index + direction.step
    menus.close_popover()
    editor.change(it => it.move_track(editor.index, axis, index, to))
    @following = direction
    @announcement = "Moved to {axis.name} {to + 1} of {editor.grid.tracks(axis).size}."

    // Escape gives the focus back to whatever had it as the panel opened.
    Window.focus("track-{axis.name}-{to}")
    menus.open_menu("track-{axis.name}-{to}")
  }

  // A panel that's opened by hand clears the announcement, so that the same one can be made again.
  pub fn note_opening() {
    if @following.take() is none { @announcement = "" }
  }
}

pub view MoveButtons(axis: Axis, index: Size, focused: Direction?, on.move: Direction) {
  directions = Direction.all.filter(direction => direction.axis == axis)

  <div class="row">
    for direction in directions {
      <button
        class="small"
        disabled={not can_move(index, direction)}
        autofocus={focused == direction}
        on.click={on.move(direction)}
      >
        match direction {
          :up => <Icon name={icons.arrow_up}/>
          :down => <Icon name={icons.arrow_down}/>
          :left => <Icon name={icons.arrow_left}/>
          :right => <Icon name={icons.arrow_right}/>
        }
        "Move {direction.name}"
      </button>
    }
  </div>
  for direction in directions {
    if listed(names_bent_by(index, direction)) is some(names) {
      <p class="hint">"Moving it {direction.name} would break up {names}."</p>
    }
  }
}
