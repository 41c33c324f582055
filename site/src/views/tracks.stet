// The sizes along the top and the side of the canvas, each of which opens to be changed.
import icons { Icon }
import widgets/menus { Popover }
import ../rules/grid { Axis, max_tracks }
import ../rules/track { Track, max_pixels, max_shares }
import ../rules/track_kinds { Kind, changed_to, is_offered, kind_of }
import ../rules/words { listed }
import ../state/editor
import ../state/history
import ./number_field { NumberField }

table title_of(axis: Axis) -> Str {
  :row    => "Row"
  :column => "Column"
}

table Direction | axis: Axis | step: Int {
  up            | :row       | -1
  down          | :row       | 1
  left          | :column    | -1
  right         | :column    | 1
}

fn is_full(axis: Axis) -> Bool { editor.grid.tracks(axis).size == max_tracks }

fn can_move(index: Size, direction: Direction) -> Bool {
  editor.grid.can_move_track(direction.axis, index, index + direction.step)
}

// The names of the solid regions that this move would bend, in reading order.
fn names_bent_by(index: Size, direction: Direction) -> List<Text> {
  to = index + direction.step
  if not editor.grid.are_neighbors(direction.axis, index, to) { return [] }
  bent = editor.grid.bent_by_move(direction.axis, index, to)
  editor.regions.all.filter(region => bent.has(region.id)).map(region => "{region.name}")
}

fn has_least_size(track: Track) -> Bool { track is not :fixed(_) and track.least() > 0 }

fn spoken(track: Track) -> Text {
  sizing = if track is :fit(_) { "fit the content" } else { track.label() }
  if has_least_size(track) { "{sizing}, at least {track.least()}px" } else { sizing }
}

pub view TrackSizes(axis: Axis, edges: List<F64>) {
  // The way that a track has just gone, until its panel has caught up with it.
  var following: Direction? = none
  var announcement = ""

  // Each place has its own panel, so following a track means opening the next one.
  fn move(index: Size, direction: Direction) {
    to = index + direction.step
    menus.close_popover()
    editor.change(it => it.move_track(editor.index, axis, index, to))
    @following = direction
    @announcement = "Moved to {axis.name} {to + 1} of {editor.grid.tracks(axis).size}."

    // Escape gives the focus back to whatever had it as the panel opened.
    Window.focus("track-{axis.name}-{to}")
    menus.open_menu("track-{axis.name}-{to}")
  }

  // A panel that's opened by hand clears the announcement, so that the same one can be made again.
  fn note_opening() {
    if @following.take() is none { @announcement = "" }
  }

  <div class="tracks along-{axis.name}">
    for index, track in editor.grid.tracks(axis) key index {
      title = "{title_of(axis)} {index + 1}"
      <div class="slot" style.flex-grow={edges[index + 1] - edges[index]}>
        <Popover
          id="track-{axis.name}-{index}"
          class="track plain"
          class.fixed={track is :fixed(_)}
          class.fitting={track is :fit(_)}
          aria-label="{title}: {spoken(track)}"
          popup_label={title}
        >
          view label() {
            <span class.has-least={has_least_size(track)}>
              {track.label()}
              if has_least_size(track) { " ≥{track.least()}" }
            </span>
          }
          <TrackEditor
            title={title}
            axis={axis}
            index={index}
            track={track}
            following={@following}
            on.open={note_opening()}
            on.move={move(index, value)}
          />
        </Popover>
      </div>
    }
  </div>
  <p class="sr-only" role="status">{@announcement}</p>
  <button
    class="add-track plain add-{axis.name}"
    aria-label="Add a {axis.name}"
    data-tip="Add a {axis.name}"
    disabled={is_full(axis)}
    on.click={editor.change_layout(
      it => it.grid.duplicate_track(axis, it.grid.tracks(axis).size - 1)
    )}
  >
    <Icon name={icons.plus}/>
  </button>
}

view TrackEditor(
  title: Str,
  axis: Axis,
  index: Size,
  track: Track,
  following: Direction?,
  on.open,
  on.move: Direction,
) {
  // After a move the focus is on the same button. If that's now disabled it's on the title, where
  // one Enter too many does nothing.
  var came = following
  live is_stopped = @came is some(direction) and not can_move(index, direction)

  fn resize(to: Track) {
    editor.adjust_layout(it => it.grid.resize_track(axis, index, to))
  }

  fn duplicate() {
    menus.close_popover()
    editor.change_layout(it => it.grid.duplicate_track(axis, index))
  }

  fn remove() {
    menus.close_popover()
    editor.change_layout(it => it.grid.remove_track(axis, index))
  }

  // A panel that's closed may not have finished its step, so the next to open does.
  fn open() {
    history.finish_step()
    on.open()
  }

  <div class="track-editor" on.mount={open()}>
    <b tabindex="-1" autofocus={@is_stopped}>{title}</b>
    <div class="segmented" role="group" aria-label="Sizing">
      for kind in Kind.all.filter(it => is_offered(it, axis)) {
        <button
          class="small"
          aria-pressed={kind == kind_of(track)}
          on.click={resize(changed_to(track, kind, axis) else return)}
        >
          {kind.label}
        </button>
      }
    </div>
    match track {
      :fixed(pixels) => <NumberField
        label="Size"
        number={pixels}
        least={1}
        most={max_pixels}
        is_instant={true}
        on.set={resize(:fixed(value))}
        on.finish={history.finish_step()}
      />
      :share(shares) | :share_at_least(shares, _) => {
        <NumberField
          label="Shares"
          unit="fr"
          number={shares}
          least={1}
          most={max_shares}
          is_instant={true}
          on.set={resize(Track.sharing(value, track.least()))}
          on.finish={history.finish_step()}
        />
        if axis is :column {
          <LeastField least={track.least()} on.set={resize(Track.sharing(shares, value))}/>
        }
      }
      :fit(least) => <LeastField least={least} on.set={resize(:fit(value))}/>
    }
    <MoveButtons axis={axis} index={index} focused={@came} on.move={on.move(value)}/>
    <div class="row">
      <button class="small" disabled={is_full(axis)} on.click={duplicate()}>
        <Icon name={icons.copy_plus}/>"Duplicate"
      </button>
      <button class="small" disabled={editor.grid.tracks(axis).size == 1} on.click={remove()}>
        <Icon name={icons.trash_2}/>"Remove"
      </button>
    </div>
  </div>
}

view MoveButtons(axis: Axis, index: Size, focused: Direction?, on.move: Direction) {
  directions = Direction.all.filter(direction => direction.axis == axis)

  <div class="row">
    for direction in directions {
      <button
        class="small"
        disabled={not can_move(index, direction)}
        autofocus={focused == direction}
        on.click={on.move(direction)}
      >
        match direction {
          :up => <Icon name={icons.arrow_up}/>
          :down => <Icon name={icons.arrow_down}/>
          :left => <Icon name={icons.arrow_left}/>
          :right => <Icon name={icons.arrow_right}/>
        }
        "Move {direction.name}"
      </button>
    }
  </div>
  for direction in directions {
    if listed(names_bent_by(index, direction)) is some(names) {
      <p class="hint">"Moving it {direction.name} would break up {names}."</p>
    }
  }
}

view LeastField(least: Int, on.set: Int) {
  <NumberField
    label="At least"
    number={least}
    least={0}
    most={max_pixels}
    is_instant={true}
    on.set={on.set(value)}
    on.finish={history.finish_step()}
  />
}
