// The panel in which a row or a column is sized, moved, duplicated or removed.
import icons { Icon }
import widgets/menus
import ../rules/grid { Axis }
import ../rules/track { Track, max_pixels, max_shares }
import ../rules/track_kinds { Kind, changed_to, is_offered, kind_of }
import ../state/editor
import ../state/history
import ./number_field { NumberField }
import ./track_moves { Direction, MoveButtons, can_move }

pub view TrackPanel(
  title: Str,
  axis: Axis,
  index: Size,
  track: Track,
  following: Direction?,
  on.open,
  on.move: Direction,
) {
  // After a move the focus is on the same button. If that's now disabled it's on the title, where
  // one Enter too many does nothing.
  var came = following
  live is_stopped = @came is some(direction) and not can_move(index, direction)

  fn resize(to: Track) {
    editor.adjust_layout(it => it.grid.resize_track(axis, index, to))
  }

  fn duplicate() {
    menus.close_popover()
    editor.change_layout(it => it.grid.duplicate_track(axis, index))
  }

  fn remove() {
    menus.close_popover()
    editor.change_layout(it => it.grid.remove_track(axis, index))
  }

  // A panel that's closed may not have finished its step, so the next to open does.
  fn open() {
    history.finish_step()
    on.open()
  }

  <div class="track-editor" on.mount={open()}>
    <b tabindex="-1" autofocus={@is_stopped}>{title}</b>
    <KindButtons axis={axis} track={track} on.set={resize(value)}/>
    <SizeFields axis={axis} track={track} on.set={resize(value)}/>
    <MoveButtons axis={axis} index={index} focused={@came} on.move={on.move(value)}/>
    <div class="row">
      <button class="small" disabled={editor.grid.is_full(axis)} on.click={duplicate()}>
        <Icon name={icons.copy_plus}/>"Duplicate"
      </button>
      <button class="small" disabled={editor.grid.tracks(axis).size == 1} on.click={remove()}>
        <Icon name={icons.trash_2}/>"Remove"
      </button>
    </div>
  </div>
}

view KindButtons(axis: Axis, track: Track, on.set: Track) {
  <div class="segmented" role="group" aria-label="Sizing">
    for kind in Kind.all.filter(it => is_offered(it, axis)) {
      <button
        class="small"
        aria-pressed={kind == kind_of(track)}
        on.click={on.set(changed_to(track, kind, axis) else return)}
      >
        {kind.label}
      </button>
    }
  </div>
}

view SizeFields(axis: Axis, track: Track, on.set: Track) {
  match track {
    :fixed(pixels) => <SizeField
      label="Size"
      number={pixels}
      least={1}
      on.set={on.set(:fixed(value))}
    />
    :share(shares) | :share_at_least(shares, _) => {
      <SizeField
        label="Shares"
        unit="fr"
        number={shares}
        least={1}
        most={max_shares}
        on.set={on.set(Track.sharing(value, track.least()))}
      />
      if axis is :column {
        <SizeField
          label="At least"
          number={track.least()}
          least={0}
          on.set={on.set(Track.sharing(shares, value))}
        />
      }
    }
    :fit(least) => <SizeField
      label="At least"
      number={least}
      least={0}
      on.set={on.set(:fit(value))}
    />
  }
}

// A size shows as it's typed, and is one step for Undo once it's entered or left.
view SizeField(
  label: Str,
  number: Int,
  least: Int,
  most: Int = max_pixels,
  unit: Str = "px",
  on.set: Int,
) {
  <NumberField
    label={label}
    number={number}
    least={least}
    most={most}
    unit={unit}
    is_instant={true}
    on.set={on.set(value)}
    on.finish={history.finish_step()}
  />
}
