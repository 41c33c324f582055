// The sizes along the top and the side of the canvas, each of which opens to be changed.
import icons { Icon }
import widgets/menus { Popover }
import ../rules/grid { Axis, max_tracks }
import ../rules/track { Track, max_pixels, max_shares }
import ../state/editor
import ./number_field { NumberField }

table title_of(axis: Axis) -> Str {
  :row    => "Row"
  :column => "Column"
}

table first_fixed_size(axis: Axis) -> Track {
  :row    => :fixed(80)
  :column => :fixed(200)
}

fn is_full(axis: Axis) -> Bool { editor.grid.tracks(axis).size == max_tracks }

// A fitting row's least height carries over, as its size does on the way there.
fn made_fixed(track: Track, axis: Axis) -> Track {
  if track is :fit(least) and least > 0 { :fixed(least) } else { first_fixed_size(axis) }
}

fn has_least_size(track: Track) -> Bool { track is not :fixed(_) and track.least() > 0 }

fn spoken(track: Track) -> Text {
  sizing = if track is :fit(_) { "fit the content" } else { track.label() }
  if has_least_size(track) { "{sizing}, at least {track.least()}px" } else { sizing }
}

pub view TrackSizes(axis: Axis, edges: List<F64>) {
  <div class="tracks along-{axis.name}">
    for index, track in editor.grid.tracks(axis) key index {
      title = "{title_of(axis)} {index + 1}"
      <div class="slot" style.flex-grow={edges[index + 1] - edges[index]}>
        <Popover
          class="track plain"
          class.fixed={track is :fixed(_)}
          class.fitting={track is :fit(_)}
          aria-label="{title}: {spoken(track)}"
          popup_label={title}
        >
          view label() {
            <span class.has-least={has_least_size(track)}>
              {track.label()}
              if has_least_size(track) { " ≥{track.least()}" }
            </span>
          }
          <TrackEditor title={title} axis={axis} index={index} track={track}/>
        </Popover>
      </div>
    }
  </div>
  <button
    class="add-track plain add-{axis.name}"
    aria-label="Add a {axis.name}"
    data-tip="Add a {axis.name}"
    disabled={is_full(axis)}
    on.click={editor.change_layout(
      it => it.grid.duplicate_track(axis, it.grid.tracks(axis).size - 1)
    )}
  >
    <Icon name={icons.plus}/>
  </button>
}

view TrackEditor(title: Str, axis: Axis, index: Size, track: Track) {
  fn resize(to: Track) {
    editor.adjust_layout(it => it.grid.resize_track(axis, index, to))
  }

  fn duplicate() {
    menus.close_popover()
    editor.change_layout(it => it.grid.duplicate_track(axis, index))
  }

  fn remove() {
    menus.close_popover()
    editor.change_layout(it => it.grid.remove_track(axis, index))
  }

  // A panel that's closed may not have finished its step, so the next to open does.
  <div class="track-editor" on.mount={editor.finish_step()}>
    <b>{title}</b>
    <div class="segmented" role="group" aria-label="Sizing">
      <button
        class="small"
        aria-pressed={track is :fixed(_)}
        on.click={if track is not :fixed(_) { resize(made_fixed(track, axis)) }}
      >
        "Fixed size"
      </button>
      <button
        class="small"
        aria-pressed={track.shares() > 0}
        on.click={if track.shares() == 0 { resize(:share(1)) }}
      >
        "Share the leftover"
      </button>
      if axis is :row {
        <button
          class="small"
          aria-pressed={track is :fit(_)}
          on.click={resize(:fit(track.least()))}
        >
          "Fit the content"
        </button>
      }
    </div>
    match track {
      :fixed(pixels) => <NumberField
        label="Size"
        number={pixels}
        least={1}
        most={max_pixels}
        is_instant={true}
        on.set={resize(:fixed(value))}
        on.finish={editor.finish_step()}
      />
      :share(shares) | :share_at_least(shares, _) => {
        <NumberField
          label="Shares"
          unit="fr"
          number={shares}
          least={1}
          most={max_shares}
          is_instant={true}
          on.set={resize(Track.sharing(value, track.least()))}
          on.finish={editor.finish_step()}
        />
        if axis is :column {
          <LeastField least={track.least()} on.set={resize(Track.sharing(shares, value))}/>
        }
      }
      :fit(least) => <LeastField least={least} on.set={resize(:fit(value))}/>
    }
    <div class="row">
      <button class="small" disabled={is_full(axis)} on.click={duplicate()}>
        <Icon name={icons.copy_plus}/>"Duplicate"
      </button>
      <button class="small" disabled={editor.grid.tracks(axis).size == 1} on.click={remove()}>
        <Icon name={icons.trash_2}/>"Remove"
      </button>
    </div>
  </div>
}

view LeastField(least: Int, on.set: Int) {
  <NumberField
    label="At least"
    number={least}
    least={0}
    most={max_pixels}
    is_instant={true}
    on.set={on.set(value)}
    on.finish={editor.finish_step()}
  />
}
