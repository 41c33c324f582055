// The labels along the top and the side of the canvas. Each gives a track's size, and opens its
// panel.
import icons { Icon }
import widgets/menus { Popover }
import ../rules/grid { Axis }
import ../rules/track { Track }
import ../state/editor
import ./track_moves
import ./track_panel { TrackPanel }

table title_of(axis: Axis) -> Str {
  :row    => "Row"
  :column => "Column"
}

fn has_least_size(track: Track) -> Bool { track is not :fixed(_) and track.least() > 0 }

fn spoken(track: Track) -> Text {
  sizing = if track is :fit(_) { "fit the content" } else { track.label() }
  if has_least_size(track) { "{sizing}, at least {track.least()}px" } else { sizing }
}

pub view TrackLabels(axis: Axis, edges: List<F64>) {
  live mover = track_moves.mover(axis)

  <div class="tracks along-{axis.name}">
    for index, track in editor.grid.tracks(axis) key index {
      title = "{title_of(axis)} {index + 1}"
      <div class="slot" style.flex-grow={edges[index + 1] - edges[index]}>
        <Popover
          id="track-{axis.name}-{index}"
          class="track plain"
          class.fixed={track is :fixed(_)}
          class.fitting={track is :fit(_)}
          aria-label="{title}: {spoken(track)}"
          popup_label={title}
        >
          view label() {
            <span class.has-least={has_least_size(track)}>
              {track.label()}
              if has_least_size(track) { " ≥{track.least()}" }
            </span>
          }
          <TrackPanel
            title={title}
            axis={axis}
            index={index}
            track={track}
            following={@mover.following}
            on.open={@mover.note_opening()}
            on.move={@mover.move(index, value)}
          />
        </Popover>
      </div>
    }
  </div>
  <p class="sr-only" role="status">{@mover.announcement}</p>
  <button
    class="add-track plain add-{axis.name}"
    aria-label="Add a {axis.name}"
    data-tip="Add a {axis.name}"
    disabled={editor.grid.is_full(axis)}
    on.click={editor.change_layout(
      it => it.grid.duplicate_track(axis, it.grid.tracks(axis).size - 1)
    )}
  >
    <Icon name={icons.plus}/>
  </button>
}
