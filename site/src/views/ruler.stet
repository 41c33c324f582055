// All the screen widths along one line, with the stretch that belongs to each layout.
import icons { Icon }
import page
import extra/panes/divider { Divider }
import ../rules/findings { findings_in }
import ../rules/layouts { Widths, max_breakpoint, max_layouts }
import ../state/editor
import ../state/presses
import ../state/screens
import ./number_field { NumberField }
import ./thumbnail { Thumbnail }

fn percent_at(width: Int) -> F64 {
  100.0 * F64(min(width, screens.extent)) / F64(screens.extent)
}

fn percent_of(widths: Widths) -> F64 {
  percent_at(widths.until else screens.extent) - percent_at(widths.from)
}

pub view Ruler() {
  var is_second_press = false

  <section class="panel widths" aria-label="Screen widths">
    <div class="controls">
      <NumberField
        label="Screen width"
        number={editor.width}
        least={0}
        most={screens.max_width}
        on.set={editor.look_at(value)}
      />
      if editor.layouts.all.size == max_layouts {
        <p class="hint">"A design can have {max_layouts} layouts."</p>
      } else {
        <button
          class="small"
          disabled={not editor.layouts.can_split(editor.width)}
          on.click={screens.split_here()}
        >
          <Icon name={icons.scissors}/>"New layout from here"
        </button>
      }
    </div>
    <div id="ruler" data-drags="">
      <div class="bands">
        for index in 0..editor.layouts.all.size {
          if index > 0 { <Breakpoint index={index}/> }
          <Band index={index}/>
        }
        <span class="needle" style.left="{percent_at(editor.width)}%"></span>
      </div>
      <input
        type="range"
        aria-label="Slide through the widths"
        min="0"
        max={screens.extent}
        value={editor.width}
        on.pointerdown={@is_second_press = presses.is_second(event)}
        on.keydown={@is_second_press = false}
        on.input={if not @is_second_press { editor.look_at(value) }}
      />
    </div>
  </section>
}

view Band(index: Size) {
  layout = editor.layouts.all[index]
  widths = editor.layouts.widths(index)
  findings = findings_in(editor.shown, index)

  <button
    class="band plain"
    aria-pressed={index == editor.index}
    style.left="{percent_at(widths.from)}%"
    style.width="{percent_of(widths)}%"
    on.click={screens.show_layout(index)}
  >
    <span class="face">
      <Thumbnail grid={layout.grid}/>
      <span class="words"><b>{layout.name}</b><small>{widths.label()}</small></span>
      if findings.first() is some(worst) {
        <span class="tally badge {worst.severity().tone}">
          "{findings.size}"<span class="sr-only">" to review"</span>
        </span>
      }
    </span>
  </button>
  for at, tight in findings.filter_map(finding => finding.screens()) key at {
    <span
      class="tight"
      style.left="{percent_at(tight.from)}%"
      style.width="{percent_of(tight)}%"
    ></span>
  }
}

view Breakpoint(index: Size) {
  live start = editor.layouts.starts[index]
  var grabbed_at = 0

  fn grab() {
    if editor.begin_drag(:breakpoint(index)) { @grabbed_at = @start }
  }

  fn move(distance: Int) {
    ruler = page.rect("#ruler") else return
    moved = F64(distance * screens.extent) / ruler.width
    wanted = @grabbed_at + moved.round().to_int_clamped(-max_breakpoint, max_breakpoint)
    editor.drag(:breakpoint(index), it => it.layouts.move_start(index, wanted))
  }

  <Divider
    class="breakpoint"
    style.left="{percent_at(@start)}%"
    label="Start of {editor.layouts.all[index].name}"
    size={@start}
    least={1}
    most={max_breakpoint}
    step={4}
    on.grab={grab()}
    on.move={move(value)}
    on.release={editor.end_drag(:breakpoint(index))}
  />
}
