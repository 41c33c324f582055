// A mock page that the browser lays out by the produced style rules, in a frame that can be
// resized.
import browser
import page
import extra/panes/divider { Divider }
import ../rules/code
import ../rules/sheet { Sheet }
import ../state/editor
import ../state/screens
import ./held_back { HeldBack }
import ./mock_region { MockRegion }

const tallest_screen = 960.0

var stage_width = 440.0
var stage_height = 320.0

// The frame grows with the square root of the screen's width. That way a desktop fits the stage, a
// phone is still large enough to see, and the frame's edge always moves when the width does.
live widest = F64(max(screens.extent, editor.width))
live zoom = @stage_width / (F64(max(editor.width, 1)) * @widest).sqrt()
live frame_width = F64(editor.width) * @zoom

// `filling` is the screen width whose frame fills the stage.
fn screen_width_for(frame: F64, filling: Size) -> Size {
  share = (frame / @stage_width).clamp(0.0, 1.0)
  (share * share * F64(filling)).round().to_int_clamped(0, filling)
}

task measure_stage {
  await page.watch_rect("#stage", rect => {
    if rect is some(box) {
      (@stage_width, @stage_height) = (max(box.width, 1.0), box.height)
    }
  })
}

pub view Preview() {
  <section class="panel preview" aria-label="Preview">
    <header>
      <h2>"Preview"</h2>
      <p class="hint">"{editor.layout.name} at {editor.width} px"</p>
      if editor.styles is not none { <p class="hint end">"Drag the edge to resize"</p> }
    </header>
    <div class="backdrop">
      <div id="stage">
        if editor.styles is some(sheet) {
          <Frame sheet={sheet}/>
          <Handle/>
        } else {
          <HeldBack/>
        }
      </div>
    </div>
  </section>
}

view Frame(sheet: Sheet) {
  live rules = code.css(sheet, :preview)
  live height = min(@stage_height / @zoom, tallest_screen)

  task apply_rules {
    restart on @rules

    styles = CSSStyleSheet()
    styles.replace_sync(@rules)
    document.adopted_style_sheets = [styles]
  }

  <div class="frame" style.width="{@frame_width}px" style.height="{@height * @zoom}px">
    <div
      class="screen"
      style.width="{editor.width}px"
      style.height="{@height}px"
      style.--zoom={@zoom}
    >
      <div class="page">
        for region in sheet.regions { <MockRegion region={region}/> }
      </div>
    </div>
  </div>
}

view Handle() {
  var grabbed_screen: Size = 0
  var grabbed_frame = 0.0

  fn move(distance: Int) {
    if distance == 0 { return editor.look_at(@grabbed_screen) }
    screen = screen_width_for(@grabbed_frame + F64(distance), max(screens.extent, @grabbed_screen))

    // One key's step out from 0 would round back to it.
    editor.look_at(if distance > 0 { max(screen, 1) } else { screen })
  }

  <Divider
    class="handle"
    data-drags=""
    label="Edge of the preview"
    size={editor.width}
    least={0}
    most={max(screens.extent, editor.width)}
    step={4}
    on.grab={(@grabbed_screen, @grabbed_frame) = (editor.width, @frame_width)}
    on.move={move(value)}
  />
}
