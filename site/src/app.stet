import browser
import widgets/dialog
import widgets/toasts
import widgets/tooltips
import ./state/commands
import ./state/editor
import ./state/presses
import ./state/undo_keys
import ./views/checks { Checks }
import ./views/easel { Easel }
import ./views/output { Output }
import ./views/preview { Preview }
import ./views/region_list { RegionList }
import ./views/ruler { Ruler }
import ./views/top_bar { TopBar }

view Page() {
  <div
    class="app"
    on.mount={
      presses.enter_typing_before_drags(element)
      undo_keys.listen(element)
    }
    on.keydown={
      undo_keys.press(event)
      commands.press(event)
    }
    on.pointerdown={presses.note(event)}
    on.pointerup={presses.note(event)}
  >
    <TopBar/>
    if editor.is_unreadable {
      <p class="alert warning">
        "The design that this browser kept couldn’t be read, so here’s an example."
      </p>
    }
    <main class="workspace"><Ruler/><RegionList/><Easel/><Preview/><Checks/><Output/></main>
    <dialog.ConfirmDialog/>
    <toasts.ToastList/>
    <tooltips.Tooltips/>
  </div>
}
