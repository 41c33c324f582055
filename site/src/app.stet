import widgets/tooltips
import ./state/painter
import ./views/easel { Easel }

view Page() {
  <div class="app" on.keydown.escape={painter.cancel()}>
    <main class="workspace"><Easel/></main>
    <tooltips.Tooltips/>
  </div>
}
