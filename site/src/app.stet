import widgets/toasts
import widgets/tooltips
import ./state/painter
import ./views/easel { Easel }
import ./views/region_list { RegionList }

view Page() {
  <div class="app" on.keydown.escape={painter.cancel()}>
    <main class="workspace"><RegionList/><Easel/></main>
    <toasts.ToastList/>
    <tooltips.Tooltips/>
  </div>
}
