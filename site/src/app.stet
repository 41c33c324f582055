import widgets/toasts
import widgets/tooltips
import ./state/commands
import ./views/checks { Checks }
import ./views/easel { Easel }
import ./views/output { Output }
import ./views/preview { Preview }
import ./views/region_list { RegionList }
import ./views/ruler { Ruler }
import ./views/top_bar { TopBar }

view Page() {
  <div class="app" on.keydown={commands.press(event)}>
    <TopBar/>
    <main class="workspace"><Ruler/><RegionList/><Easel/><Preview/><Checks/><Output/></main>
    <toasts.ToastList/>
    <tooltips.Tooltips/>
  </div>
}
