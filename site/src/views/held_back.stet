import icons { Icon }
import ../rules/sheet { misshapen_in }
import ../state/editor

// Stands in for the preview while there are no style rules, and says why.
pub view HeldBack() {
  <div class="empty">
    <Icon name={icons.shapes}/>
    <b>"Every region has to be one solid rectangle"</b>
    for index, layout in editor.layouts.all key index {
      names = misshapen_in(layout.grid, editor.regions.all).map(region => region.name)
      if not names.is_empty() { <p>"To repair in {layout.name}: {names.join(", ")}"</p> }
    }
    <button class="small" on.click={Window.scroll_into_view("checks")}>"See the repairs"</button>
  </div>
}
