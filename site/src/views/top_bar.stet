import icons { Icon }
import ../state/commands
import ../state/editor
import ../state/history
import ./design_menu { DesignMenu }
import ./help { Help }

pub view TopBar() {
  <header class="top-bar">
    <img src="/icon.svg" alt="" width="26" height="26"/>
    <h1>"Page Regions Painter"</h1>
    <p class="hint">"Paint a layout for each screen width, check it, and take the CSS."</p>
    <div class="history">
      <button
        class="ghost icon"
        aria-label="Undo"
        data-tip="Undo"
        disabled={not history.can_undo}
        on.click={editor.step_back()}
      >
        <Icon name={icons.undo_2}/>
      </button>
      <button
        class="ghost icon"
        aria-label="Redo"
        data-tip="Redo"
        disabled={not history.can_redo}
        on.click={editor.step_forward()}
      >
        <Icon name={icons.redo_2}/>
      </button>
    </div>
    <div class="actions">
      <DesignMenu/>
      <button class="ghost" on.click={commands.show_help(true)}>"Help"</button>
    </div>
  </header>
  if commands.is_help_open { <Help on.close={commands.show_help(false)}/> }
}
