// The panel in which one layout is painted.
import icons { Icon }
import ../state/editor
import ../state/painter { Tool }
import ./canvas { Canvas }

pub view Easel() {
  <section class="panel easel" aria-label="Painter">
    <header>
      <h2>{editor.layout.name}</h2>
      <Tools/>
    </header>
    <div class="board"><Canvas/></div>
  </section>
}

view Tools() {
  <div class="segmented end" role="group" aria-label="Tool">
    for tool in Tool.all {
      <button
        class="small"
        aria-pressed={tool == painter.tool}
        data-tip={tool.hint}
        on.click={painter.pick_tool(tool)}
      >
        match tool {
          :brush => <Icon name={icons.paintbrush}/>
          :box => <Icon name={icons.square_dashed}/>
          :eraser => <Icon name={icons.eraser}/>
        }
        {tool.label}
      </button>
    }
  </div>
}
