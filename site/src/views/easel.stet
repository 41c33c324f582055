// The panel in which one layout is painted.
import icons { Icon }
import ../rules/layouts { max_breakpoint, max_page_width, max_spacing }
import ../state/editor
import ../state/painter { Tool }
import ../state/screens
import ./canvas { Canvas }
import ./colors { hue_of }
import ./number_field { NumberField }
import ./text_field { TextField }
import ./tracks { TrackLabels }

pub view Easel() {
  <section class="panel" id="easel" aria-label="Painter">
    <header>
      <div class="title">
        <TextField
          class="layout-name"
          key={editor.index}
          aria-label="Layout name"
          maxlength="24"
          text={editor.layout.name}
          on.set={screens.rename_layout(value)}
        />
        <button
          class="ghost icon small"
          key={editor.index}
          aria-label="Remove this layout"
          data-tip="Remove this layout"
          disabled={editor.layouts.all.size == 1}
          on.click={screens.remove_layout()}
        >
          <Icon name={icons.trash_2}/>
        </button>
      </div>
      <Tools/>
    </header>
    <QuickPalette/>
    <div
      class="board"
      style.--rows={editor.grid.rows.size}
      style.--columns={editor.grid.columns.size}
    >
      <TrackLabels axis={:column} edges={canvas.column_edges}/>
      <TrackLabels axis={:row} edges={canvas.row_edges}/>
      <Canvas/>
    </div>
    <LayoutSettings key={editor.index}/>
  </section>
}

view LayoutSettings() {
  <footer>
    if editor.index > 0 {
      <NumberField
        label="From"
        number={editor.layouts.starts[editor.index]}
        least={1}
        most={max_breakpoint}
        on.set={screens.start_layout_at(value)}
      />
    }
    <NumberField
      label="Gap"
      number={editor.layout.gap}
      least={0}
      most={max_spacing}
      on.set={editor.change_layout(it => it.gap = value)}
    />
    <NumberField
      label="Margin"
      number={editor.layout.margin}
      least={0}
      most={max_spacing}
      on.set={editor.change_layout(it => it.margin = value)}
    />
    <NumberField
      label="Max. page width"
      number={editor.layout.max_width}
      least={1}
      most={max_page_width}
      is_optional={true}
      on.set={editor.change_layout(it => it.max_width = value)}
      on.clear={editor.change_layout(it => it.max_width = none)}
    />
  </footer>
}

// On a phone the list of regions is a screen away, so they're repeated beside the canvas.
view QuickPalette() {
  <div class="quick-palette" role="group" aria-label="Region to paint">
    for region in editor.regions.all {
      <button
        class="small tinted"
        style.--hue={hue_of(region.id)}
        aria-pressed={painter.region == region}
        on.click={painter.pick_region(region.id)}
      >
        {region.name}
      </button>
    }
  </div>
}

view Tools() {
  <div class="segmented end" role="group" aria-label="Tool">
    for tool in Tool.all {
      <button
        class="small"
        aria-pressed={tool == painter.tool}
        data-tip={tool.hint}
        on.click={painter.pick_tool(tool)}
      >
        match tool {
          :brush => <Icon name={icons.paintbrush}/>
          :box => <Icon name={icons.square_dashed}/>
          :eraser => <Icon name={icons.eraser}/>
        }
        {tool.label}
      </button>
    }
  </div>
}
