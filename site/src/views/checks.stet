// What the checks found in every layout, each with a way to see it and, if there is one, a fix.
import icons { Icon }
import ../rules/findings { Entry, Severity, Squeeze, report }
import ../rules/grid { Grid }
import ../rules/layouts { Widths, max_breakpoint }
import ../rules/order { Jump, read_as_seen }
import ../rules/regions { Region }
import ../rules/repair { describe_losses, repair_for }
import ../rules/sizing { exceeded_maximum, reserved_width }
import ../state/editor
import ../state/painter
import ../state/screens
import ./number_field { NumberField }
import ./thumbnail { Thumbnail }

// These follow the saved design, so that the list doesn't flicker during a stroke.
live entries = report(editor.saved)
live layouts = editor.saved.layouts

fn show(entry: Entry) {
  screens.show_layout(entry.index)
  if entry.finding.screens() is some(widths) { editor.look_at(widths.from) }
  match entry.finding {
    :misshapen(region) | :hidden(region) => painter.pick_region(region.id)
    :narrow(squeeze) => painter.pick_region(squeeze.region.id)
    :overflow(_) | :jump(_) => {}
  }

  Window.scroll_into_view("easel")
}

pub view Checks() {
  <section class="panel checks" id="checks" aria-label="Checks">
    <header>
      <h2>"Checks"</h2>
      <div class="end">
        <NumberField
          label="Narrowest screen"
          number={editor.saved.narrowest}
          least={0}
          most={max_breakpoint}
          on.set={editor.change(it => it.narrowest = value)}
        />
      </div>
    </header>
    if @entries.is_empty() {
      <p class="alert success">"Every region is solid, wide enough and in reading order."</p>
    }
    <ul tabindex="-1">
      for entry in @entries key entry { <FindingRow entry={entry}/> }
    </ul>
  </section>
}

view FindingRow(entry: Entry) {
  layout = @layouts.all[entry.index]

  <li class="finding is-{entry.finding.severity().name}">
    <SeverityIcon severity={entry.finding.severity()}/>
    <div class="details">
      match entry.finding {
        :misshapen(region) => <Misshapen index={entry.index} grid={layout.grid} region={region}/>
        :narrow(squeeze) => <Narrow index={entry.index} squeeze={squeeze}/>
        :jump(jump) => <OutOfOrder index={entry.index} jump={jump}/>
        :overflow(widths) => <Overflow index={entry.index} widths={widths}/>
        :hidden(region) => <p>
          <b>"{region.name} is left out of {layout.name}. "</b>"The CSS hides it there."
        </p>
      }
    </div>
    <button class="place ghost small" aria-label="Show in {layout.name}" on.click={show(entry)}>
      <span>{layout.name}</span><Icon name={icons.arrow_up_right}/>
    </button>
  </li>
}

view SeverityIcon(severity: Severity) {
  <span class="mark {severity.tone}" role="img" aria-label={severity.name}>
    match severity {
      :error => <Icon name={icons.octagon_x}/>
      :warning => <Icon name={icons.triangle_alert}/>
      :note => <Icon name={icons.eye_off}/>
    }
  </span>
}

view Misshapen(index: Size, grid: Grid, region: Region) {
  live offer = repair_for(grid, region.id)

  fn apply(repaired: Grid) {
    screens.show_layout(index)
    editor.change_layout(it => it.grid = repaired)
  }

  <p>
    <b>"{region.name} isn’t one solid rectangle. "</b>
    if @offer is some(offer) {
      "The smallest repair {offer.summary()}."
      losses = offer.losses(grid, editor.saved.regions.all)
      if describe_losses(losses) is some(taken) { " It takes {taken}." }
    }
  </p>

  mended = @offer else return

  <div class="repair">
    <Thumbnail grid={grid}/>
    <Icon name={icons.arrow_right}/>
    <Thumbnail grid={mended.after}/>
    <button class="primary small" on.click={apply(mended.after)}>"Repair {region.name}"</button>
  </div>
}

view Overflow(index: Size, widths: Widths) {
  layout = @layouts.all[index]
  has_least_width = layout.grid.columns.any(track => track is :share_at_least(_, _))
  columns = if has_least_width { "fixed columns, least widths" } else { "fixed columns" }

  <p>
    if exceeded_maximum(layout) is some(most) {
      <b>"The grid doesn’t fit its maximum width of {most} px. "</b>
    } else {
      <b>"The grid doesn’t fit the screen at {widths.label()}. "</b>
    }
    "Its {columns} and spacing take {reserved_width(layout)} px."
  </p>
  <StartLater index={index} tight={widths}/>
}

view Narrow(index: Size, squeeze: Squeeze) {
  <p>
    <b>"{squeeze.region.name} is too narrow at {squeeze.screens.label()}. "</b>
    "It needs {squeeze.region.min_width} px, and gets as little as {squeeze.smallest} px."
  </p>
  <StartLater index={index} tight={squeeze.screens}/>
}

// Offers to hand the tight widths to the layout before, unless this one would be left with none.
view StartLater(index: Size, tight: Widths) {
  fn start_at(width: Int) {
    screens.show_layout(index)
    screens.start_layout_at(width)
  }

  start = tight.until else return

  if index > 0 and start <= max_breakpoint and @layouts.widths(index).has(start) {
    <button class="fix small" on.click={start_at(start)}>
      "Start {@layouts.all[index].name} at {start} px"
    </button>
  }
}

view OutOfOrder(index: Size, jump: Jump) {
  layout = @layouts.all[index]

  <p>
    <b>"{jump.to.name} is seen before {jump.from.name}, but read after it. "</b>
    "Tab and screen readers will jump back."
  </p>
  <button
    class="fix small"
    on.click={editor.change(it => read_as_seen(edit it.regions, layout.grid))}
  >
    "Read in {layout.name}’s order"
  </button>
}
