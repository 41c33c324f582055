// The regions, which are both the palette to paint from and the reading order.
import icons { Icon }
import extra/sortable { Sortable }
import ../rules/names { read_name }
import ../rules/regions { Region, Tag, largest_min_width, max_regions }
import ../rules/shape { shape_of }
import ../state/drafts
import ../state/editor
import ../state/painter
import ./colors { hue_of }
import ./draft_input { DraftInput }
import ./number_field { NumberField }
import ./text_field { TextField }

pub view RegionList() {
  <section class="panel regions" aria-label="Regions">
    <header><h2>"Regions"</h2></header>
    <p class="hint">
      if editor.regions.all.is_empty() {
        "There are none yet. Name one to start painting."
      } else {
        "Pick one to paint with. Drag them into the order they should be read in."
      }
    </p>
    <Sortable
      items={editor.regions.all}
      id={region => region.id}
      name={region => region.name}
      label="Reading order"
      class="region-rows"
      on.move={editor.change(it => it.regions.move(value.id, value.to.index))}
    >
      view row(region) { <Swatch region={region}/> }
    </Sortable>
    <NewRegion/>
    if painter.region is some(region) { <Settings key={region.id} region={region}/> }
  </section>
}

view Swatch(region: Region) {
  position = editor.regions.position(region.id) else return

  <button
    class="swatch plain tinted"
    style.--hue={hue_of(region.id)}
    aria-label="Paint {region.name}"
    aria-pressed={painter.region?.id == region.id}
    on.click={painter.pick_region(region.id)}
  >
    <b class="ordinal">"{position + 1}"</b>
    <span class="name">{region.name}</span>
    match shape_of(editor.grid, region.id) {
      :left_out => <small>"hidden"</small>
      :misshapen => <small class="danger">"misshapen"</small>
      :solid(_) => {}
    }
  </button>
}

view NewRegion() {
  var complaint = ""
  live draft = drafts.draft(on.type: @complaint = "", on.take_back: @complaint = "")
  live typed = @draft.text else ""

  fn add() {
    editor.change(it => painter.pick_region(it.regions.add(read_name(@typed)))) catch error {
      @complaint = error.message
      return
    }

    _ = @draft.end()
  }

  if editor.regions.is_full() {
    <p class="hint">"A design can have up to {max_regions} regions."</p>
  } else {
    <form class="new-region" on.submit={add()}>
      <DraftInput
        draft={@draft}
        shown=""
        aria-label="New region"
        placeholder="New region"
        autocomplete="off"
        // Other edits may be made before she's back, and Undo is then for those.
        on.blur={if @typed.is_empty() { _ = @draft.end() }}
      />
      <button class="icon" aria-label="Add region"><Icon name={icons.plus}/></button>
    </form>
    <Complaint text={@complaint}/>
  }
}

view Settings(region: Region) {
  var complaint = ""

  fn rename(typed: Str) {
    @complaint = ""
    editor.change(it => it.regions.rename(region.id, read_name(typed))) catch error {
      @complaint = error.message
    }
  }

  <div
    class="settings tinted"
    style.--hue={hue_of(region.id)}
    role="group"
    aria-label="Chosen region"
  >
    <label class="field">
      "Name"
      <TextField text={region.name} on.set={rename(value)}/>
    </label>
    <Complaint text={@complaint}/>
    <label class="field">
      "Element"
      <select
        value={region.tag}
        on.change={editor.change(it => it.regions.set_tag(region.id, value))}
      >
        for tag in Tag.all { <option value={tag.name}>{tag.name}</option> }
      </select>
    </label>
    <NumberField
      label="Min. width"
      number={region.min_width}
      least={0}
      most={largest_min_width}
      on.set={editor.change(it => it.regions.set_min_width(region.id, value))}
    />
    <button class="ghost small" on.click={editor.change(it => it.remove_region(region.id))}>
      <Icon name={icons.trash_2}/>"Remove region"
    </button>
  </div>
}

view Complaint(text: Str) {
  if not text.is_empty() { <small class="danger" role="alert">{text}</small> }
}
