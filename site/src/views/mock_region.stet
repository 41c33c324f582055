// One region of the preview, with stand-in content that suits its element.
import ../rules/regions { Region, Tag }
import ../rules/shape { shape_of }
import ../rules/sizing { width_at }
import ../state/editor
import ./colors { hue_of }

table pieces_in(tag: Tag) -> Int {
  :header or :footer => 3
  :nav               => 5
  :aside or :section => 4
  :figure            => 8
  :main or :article  => 30
}

pub view MockRegion(region: Region) {
  live width: Int? = match shape_of(editor.grid, region.id) {
    :solid(rect) => width_at(editor.layout, rect, editor.width)
    else => none
  }

  live is_narrow = @width is some(pixels) and pixels < region.min_width

  // Only the produced rules place this element, or hide it.
  <div
    class="page-{region.name} mock tinted"
    class.too-narrow={@is_narrow}
    style.--hue={hue_of(region.id)}
  >
    <div class="filler like-{region.tag.name}">
      for piece in 0..pieces_in(region.tag) key piece { <i></i> }
    </div>
    <span class="caption">
      <b>"{region.name} "</b>
      if @width is some(pixels) { <span>"{pixels} px"</span> }
    </span>
  </div>
}
