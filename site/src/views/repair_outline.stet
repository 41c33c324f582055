// Shows on the canvas what a repair would do, before it's made.
import ../rules/repair { repair_for }
import ../rules/shape { Rect }
import ../rules/sheet { misshapen_in }
import ../state/editor
import ../state/painter
import ./canvas

live misshapen = misshapen_in(editor.grid, editor.regions.all)

// Several outlines would be hard to tell apart, so the region in hand comes first.
live outlined = @misshapen.first_where(region => painter.region == region) else @misshapen.first()

pub view RepairOutline() {
  if editor.is_dragging { return }

  region = @outlined else return
  offer = repair_for(editor.grid, region.id) else return

  <Overlay class="outline" rect={offer.rect}/>
  for at, cell in offer.added key at { <Overlay class="added" rect={Rect.between(cell, cell)}/> }
  for at, cell in offer.erased key at { <Overlay class="erased" rect={Rect.between(cell, cell)}/> }
}

view Overlay(rect: Rect, ...div) {
  <div
    style.top="{canvas.row_edges[rect.top]}%"
    style.left="{canvas.column_edges[rect.left]}%"
    style.bottom="{100.0 - canvas.row_edges[rect.bottom + 1]}%"
    style.right="{100.0 - canvas.column_edges[rect.right + 1]}%"
    ...
  ></div>
}
