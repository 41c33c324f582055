// Decides what the style rules say, and whether there may be any. code.stet spells them out.
import ./design { Design }
import ./grid { Grid }
import ./layouts { Layout, Widths }
import ./regions { Region }
import ./shape { is_left_out, is_misshapen, shape_of }

// The rules for one range of screen widths.
pub data Block { widths: Widths, layout: Layout, hidden: List<Region> }

// Other files can't build one, so all style rules come by way of `sheet_for`.
pub type Sheet { pub readonly regions: List<Region>, pub readonly blocks: List<Block> }

pub fn sheet_for(design: Design) -> Sheet? {
  spec layouts = design.layouts.all

  // There are rules when no region is misshapen in any layout, and only then.
  claim (result is none) == any layout in layouts {
    any region in design.regions.all { is_misshapen(layout.grid, region.id) }
  }

  claim if result is some(sheet) {
    sheet.regions == design.regions.all
      and sheet.blocks.size == layouts.size
      and every index in 0..layouts.size { sheet.blocks[index].layout == layouts[index] }
  }

  // Each screen width gets the block of its own layout, and no other.
  claim if result is some(sheet) {
    every width: Size {
      every index in 0..layouts.size {
        sheet.blocks[index].widths.has(width) == (index == design.layouts.index_at(width))
      }
    }
  }

  // A block hides the regions that its layout leaves out, and never one that's painted.
  claim if result is some(sheet) {
    every block in sheet.blocks {
      every region in sheet.regions {
        block.hidden.has(region) == is_left_out(block.layout.grid, region.id)
      }
    }
  }

  regions = design.regions.all
  if design.layouts.all.any(layout => not misshapen_in(layout.grid, regions).is_empty()) {
    return none
  }

  Sheet {
    regions,
    blocks: List.filled_by(design.layouts.all.size, index => block_for(design, index)),
  }
}

pub fn misshapen_in(grid: Grid, regions: [Region]) -> List<Region> {
  regions.filter(region => shape_of(grid, region.id) is :misshapen)
}

fn block_for(design: Design, index: Size) -> Block {
  layout = design.layouts.all[index]
  hidden = design.regions.all.filter(region => shape_of(layout.grid, region.id) is :left_out)
  Block { widths: design.layouts.widths(index), layout, hidden }
}
