// Choosing a layout, and changing how the screen widths are divided between the layouts.
import ../rules/layouts { max_breakpoint, max_page_width }
import ./editor

const room_past_last = 320
pub const max_width = max(max_breakpoint, max_page_width) + room_past_last

// These follow the saved design, so that the ruler doesn't stretch during a drag. Any layout but
// the last is on the ruler in full, whatever its maximum.
live last_start = editor.saved.layouts.starts.last() else 0
live last_maximum = editor.saved.layouts.all.last()?.max_width else 0

// Where the ruler ends.
pub live extent = max(1920, max(@last_start, @last_maximum) + room_past_last)

// Goes to a common device's width, if the layout has one.
pub fn show_layout(index: Size) {
  if index == editor.index { return }
  widths = editor.layouts.widths(index)
  common = [390, 768, 1280, 1920].first_where(width => widths.has(width))
  editor.look_at(common else widths.middle())
}

pub fn split_here() {
  editor.change(it => it.layouts.split(editor.width, it.layouts.unused_name()))
}

pub fn remove_layout() { editor.change(it => it.layouts.remove(editor.index)) }

pub fn rename_layout(typed: Str) {
  if not typed.is_blank() { editor.change_layout(it => it.name = typed.trim()) }
}

// The layout stays in view, even if it no longer has the width that was being looked at.
pub fn start_layout_at(width: Int) {
  index = editor.index
  editor.change(it => it.layouts.move_start(index, width))
  editor.look_at(editor.layouts.widths(index).nearest(editor.width))
}
