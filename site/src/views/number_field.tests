import json
import test_tabs { css, open_tab }
import ../rules/examples { Example }

with test_tabs

test "no part of a refused number takes effect, in any field, however it's left" {
  set_time_limit(3m)
  (opener, field) = each(
    ("Column 1: 220px", "Size"),
    ("Row 2: 1fr", "Shares"),
    ("", "From"),
    ("", "Gap"),
    ("", "Margin"),
    ("", "Min. width"),
    ("", "Narrowest screen"),
    ("", "Screen width"),
  )
  tab = open_tab("/")
  before = json.encode(Example.magazine.design())
  tab.store(:local, "design", before)
  for typed in ["99999", "2.5", "3e"] {
    for is_entered in [true, false] {
      if not opener.is_empty() { tab.press_in(opener, "enter") }
      tab.type(field, typed)
      if is_entered { tab.press("enter") }
      tab.click(css("h1"))
      expect tab.stored(:local, "design") == before and tab.value("Screen width") == "1280"
    }
  }
}
