// What Undo's keys do while something is being typed.
import json
import test_tabs { css, open_tab }
import ../rules/examples { Example }
import ../steps {
  enter, first_picture, keep_text, kept_text, number_fields, open_with_steps_both_ways, picture,
}

with test_tabs

// The fields for text, as in `number_fields`.
const text_fields: List<(Text, Text)> = [("", "Name"), ("", "Layout name"), ("", "New region")]

test "in any field, Undo's keys act on the typing if there is any, and otherwise on the design" {
  set_time_limit(3m)
  (opener, field) = each(number_fields + text_fields)
  typed = if text_fields.has((opener, field)) { "top" } else { "12" }
  tab = open_with_steps_both_ways()
  painted = kept_text(tab)
  if not opener.is_empty() { tab.press_in(opener, "enter") }
  as_it_was = tab.value(field)

  tab.type(field, typed)
  with_typing = kept_text(tab)
  for _ in 0..2 {
    tab.press("ctrl+shift+z")
    expect tab.value(field) == typed and kept_text(tab) == with_typing
    tab.press("ctrl+z")
    expect tab.value(field) == as_it_was and kept_text(tab) == painted
  }

  tab.press("ctrl+z")
  expect picture(tab) == first_picture and tab.is_disabled("Undo")
  for _ in 0..2 { tab.press("ctrl+shift+z") }
  expect picture(tab) == "hhhh/maas/haas/hfff" and tab.value(field) == as_it_was
}

test "taking back the typing leaves what another tab saved during it" {
  tab = open_tab("/")
  tab.click("Column 1: 220px")
  tab.type("Size", "300")
  newer = json.encode(Example.dashboard.design())
  keep_text(tab, newer)
  tab.press("ctrl+z")
  expect tab.value("Size") == "200" and kept_text(tab) == newer
}

test "Undo's keys go on working when they remove the field that was typed in" {
  tab = open_tab("/")
  enter(tab, "Gap", "40")
  tab.click("Add a row")
  tab.click(css("#track-row-4"))
  tab.type("At least", "50")
  for _ in 0..3 { tab.press("ctrl+z") }
  expect picture(tab) == first_picture and tab.value("Gap") == "24"
}
