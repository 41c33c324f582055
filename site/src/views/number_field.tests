import json
import test_tabs { BrowserTab, css, open_tab, role }
import ../rules/examples { Example }
import ../steps {
  column_labels, enter, keep_text, kept_text, number_fields, open_design, open_with_steps_both_ways,
}

with test_tabs

test "no part of a refused number takes effect, in any field, however it's left" {
  set_time_limit(3m)
  (opener, field) = each(number_fields)
  tab = open_design(Example.magazine.design())
  before = json.encode(Example.magazine.design())
  for typed in ["99999", "2.5", "3e"] {
    for is_entered in [true, false] {
      if not opener.is_empty() { tab.press_in(opener, "enter") }
      tab.type(field, typed)
      if is_entered { tab.press("enter") }
      tab.click(css("h1"))
      expect kept_text(tab) == before and tab.value("Screen width") == "1280"
    }
  }
}

type WayOut = enter | tab_key | escape | click | tap

fn leave(tab: BrowserTab, way: WayOut) {
  match way {
    :enter => tab.press("enter")
    :tab_key => tab.press("tab")
    :escape => tab.press("escape")
    :click => tab.click(css("h1"))
    :tap => tab.tap(css("h1"))
  }
}

// Presses Undo or Redo for as long as it can be pressed, and lists the designs that this gives.
fn designs_by(tab: BrowserTab, button: Str) -> List<Text?> {
  var designs = List<Text?>()
  while tab.is_enabled(button) {
    tab.press_in(button, "enter")
    designs.push(kept_text(tab))
  }

  designs
}

test "typing that changes nothing leaves Undo and Redo alone, in any field, however it's left" {
  set_time_limit(5m)
  (opener, field) = each(number_fields)
  tab = open_with_steps_both_ways()
  history = (designs_by(tab, "Undo"), designs_by(tab, "Redo"))
  for way in WayOut.all {
    tab.press_in("Undo", "enter")
    for mistake in [some("99999"), some(""), none] {
      if not tab.is_visible(role(:field, field)) { tab.press_in(opener, "enter") }
      as_it_was = tab.value(field)
      tab.type(field, "7")
      tab.type(field, mistake else as_it_was)
      leave(tab, way)
    }

    expect (way, (designs_by(tab, "Undo"), designs_by(tab, "Redo"))) == (way, history)
  }
}

test "Undo goes back through just the sizes that a track was left at, however each was left" {
  set_time_limit(3m)
  way = each(WayOut.all)
  tab = open_tab("/")
  for typed in ["300", "220", "5000", "400", "400", "2.5", "50"] {
    if not tab.is_visible(role(:field, "Size")) { tab.press_in(css("#track-column-0"), "enter") }
    tab.type("Size", typed)
    leave(tab, way)
  }

  for size in ["400px", "220px", "300px", "220px"] {
    tab.press_in("Undo", "enter")
    expect column_labels(tab)[0] == size
  }

  expect tab.is_disabled("Undo")
}

test "a refused number leaves what another tab saved during the typing, in any field" {
  set_time_limit(3m)
  (opener, field) = each(number_fields)
  tab = open_tab("/")
  if not opener.is_empty() { tab.press_in(opener, "enter") }
  tab.type(field, "")

  var design = Example.dashboard.design()
  design.change_layout(2, it => it.grid.resize_track(:row, 0, :fit(30)))
  design.change_layout(2, it => it.grid.resize_track(:row, 1, :share(4)))
  newer = json.encode(design)
  keep_text(tab, newer, is_heard: each(true, false))
  for _ in 0..5 { tab.press("2") }
  tab.press("enter")
  expect kept_text(tab) == newer and tab.is_disabled("Undo")
}

const refusal = "“Max. page width” takes a whole number from 1 to 4000."

test "a bad maximum is refused, and leaves the maximum, Undo and Redo alone" {
  set_time_limit(3m)
  (maximum, typed) = (each("", "620"), each("0", "4001", "3e", "-"))
  tab = open_tab("/")
  enter(tab, "Max. page width", maximum)
  enter(tab, "Gap", "40")
  tab.click("Undo")
  before = kept_text(tab)
  tab.type("Max. page width", typed)
  leave(tab, each(WayOut.enter, WayOut.tab_key))
  expect tab.is_visible(refusal) and kept_text(tab) == before
  expect tab.value("Max. page width") == maximum and tab.count(css("#easel input:invalid")) == 0
  expect tab.is_enabled("Redo") and tab.is_enabled("Undo") == (maximum != "")
}

test "emptying the field removes the maximum, and one Undo brings it back" {
  tab = open_tab("/")
  for typed in ["620", ""] { enter(tab, "Max. page width", typed) }
  expect kept_text(tab) == json.encode(Example.magazine.design())
  expect not tab.is_visible(refusal)
  tab.click("Undo")
  expect tab.value("Max. page width") == "620"
  tab.click("Undo")
  expect tab.value("Max. page width") == "" and tab.is_disabled("Undo")
}

test "Undo takes back text that's no number from an empty field" {
  tab = open_tab("/")
  tab.type("Max. page width", "3e")
  tab.press("ctrl+z")
  tab.press("enter")
  expect tab.count(css("#easel input:invalid")) == 0 and not tab.is_visible(refusal)
}
