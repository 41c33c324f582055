import json
import test_tabs { open_tab, role }
import ../rules/examples { Example }
import ../steps {
  begin_stroke, cell, first_picture, keep_text, kept_text, pick_layout, picture, stroke,
}

with test_tabs

test "a whole stroke is one step for Undo, and one that changes nothing is none" {
  tab = open_tab("/")
  stroke(tab, cell(1, 1), cell(1, 4))
  expect tab.is_disabled("Undo")
  stroke(tab, cell(2, 1), cell(2, 4))
  tab.click("Undo")
  expect picture(tab) == first_picture and tab.is_disabled("Undo")
  tab.click("Redo")
  expect picture(tab) == "hhhh/hhhh/maas/mfff" and tab.is_disabled("Redo")
}

test "Redo goes to the layout that it changes" {
  tab = open_tab("/")
  tab.click(cell(2, 1))
  pick_layout(tab, "Phone")
  tab.click("Undo")
  tab.click("Redo")
  expect tab.value("Layout name") == "Desktop"
}

test "each step back or forward is seen to happen, wherever the view has been since" {
  set_time_limit(2m)
  elsewhere = each("100", "700", "1500")
  tab = open_tab("/")
  names = ["Tablet", "Desktop", "Phone"]
  for name in names {
    pick_layout(tab, name)
    tab.press_in(cell(2, 1), "enter")
  }

  for is_undoing in [true, false, true] {
    for step in 0..3 {
      tab.type("Slide through the widths", elsewhere)
      tab.press(if is_undoing { "ctrl+z" } else { "ctrl+shift+z" })
      expect tab.value("Layout name") == names[if is_undoing { 2 - step } else { step }]
      expect tab.name_of(cell(2, 1)).ends_with("header") == not is_undoing
    }
  }
}

test "Undo in the middle of a stroke takes back only that stroke" {
  tab = open_tab("/")
  tab.click(cell(4, 4))
  begin_stroke(tab, cell(2, 1), cell(2, 2))
  tab.press("ctrl+z")
  tab.point_at(cell(2, 4), 12.0, 12.0)
  tab.pointer_up()
  expect picture(tab) == "hhhh/maas/maas/mffh"
}

test "two tabs share a design, and neither erases the other's work" {
  (first, second) = (open_tab("/"), open_tab("/"))
  first.click(cell(2, 1))
  begin_stroke(first, cell(3, 1), cell(3, 2))
  second.press_in(cell(4, 4), "enter")
  first.pointer_up()
  expect picture(first) == "hhhh/haas/maas/mffh" and picture(second) == picture(first)
  expect first.is_disabled("Undo")
}

test "a tab that slept through another's work doesn't erase it" {
  tab = open_tab("/")
  newer = json.encode(Example.dashboard.design())
  tab.hide()
  keep_text(tab, newer, is_heard: false)
  tab.show()
  tab.click(cell(2, 2))
  expect kept_text(tab) == newer
}

test "shortcuts work, except while typing" {
  tab = open_tab("/")
  tab.press("n")
  tab.type("New region", "next")
  tab.press_in(cell(1, 1), "enter")
  tab.press("e")
  tab.press_in(cell(1, 4), "enter")
  expect picture(tab) == "mhh./maas/maas/mfff"

  tab.press("?")
  expect tab.is_visible("Pick the next region")
  tab.click("Close")
  expect not tab.is_visible("Pick the next region")
}

test "Help says how to allow for a scrollbar" {
  tab = open_tab("/")
  tab.click("Help")
  expect tab.has_text(
    role(:dialog),
    "They don't allow for a scrollbar, so add about 15 px to a minimum width where that matters.",
  )
}

test "Help explains fitting rows, least widths and the maximum" {
  tab = open_tab("/")
  tab.click("Help")
  for words in [
    "“Fit the content” is as tall as",
    "“At least” width gets",
    "“Max. page width”, the page",
  ] {
    expect tab.has_text(role(:dialog), words)
  }
}

test "Help mentions the buttons that move a row or a column" {
  tab = open_tab("/")
  tab.click("Help")
  expect tab.has_text(role(:dialog), "“Move up” and “Move down”, or “Move left” and “Move right”")
}
