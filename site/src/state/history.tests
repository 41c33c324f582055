// What makes one step for Undo, and where Undo and Redo go.
import test_tabs { css, open_tab }
import ../steps {
  begin_stroke, cell, column_and_gap, column_labels, enter, first_picture,
  open_with_steps_both_ways, pick_layout, picture, row_labels, stroke,
}

with test_tabs

test "a whole stroke is one step for Undo, and one that changes nothing is none" {
  tab = open_tab("/")
  stroke(tab, cell(1, 1), cell(1, 4))
  expect tab.is_disabled("Undo")
  stroke(tab, cell(2, 1), cell(2, 4))
  tab.click("Undo")
  expect picture(tab) == first_picture and tab.is_disabled("Undo")
  tab.click("Redo")
  expect picture(tab) == "hhhh/hhhh/maas/mfff" and tab.is_disabled("Redo")
}

test "Redo goes to the layout that it changes" {
  tab = open_tab("/")
  tab.click(cell(2, 1))
  pick_layout(tab, "Phone")
  tab.click("Undo")
  tab.click("Redo")
  expect tab.value("Layout name") == "Desktop"
}

test "each step back or forward is seen to happen, wherever the view has been since" {
  set_time_limit(2m)
  elsewhere = each("100", "700", "1500")
  tab = open_tab("/")
  names = ["Tablet", "Desktop", "Phone"]
  for name in names {
    pick_layout(tab, name)
    tab.press_in(cell(2, 1), "enter")
  }

  for is_undoing in [true, false, true] {
    for step in 0..3 {
      tab.type("Slide through the widths", elsewhere)
      tab.press(if is_undoing { "ctrl+z" } else { "ctrl+shift+z" })
      expect tab.value("Layout name") == names[if is_undoing { 2 - step } else { step }]
      expect tab.name_of(cell(2, 1)).ends_with("header") == not is_undoing
    }
  }
}

test "Undo in the middle of a stroke takes back only that stroke" {
  tab = open_tab("/")
  tab.click(cell(4, 4))
  begin_stroke(tab, cell(2, 1), cell(2, 2))
  tab.press("ctrl+z")
  tab.point_at(cell(2, 4), 12.0, 12.0)
  tab.pointer_up()
  expect picture(tab) == "hhhh/maas/maas/mffh"
}

test "a size that's refused, or is the old one, leaves Redo and adds no step" {
  tab = open_tab("/")
  enter(tab, "Gap", "40")
  tab.click("Undo")
  tab.click("Column 1: 220px")
  enter(tab, "Size", each("5000", "220"))
  tab.click(css("h1"))
  expect column_and_gap(tab) == ("220px", "24")
  expect tab.is_enabled("Redo") and tab.is_disabled("Undo")
  tab.click("Redo")
  expect column_and_gap(tab) == ("220px", "40")
}

test "Undo passes over a size that was refused" {
  tab = open_tab("/")
  enter(tab, "Gap", "40")
  tab.click("Column 1: 220px")
  tab.type("Size", "5000")
  tab.click(css("h1"))
  tab.click("Undo")
  expect column_and_gap(tab) == ("220px", "24")
}

test "a valid size shows as it's typed, and is one step for Undo" {
  tab = open_tab("/")
  enter(tab, "Gap", "40")
  tab.click("Column 1: 220px")
  tab.type("Size", "300")
  expect column_and_gap(tab) == ("300px", "40")
  tab.click(css("h1"))
  expect column_and_gap(tab) == ("300px", "40")
  tab.click("Undo")
  expect column_and_gap(tab) == ("220px", "40")
  tab.click("Undo")
  expect column_and_gap(tab) == ("220px", "24")
}

test "a refused size neither joins two steps nor splits one" {
  tab = open_tab("/")
  tab.click("Column 1: 220px")
  tab.type("Size", "300")
  tab.click(css("h1"))
  tab.click("Column 2: 1fr")
  tab.click("Fixed size")
  for typed in ["5000", "150"] { enter(tab, "Size", typed) }
  tab.click("Undo")
  expect column_labels(tab) == ["300px", "1fr", "1fr", "280px"]
}

test "the arrows in a size make one step, or none if they end where they began" {
  tab = open_tab("/")
  tab.click("Column 1: 220px")
  for key in ["up", "down"] { tab.press_in("Size", key) }
  expect tab.is_disabled("Undo")
  for key in ["up", "up"] { tab.press(key) }
  expect tab.value("Size") == "222"
  tab.click("Undo")
  expect tab.is_visible("Column 1: 220px") and tab.is_disabled("Undo")
}

test "a valid size does away with Redo, as any change does" {
  tab = open_with_steps_both_ways()
  tab.click("Column 1: 220px")
  tab.type("Size", "300")
  tab.click(css("h1"))
  expect tab.is_disabled("Redo")
  tab.press("ctrl+shift+z")
  expect tab.is_visible("Column 1: 300px") and picture(tab) == "hhhh/maas/haas/mfff"
}

test "after a refused size, Undo still goes to the layout that it changes" {
  tab = open_tab("/")
  enter(tab, "Gap", "40")
  pick_layout(tab, "Phone")
  tab.click("Row 1: fit the content, at least 72px")
  enter(tab, "At least", "5000")
  tab.click("Undo")
  expect (tab.value("Layout name"), tab.value("Gap")) == ("Desktop", "24")
}

test "resizing the same column in two layouts is two steps for Undo" {
  tab = open_tab("/")
  for name in ["Phone", "Tablet"] {
    pick_layout(tab, name)
    tab.click("Column 2: 1fr")
    enter(tab, "Shares", "5")
    tab.press("escape")
  }

  expect column_labels(tab) == ["1fr", "5fr", "1fr"]
  tab.click("Undo")
  expect column_labels(tab) == ["1fr", "1fr", "1fr"]
  pick_layout(tab, "Phone")
  expect column_labels(tab) == ["1fr", "5fr"]
}

test "shares and a least width are a step each for Undo, and a width of 0 is none" {
  tab = open_tab("/")
  tab.click("Column 2: 1fr")
  for (field, typed) in [("At least", "200"), ("Shares", "3"), ("At least", "0")] {
    tab.type(field, typed)
  }

  for label in ["3fr", "3fr ≥200", "1fr ≥200"] {
    expect column_labels(tab)[1] == label
    tab.press_in("Undo", "enter")
  }

  expect tab.is_visible("Column 2: 1fr") and tab.is_disabled("Undo")
}

test "a column and a row that are made fixed are a step each" {
  tab = open_tab("/")
  for track in ["Column 2: 1fr", "Row 2: 1fr"] {
    tab.click(track)
    tab.click("Fixed size")
    tab.press("escape")
  }

  expect column_labels(tab) == ["220px", "200px", "1fr", "280px"] and row_labels(tab)[1] == "80px"
  tab.click("Undo")
  expect (column_labels(tab)[1], row_labels(tab)[1]) == ("200px", "1fr")
  tab.click("Undo")
  expect column_labels(tab)[1] == "1fr" and tab.is_disabled("Undo")
}
