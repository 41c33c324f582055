import test_tabs { css, open_tab }
import ../steps { begin_stroke, cell, first_picture, pick_layout, picture, stroke }

with test_tabs

test "a quick stroke paints every cell that it crosses, and is still there after a reload" {
  tab = open_tab("/")
  expect picture(tab) == first_picture
  stroke(tab, cell(2, 1), cell(2, 4))
  tab.hover(cell(3, 1))
  expect picture(tab) == "hhhh/hhhh/maas/mfff"
  tab.reload()
  expect picture(tab) == "hhhh/hhhh/maas/mfff"
}

test "a box gives back what it covered as it shrinks" {
  tab = open_tab("/")
  tab.click("Box")
  begin_stroke(tab, cell(4, 4), cell(2, 1))
  expect picture(tab) == "hhhh/hhhh/hhhh/hhhh"
  tab.point_at(cell(3, 3), 12.0, 12.0)
  tab.pointer_up()
  expect picture(tab) == "hhhh/maas/mahh/mfhh"
}

test "a box changes only its own cells, in the layout in view" {
  tab = open_tab("/")
  pick_layout(tab, "Tablet")
  tab.click("Box")
  stroke(tab, cell(2, 1), cell(3, 2))
  expect picture(tab) == "hhh/hhm/hhs/fff"
  pick_layout(tab, "Desktop")
  expect picture(tab) == first_picture
}

test "a stroke that leaves the grid erases nothing while it's outside" {
  tab = open_tab("/")
  tab.click("Eraser")
  begin_stroke(tab, cell(1, 1), cell(1, 1))
  tab.point_at(cell(1, 1), 12.0, -10.0)
  tab.point_at(cell(1, 4), 12.0, -10.0)
  tab.pointer_up()
  expect picture(tab) == ".hhh/maas/maas/mfff"
}

test "Escape calls off a stroke, and so does an interrupted touch" {
  tab = open_tab("/")
  begin_stroke(tab, cell(2, 1), cell(2, 3))
  tab.press("escape")
  tab.point_at(cell(3, 3), 12.0, 12.0)
  tab.pointer_up()
  expect picture(tab) == first_picture

  tab.finger_down(cell(2, 2), 12.0, 12.0)
  expect picture(tab) == "hhhh/mhas/maas/mfff"
  tab.cancel_touch()
  expect picture(tab) == first_picture
}

test "a click on a cell paints even if it closes a panel" {
  tab = open_tab("/")
  tab.click("Column 1: 220px")
  tab.click(cell(4, 4))
  expect picture(tab) == "hhhh/maas/maas/mffh" and not tab.is_visible("Duplicate")
}

test "a second finger doesn't join a stroke" {
  tab = open_tab("/")
  tab.finger_down(cell(2, 1), 12.0, 12.0)
  tab.finger_down(cell(4, 4), 12.0, 12.0, finger: 2)
  tab.finger_up(finger: 2)
  tab.finger_move(cell(2, 2), 12.0, 12.0)
  tab.finger_up()
  expect picture(tab) == "hhhh/hhas/maas/mfff"
}

test "a stroke survives a palm that the device rejects" {
  tab = open_tab("/")
  begin_stroke(tab, cell(2, 1), cell(2, 4))
  tab.finger_down(cell(4, 4), 12.0, 12.0)
  tab.cancel_touch()
  tab.pointer_up()
  expect picture(tab) == "hhhh/hhhh/maas/mfff"
}

test "the keys paint too" {
  tab = open_tab("/")
  tab.focus(cell(1, 1))
  for key in ["left", "down", "space", "shift+right", "down", "right", "enter"] { tab.press(key) }
  expect picture(tab) == "hhhh/hhas/mahs/mfff"
}

test "a stroke is kept when it begins with a name still being typed" {
  tab = open_tab("/")
  tab.type("Name", "top")
  stroke(tab, cell(2, 1), cell(2, 4))
  expect picture(tab) == "tttt/tttt/maas/mfff"
}

test "a press doesn't paint the layout that a typed width then brings up" {
  tab = open_tab("/")
  tab.type("Screen width", "400")
  tab.click(cell(2, 1))
  expect picture(tab) == "hh/aa/mm/ff" and tab.is_disabled("Undo")
}

test "on a phone, the magazine's names are whole, and each stays within the canvas" {
  tab = open_tab("/")
  tab.resize(390, 800)
  for (screen, painted) in [("390", 4), ("768", 5), ("1024", 5), ("1280", 5), ("1920", 5)] {
    tab.type("Slide through the widths", screen)
    canvas = tab.bounding_box(css(".canvas"))
    labels = tab.bounding_boxes(css(".labels .label"))
    expect labels.size == painted
    for at, label in labels {
      name = css(".labels .label:nth-of-type({at + 1}) span")
      expect (screen, at, tab.overflows_horizontally(name)) == (screen, at, false)
      expect label.x > canvas.x - 1.0 and label.x + label.width < canvas.x + canvas.width + 1.0
    }
  }
}
