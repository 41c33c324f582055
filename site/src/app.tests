import test_tabs { css, open_blank_tab, open_tab, role }
import ./steps { cell, picture }

with test_tabs

test "the page fits a phone, even with twelve columns, and can be painted there" {
  tab = open_tab("/")
  tab.resize(360, 740)
  tab.tap(css(".quick-palette button", text: "footer"))
  tab.tap(cell(4, 1))
  expect picture(tab) == "hhhh/maas/maas/ffff"
  for _ in 4..12 { tab.press_in(role(:button, "Add a column"), "enter") }
  expect not tab.overflows_horizontally(css("html"))
}

test "on a phone's touch screen, the top bar and the buttons of a panel are whole" {
  set_time_limit(2m)
  width = each(320, 360, 390, 412)
  tab = open_blank_tab()
  tab.add_touch_screen()
  tab.resize(width, 800)
  tab.visit("/")
  expect not tab.overflows_horizontally(css("html"))

  var boxes = ["Save", "Help"].map(button => tab.bounding_box(button))
  for track in ["#track-column-0", "#track-column-3", "#track-row-0"] {
    tab.tap(css(track))
    boxes.append(tab.bounding_boxes(css(".track-editor button")))
    expect not tab.overflows_horizontally(role(:dialog))
    tab.press("escape")
  }

  expect boxes.size == 2 + 6 + 6 + 7
  for box in boxes { expect box.x >= 0.0 and box.x + box.width <= F64(width) }
}

test "nothing that's done at random breaks the page" {
  set_time_limit(5m)
  open_tab("/").run_random_steps(150)
}
