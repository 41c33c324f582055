import test_tabs { BrowserTab, css, open_tab }
import ../steps { cell, enter, first_picture, pick_layout, picture }
import ./colors { hue_of }

with test_tabs

const first_bands = "Phone 0–599 px, Tablet 600–1023 px, Desktop 1024 px and up"

fn bands(tab: BrowserTab) -> Text { tab.texts(css(".band .words")).join(", ") }

fn drag_tablet_start(tab: BrowserTab, to: F64) {
  tab.hover(css("[aria-label='Start of Tablet']"))
  tab.pointer_down()
  tab.point_at(css("#ruler"), tab.bounding_box(css("#ruler")).width * to / 1920.0, 20.0)
}

test "the screen width decides which layout is painted" {
  tab = open_tab("/")
  expect bands(tab) == first_bands
  enter(tab, "Screen width", "599")
  expect picture(tab) == "hh/aa/mm/ff"
  tab.type("Slide through the widths", "600")
  expect picture(tab) == "hhh/mmm/aas/fff"
  pick_layout(tab, "Phone")
  expect tab.value("Screen width") == "390" and tab.value("Layout name") == "Phone"
}

test "a layout's thumbnail has its regions where they're painted" {
  tab = open_tab("/")
  sidebar_cells = ".band[aria-pressed=true] rect[style*='{hue_of(3)}']"
  expect tab.count(css(sidebar_cells)) == 2
  expect tab.count(css("{sidebar_cells}[x='3']:is([y='1'], [y='2'])")) == 2
}

test "a dragged breakpoint stops at its neighbor, and Escape puts it back" {
  tab = open_tab("/")
  drag_tablet_start(tab, 300.0)

  // One pixel of the ruler is about two of the screen.
  start = tab.attribute(css("[aria-label='Start of Tablet']"), "aria-valuenow")
  expect start?.to_int() is some(298..=302)
  tab.press("escape")
  tab.pointer_up()
  expect bands(tab) == first_bands and tab.is_disabled("Undo")

  drag_tablet_start(tab, 1500.0)
  tab.pointer_up()
  expect bands(tab) == "Phone 0–1022 px, Tablet 1023 px, Desktop 1024 px and up"
  tab.click("Undo")
  expect bands(tab) == first_bands
}

test "a layout stays in view when its start is typed" {
  tab = open_tab("/")
  enter(tab, "From", "2400")
  expect bands(tab) == "Phone 0–599 px, Tablet 600–2399 px, Desktop 2400 px and up"
  expect tab.value("Screen width") == "2400"
}

test "a new layout starts as a copy, and is painted by itself" {
  tab = open_tab("/")
  tab.click("New layout from here")
  expect tab.is_disabled("New layout from here") and tab.value("Layout name") == "Layout 4"
  enter(tab, "Layout name", "Wide")
  enter(tab, "Layout name", " ")
  expect bands(tab).ends_with("Desktop 1024–1279 px, Wide 1280 px and up")
  tab.press_in(cell(2, 1), "enter")
  expect picture(tab) == "hhhh/haas/maas/mfff"
  pick_layout(tab, "Desktop")
  expect picture(tab) == first_picture

  // Undo goes to the layout that it changes.
  tab.click("Undo")
  expect tab.value("Layout name") == "Wide" and picture(tab) == first_picture
}

test "there can be six layouts, and picking one goes to a common width, or else to its middle" {
  tab = open_tab("/")
  for (start, name) in [("1400", "Layout 4"), ("1600", "Layout 5"), ("1800", "Layout 6")] {
    enter(tab, "Screen width", start)
    tab.click("New layout from here")
    expect tab.value("Layout name") == name
  }

  expect tab.is_visible("A design can have 6 layouts.")
  expect not tab.is_visible("New layout from here")
  for (name, width) in [
    ("Layout 4", 1500), ("Layout 5", 1700), ("Layout 6", 1920), ("Desktop", 1280),
  ] {
    pick_layout(tab, name)
    expect tab.value("Screen width") == "{width}"
  }
}

test "a half-typed number goes to the layout that it was typed for" {
  tab = open_tab("/")
  tab.type("Gap", "40")
  pick_layout(tab, "Phone")
  expect tab.value("Gap") == "16"
  pick_layout(tab, "Desktop")
  expect tab.value("Gap") == "40"
}

test "the last layout has every width, and can't be removed" {
  tab = open_tab("/")
  tab.press_in("Remove this layout", "enter")
  pick_layout(tab, "Phone")
  tab.press_in("Remove this layout", "enter")
  expect bands(tab) == "Tablet every width" and tab.is_disabled("Remove this layout")
}

test "the button that removes a layout is just beside its name, in any window" {
  set_time_limit(2m)
  tab = open_tab("/")
  enter(tab, "Layout name", each("Desktop", "W".repeat(24)))
  for width in [1440, 1152, 800, 360] {
    tab.resize(width, 900)
    (name, button) = (tab.bounding_box("Layout name"), tab.bounding_box("Remove this layout"))
    expect 0.0 <= (button.x - (name.x + name.width)).round() <= 8.0
    expect name.y < button.y + button.height / 2.0 < name.y + name.height
    expect not tab.overflows_horizontally(css("#easel"))
  }
}

test "a double click removes only one layout" {
  tab = open_tab("/")

  // With the same name as the layout that takes over, the button stays under the pointer.
  enter(tab, "Layout name", "Tablet")
  tab.double_click("Remove this layout")
  expect tab.count(css(".band")) == 2
}
