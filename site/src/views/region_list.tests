import test_tabs { BrowserTab, css, open_tab }
import ../steps { cell, enter, pick_layout, picture }

with test_tabs

fn swatches(tab: BrowserTab) -> Text { tab.texts(css(".swatch")).join(", ") }

fn add(tab: BrowserTab, name: Str) {
  tab.type("New region", name)
  tab.click("Add region")
}

test "a new region is in hand at once, and is hidden until it's painted" {
  tab = open_tab("/")
  tab.click("Eraser")
  add(tab, "Big Picture")
  expect swatches(tab).ends_with("5 footer, 6 big-picture hidden")
  expect tab.value("New region") == ""
  tab.click(cell(2, 2))
  expect picture(tab) == "hhhh/mbas/maas/mfff"
  expect swatches(tab)
    == "1 header, 2 menu, 3 article misshapen, 4 sidebar, 5 footer, 6 big-picture"
}

test "a name that won't do is refused, with the reason" {
  tab = open_tab("/")
  add(tab, "Menu")
  expect tab.texts(css("small[role=alert]")) == ["Another region has that name."]
  expect tab.value("New region") == "Menu"
  tab.type("Name", "auto")
  tab.press("enter")
  expect tab.is_visible("CSS keeps that word for itself.")
  expect swatches(tab) == "1 header, 2 menu, 3 article, 4 sidebar, 5 footer"
}

test "a name that's left half typed goes to the region that it was typed for" {
  tab = open_tab("/")
  tab.type("Name", "Top Bar")
  tab.click("Paint menu")
  expect swatches(tab).starts_with("1 top-bar, 2 menu")
  expect tab.value("Name") == "menu" and tab.value("Min. width") == "160"
}

test "a width that's out of range is put back" {
  tab = open_tab("/")
  tab.type("Min. width", each("4001", "-1", "1.5", ""))
  tab.press("enter")
  expect tab.is_visible("“Min. width” takes a whole number from 0 to 4000.")
  expect tab.value("Min. width") == "240"
}

test "moving a region renumbers the list and the canvas" {
  tab = open_tab("/")
  tab.focus(css(".region-rows li:first-child button:not(.swatch)"))
  for key in ["space", "down", "down", "space"] { tab.press(key) }
  expect swatches(tab) == "1 menu, 2 article, 3 header, 4 sidebar, 5 footer"
  expect tab.texts(css(".label")).join(", ") == swatches(tab)
}

test "a hidden region leaves a gap in the canvas's numbers" {
  tab = open_tab("/")
  pick_layout(tab, "Phone")
  expect tab.texts(css(".label")) == ["1 header", "2 menu", "3 article", "5 footer"]
}

test "it's the region in hand that's renamed or removed" {
  tab = open_tab("/")
  tab.click("Paint sidebar")
  enter(tab, "Name", "related")
  expect swatches(tab) == "1 header, 2 menu, 3 article, 4 related, 5 footer"
  tab.press_in("Remove region", "enter")
  expect swatches(tab) == "1 header, 2 menu, 3 article, 4 footer"
  expect picture(tab) == "hhhh/maa./maa./mfff"
}

test "a double click removes only one region" {
  tab = open_tab("/")
  tab.double_click("Remove region")
  expect picture(tab) == "..../maas/maas/mfff"
}

test "there can be from none to twelve regions" {
  tab = open_tab("/")
  for _ in 0..5 { tab.press_in("Remove region", "enter") }
  expect tab.is_visible("There are none yet. Name one to start painting.")
  tab.press_in(cell(1, 1), "enter")
  expect picture(tab) == "..../..../..../...."
  for number in 1..=12 { add(tab, "part {number}") }
  expect tab.is_visible("A design can have up to 12 regions.")
}

test "a new region has the element that its name suggests, and a minimum width of 120" {
  tab = open_tab("/")
  for (name, element) in [("hero", "figure"), ("nav", "nav"), ("promo", "section")] {
    add(tab, name)
    expect ["Name", "Element", "Min. width"].map(field => tab.value(field))
      == [name, element, "120"]
  }

  notes = tab.texts(css(".is-note p"))
  expect notes.size == 10 and notes.all(note => note.contains(" is left out of "))
}
