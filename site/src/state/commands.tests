import test_tabs { css, open_tab }
import ../steps { cell, picture }

with test_tabs

test "shortcuts work, except while typing" {
  tab = open_tab("/")
  tab.press("n")
  tab.type("New region", "next")
  tab.press_in(cell(1, 1), "enter")
  tab.press("e")
  tab.press_in(cell(1, 4), "enter")
  expect picture(tab) == "mhh./maas/maas/mfff"

  tab.press("?")
  expect tab.is_visible("Pick the next region")
  tab.click("Close")
  expect not tab.is_visible("Pick the next region")
}

test "the keys pick tools and regions, and picking a region puts the eraser down" {
  tab = open_tab("/")
  tab.click("Paint footer")
  for (key, region, tool) in [
    ("e", "footer", "Eraser"),
    ("n", "header", "Brush"),
    ("x", "header", "Box"),
    ("n", "menu", "Box"),
    ("b", "menu", "Brush"),
  ] {
    tab.press(key)
    expect tab.value("Name") == region and tab.is_disabled("Undo")
    expect tab.texts(css("[aria-label=Tool] [aria-pressed=true]")) == [tool]
  }
}
