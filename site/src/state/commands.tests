import test_tabs { open_tab }
import ../steps { cell, picture }

with test_tabs

test "shortcuts work, except while typing" {
  tab = open_tab("/")
  tab.press("n")
  tab.type("New region", "next")
  tab.press_in(cell(1, 1), "enter")
  tab.press("e")
  tab.press_in(cell(1, 4), "enter")
  expect picture(tab) == "mhh./maas/maas/mfff"

  tab.press("?")
  expect tab.is_visible("Pick the next region")
  tab.click("Close")
  expect not tab.is_visible("Pick the next region")
}
