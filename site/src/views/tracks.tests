import test_tabs { open_tab }
import ../steps { picture }

with test_tabs

test "regions stretch over a new track, and shrink with a removed one" {
  tab = open_tab("/")
  tab.click("Add a row")
  tab.click("Column 1: 220px")
  tab.click("Duplicate")
  tab.click("Column 5: 280px")
  tab.click("Remove")
  expect picture(tab) == "hhhh/mmaa/mmaa/mmff/mmff"
}

test "a grid has from one to twelve tracks each way" {
  tab = open_tab("/")
  for _ in 4..12 { tab.click("Add a column") }
  expect tab.is_disabled("Add a column")
  for size in ["fit the content, at least 96px", "1fr", "1fr"] {
    tab.click("Row 1: {size}")
    tab.click("Remove")
  }

  tab.click("Row 1: fit the content, at least 88px")
  expect tab.is_disabled("Remove")
}
