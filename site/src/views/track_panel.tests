import test_tabs { css, open_tab, role }
import ../rules/examples { Example }
import ../steps {
  column_labels, enter, first_picture, open_design, pick_layout, picture, row_labels,
}

with test_tabs

test "a track can be fixed, or share the leftover space" {
  tab = open_tab("/")
  tab.click("Column 1: 220px")
  tab.click("Fixed size")
  expect tab.value("Size") == "220"
  tab.click("Share the leftover")
  enter(tab, "Shares", "3")
  tab.press("escape")
  tab.click("Row 2: 1fr")
  tab.click("Fixed size")
  enter(tab, "Size", "150")
  expect column_labels(tab) == ["3fr", "1fr", "1fr", "280px"]
  expect row_labels(tab) == ["fit ≥96", "150px", "1fr", "fit ≥88"]

  tab.click("Undo")
  expect column_labels(tab) == ["3fr", "1fr", "1fr", "280px"]
  expect row_labels(tab) == ["fit ≥96", "1fr", "1fr", "fit ≥88"]
}

test "a size is kept if its panel is closed by a click elsewhere" {
  tab = open_tab("/")
  tab.click("Column 1: 220px")
  tab.type("Size", "300")
  tab.click(css("h1"))
  expect column_labels(tab)[0] == "300px"

  tab.tap("Column 1: 300px")
  tab.type("Size", "150")
  tab.tap(css("h1"))
  expect column_labels(tab)[0] == "150px"
}

test "a size that's refused leaves the track as it was" {
  tab = open_tab("/")
  tab.click("Column 1: 220px")
  enter(tab, "Size", "5000")
  expect tab.is_visible("“Size” takes a whole number from 1 to 4000.")
  expect column_labels(tab)[0] == "220px"
}

test "the chosen row is duplicated, and only in the layout in view" {
  tab = open_tab("/")
  pick_layout(tab, "Tablet")
  tab.click("Row 3: 1fr")
  tab.click("Duplicate")
  expect picture(tab) == "hhh/mmm/aas/aas/fff"
  pick_layout(tab, "Desktop")
  expect picture(tab) == first_picture
}

test "a row that's made to fit starts at its fixed size, or at 0, and its label says so" {
  tab = open_design(Example.dashboard.design())
  for row in ["Row 1: 72px", "Row 3: 3fr"] {
    tab.click(row)
    tab.click("Fit the content")
    tab.press("escape")
  }

  expect row_labels(tab) == ["fit ≥72", "140px", "fit", "2fr"]
  expect tab.is_visible("Row 1: fit the content, at least 72px")
  tab.click("Row 3: fit the content")
  expect tab.value("At least") == "0"
  enter(tab, "At least", "4000")
  tab.click("Fit the content")
  enter(tab, "At least", "4001")
  expect tab.is_visible("“At least” takes a whole number from 0 to 4000.")
  expect row_labels(tab)[2] == "fit ≥4000"
}

test "a fitting row that's made fixed takes its least height, if it has one" {
  (least, choice, label) = each(
    ("150", "Fixed size", "150px"),
    ("0", "Fixed size", "80px"),
    ("150", "Share the leftover", "1fr"),
  )
  tab = open_design(Example.dashboard.design())
  tab.click("Row 1: 72px")
  tab.click("Fit the content")
  enter(tab, "At least", least)
  tab.click(choice)
  expect row_labels(tab)[0] == label
}

test "only a row can fit its content" {
  (track, can_fit) =
    each(("Row 2: 1fr", true), ("Column 2: 1fr", false), ("Column 1: 220px", false))
  tab = open_tab("/")
  tab.click(track)
  expect tab.is_visible("Fit the content") == can_fit
}

test "a row's panel has room for its three choices on a phone" {
  tab = open_tab("/")
  tab.resize(360, 740)
  tab.tap("Row 2: 1fr")
  expect not tab.overflows_horizontally(role(:dialog))
}

test "a column's least width outlasts a change of shares, but not being fixed" {
  tab = open_tab("/")
  tab.click("Column 2: 1fr")
  expect tab.value("At least") == "0"
  for key in ["ctrl+a", "2", "0", "0"] { tab.press_in("At least", key) }
  enter(tab, "Shares", "3")
  tab.click("Share the leftover")
  expect column_labels(tab)[1] == "3fr ≥200"
  expect tab.is_visible("Column 2: 3fr, at least 200px")
  tab.click("Fixed size")
  expect not tab.is_visible("At least")
  tab.click("Share the leftover")
  expect tab.value("At least") == "0" and tab.is_visible("Column 2: 1fr")
}

test "a sharing row has no least size" {
  tab = open_tab("/")
  tab.click("Row 2: 1fr")
  expect tab.is_visible("Shares") and not tab.is_visible("At least")
}
