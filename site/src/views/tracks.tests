import json
import test_tabs { BrowserTab, css, open_tab, role }
import ../rules/examples { Example }
import ../steps {
  column_labels, enter, first_picture, keep_text, open_design, open_with_steps_both_ways,
  pick_layout, picture, row_labels,
}

with test_tabs

test "a track can be fixed, or share the leftover space" {
  tab = open_tab("/")
  tab.click("Column 1: 220px")
  tab.click("Fixed size")
  expect tab.value("Size") == "220"
  tab.click("Share the leftover")
  enter(tab, "Shares", "3")
  tab.press("escape")
  tab.click("Row 2: 1fr")
  tab.click("Fixed size")
  enter(tab, "Size", "150")
  expect column_labels(tab) == ["3fr", "1fr", "1fr", "280px"]
  expect row_labels(tab) == ["fit ≥96", "150px", "1fr", "fit ≥88"]

  tab.click("Undo")
  expect column_labels(tab) == ["3fr", "1fr", "1fr", "280px"]
  expect row_labels(tab) == ["fit ≥96", "1fr", "1fr", "fit ≥88"]
}

test "a size is kept if its panel is closed by a click elsewhere" {
  tab = open_tab("/")
  tab.click("Column 1: 220px")
  tab.type("Size", "300")
  tab.click(css("h1"))
  expect column_labels(tab)[0] == "300px"

  tab.tap("Column 1: 300px")
  tab.type("Size", "150")
  tab.tap(css("h1"))
  expect column_labels(tab)[0] == "150px"
}

test "a size that's refused leaves the track as it was" {
  tab = open_tab("/")
  tab.click("Column 1: 220px")
  enter(tab, "Size", "5000")
  expect tab.is_visible("“Size” takes a whole number from 1 to 4000.")
  expect column_labels(tab)[0] == "220px"
}

fn column_and_gap(tab: BrowserTab) -> (Text, Text) { (column_labels(tab)[0], tab.value("Gap")) }

test "a size that's refused, or is the old one, leaves Redo and adds no step" {
  tab = open_tab("/")
  enter(tab, "Gap", "40")
  tab.click("Undo")
  tab.click("Column 1: 220px")
  enter(tab, "Size", each("5000", "220"))
  tab.click(css("h1"))
  expect column_and_gap(tab) == ("220px", "24")
  expect tab.is_enabled("Redo") and tab.is_disabled("Undo")
  tab.click("Redo")
  expect column_and_gap(tab) == ("220px", "40")
}

test "Undo passes over a size that was refused" {
  tab = open_tab("/")
  enter(tab, "Gap", "40")
  tab.click("Column 1: 220px")
  tab.type("Size", "5000")
  tab.click(css("h1"))
  tab.click("Undo")
  expect column_and_gap(tab) == ("220px", "24")
}

test "a valid size shows as it's typed, and is one step for Undo" {
  tab = open_tab("/")
  enter(tab, "Gap", "40")
  tab.click("Column 1: 220px")
  tab.type("Size", "300")
  expect column_and_gap(tab) == ("300px", "40")
  tab.click(css("h1"))
  expect column_and_gap(tab) == ("300px", "40")
  tab.click("Undo")
  expect column_and_gap(tab) == ("220px", "40")
  tab.click("Undo")
  expect column_and_gap(tab) == ("220px", "24")
}

test "a refused size neither joins two steps nor splits one" {
  tab = open_tab("/")
  tab.click("Column 1: 220px")
  tab.type("Size", "300")
  tab.click(css("h1"))
  tab.click("Column 2: 1fr")
  tab.click("Fixed size")
  for typed in ["5000", "150"] { enter(tab, "Size", typed) }
  tab.click("Undo")
  expect column_labels(tab) == ["300px", "1fr", "1fr", "280px"]
}

test "the arrows in a size make one step, or none if they end where they began" {
  tab = open_tab("/")
  tab.click("Column 1: 220px")
  for key in ["up", "down"] { tab.press_in("Size", key) }
  expect tab.is_disabled("Undo")
  for key in ["up", "up"] { tab.press(key) }
  expect tab.value("Size") == "222"
  tab.click("Undo")
  expect tab.is_visible("Column 1: 220px") and tab.is_disabled("Undo")
}

test "a valid size does away with Redo, as any change does" {
  tab = open_with_steps_both_ways()
  tab.click("Column 1: 220px")
  tab.type("Size", "300")
  tab.click(css("h1"))
  expect tab.is_disabled("Redo")
  tab.press("ctrl+shift+z")
  expect tab.is_visible("Column 1: 300px") and picture(tab) == "hhhh/maas/haas/mfff"
}

test "after a refused size, Undo still goes to the layout that it changes" {
  tab = open_tab("/")
  enter(tab, "Gap", "40")
  pick_layout(tab, "Phone")
  tab.click("Row 1: fit the content, at least 72px")
  enter(tab, "At least", "5000")
  tab.click("Undo")
  expect (tab.value("Layout name"), tab.value("Gap")) == ("Desktop", "24")
}

test "Undo forgets a size that's being typed once another tab changes the design" {
  (first, second) = (open_tab("/"), open_tab("/"))
  first.click("Column 1: 220px")
  first.type("Size", "300")
  enter(second, "Gap", "40")
  expect column_and_gap(first) == ("300px", "40") and first.is_disabled("Undo")
}

test "a refused size doesn't bring back one that another tab has replaced" {
  tab = open_tab("/")
  newer = json.encode(Example.dashboard.design())
  keep_text(tab, newer, is_heard: false)
  tab.click("Column 1: 220px")
  enter(tab, "Size", "5000")
  expect column_and_gap(tab) == ("200px", "16") and tab.is_disabled("Undo")
}

test "regions stretch over a new track, and shrink with a removed one" {
  tab = open_tab("/")
  tab.click("Add a row")
  tab.click("Column 1: 220px")
  tab.click("Duplicate")
  tab.click("Column 5: 280px")
  tab.click("Remove")
  expect picture(tab) == "hhhh/mmaa/mmaa/mmff/mmff"
}

test "the chosen row is duplicated, and only in the layout in view" {
  tab = open_tab("/")
  pick_layout(tab, "Tablet")
  tab.click("Row 3: 1fr")
  tab.click("Duplicate")
  expect picture(tab) == "hhh/mmm/aas/aas/fff"
  pick_layout(tab, "Desktop")
  expect picture(tab) == first_picture
}

test "resizing the same column in two layouts is two steps for Undo" {
  tab = open_tab("/")
  for name in ["Phone", "Tablet"] {
    pick_layout(tab, name)
    tab.click("Column 2: 1fr")
    enter(tab, "Shares", "5")
    tab.press("escape")
  }

  expect column_labels(tab) == ["1fr", "5fr", "1fr"]
  tab.click("Undo")
  expect column_labels(tab) == ["1fr", "1fr", "1fr"]
  pick_layout(tab, "Phone")
  expect column_labels(tab) == ["1fr", "5fr"]
}

test "a grid has from one to twelve tracks each way" {
  tab = open_tab("/")
  for _ in 4..12 { tab.click("Add a column") }
  expect tab.is_disabled("Add a column")
  for size in ["fit the content, at least 96px", "1fr", "1fr"] {
    tab.click("Row 1: {size}")
    tab.click("Remove")
  }

  tab.click("Row 1: fit the content, at least 88px")
  expect tab.is_disabled("Remove")
}

test "a row that's made to fit starts at its fixed size, or at 0, and its label says so" {
  tab = open_design(Example.dashboard.design())
  for row in ["Row 1: 72px", "Row 3: 3fr"] {
    tab.click(row)
    tab.click("Fit the content")
    tab.press("escape")
  }

  expect row_labels(tab) == ["fit ≥72", "140px", "fit", "2fr"]
  expect tab.is_visible("Row 1: fit the content, at least 72px")
  tab.click("Row 3: fit the content")
  expect tab.value("At least") == "0"
  enter(tab, "At least", "4000")
  tab.click("Fit the content")
  enter(tab, "At least", "4001")
  expect tab.is_visible("“At least” takes a whole number from 0 to 4000.")
  expect row_labels(tab)[2] == "fit ≥4000"
}

test "a fitting row that's made fixed takes its least height, if it has one" {
  (least, choice, label) = each(
    ("150", "Fixed size", "150px"),
    ("0", "Fixed size", "80px"),
    ("150", "Share the leftover", "1fr"),
  )
  tab = open_design(Example.dashboard.design())
  tab.click("Row 1: 72px")
  tab.click("Fit the content")
  enter(tab, "At least", least)
  tab.click(choice)
  expect row_labels(tab)[0] == label
}

test "only a row can fit its content" {
  (track, can_fit) =
    each(("Row 2: 1fr", true), ("Column 2: 1fr", false), ("Column 1: 220px", false))
  tab = open_tab("/")
  tab.click(track)
  expect tab.is_visible("Fit the content") == can_fit
}

test "a row's panel has room for its three choices on a phone" {
  tab = open_tab("/")
  tab.resize(360, 740)
  tab.tap("Row 2: 1fr")
  expect not tab.overflows_horizontally(role(:dialog))
}

test "a column's least width outlasts a change of shares, but not being fixed" {
  tab = open_tab("/")
  tab.click("Column 2: 1fr")
  expect tab.value("At least") == "0"
  for key in ["ctrl+a", "2", "0", "0"] { tab.press_in("At least", key) }
  enter(tab, "Shares", "3")
  tab.click("Share the leftover")
  expect column_labels(tab)[1] == "3fr ≥200"
  expect tab.is_visible("Column 2: 3fr, at least 200px")
  tab.click("Fixed size")
  expect not tab.is_visible("At least")
  tab.click("Share the leftover")
  expect tab.value("At least") == "0" and tab.is_visible("Column 2: 1fr")
}

test "shares and a least width are a step each for Undo, and a width of 0 is none" {
  tab = open_tab("/")
  tab.click("Column 2: 1fr")
  for (field, typed) in [("At least", "200"), ("Shares", "3"), ("At least", "0")] {
    tab.type(field, typed)
  }

  for label in ["3fr", "3fr ≥200", "1fr ≥200"] {
    expect column_labels(tab)[1] == label
    tab.press_in("Undo", "enter")
  }

  expect tab.is_visible("Column 2: 1fr") and tab.is_disabled("Undo")
}

test "a sharing row has no least size" {
  tab = open_tab("/")
  tab.click("Row 2: 1fr")
  expect tab.is_visible("Shares") and not tab.is_visible("At least")
}
