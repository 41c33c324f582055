// Moving a row or a column from its panel.
import test_tabs { BrowserTab, css, open_blank_tab, open_tab, role, wait }
import ../steps {
  cell, choose_example, column_labels, downloaded, enter, first_picture, kept_text, open_example,
  open_with_steps_both_ways, pick_layout, picture, resize_track, row_labels,
}

with test_tabs

const phone_picture = "hh/aa/mm/ff"
const menu_row = "Row 3: fit the content, at least 64px"

fn open_panel(tab: BrowserTab) -> Text { tab.name_of(role(:dialog)) }
fn announcements(tab: BrowserTab) -> Text { tab.texts(css(".board [role=status]")).join("") }

fn findings(tab: BrowserTab, place: Str) -> List<Text> {
  tab.texts(css(".finding", showing: place))
}

fn open_phone() -> BrowserTab {
  tab = open_tab("/")
  pick_layout(tab, "Phone")
  tab
}

test "the menu's row moves above the article in one step, and is kept there" {
  warning = "article is seen before menu, but read after it."
  tab = open_phone()
  before = downloaded(tab)
  tab.click(menu_row)
  tab.click("Move up")
  expect picture(tab) == "hh/mm/aa/ff"
    and row_labels(tab) == ["fit ≥72", "fit ≥64", "1fr", "fit ≥72"]
  expect open_panel(tab) == "Row 2" and tab.is_focused("Move up")
  expect not tab.is_visible(warning)

  after = downloaded(tab)
  expect after != before
  expect after.cut_text("/* Tablet */").1 is some(rest) and before.ends_with(rest)

  tab.click("Undo")
  expect picture(tab) == phone_picture
    and row_labels(tab) == ["fit ≥72", "1fr", "fit ≥64", "fit ≥72"]
  expect tab.is_visible(warning) and tab.is_disabled("Undo")
  tab.click("Redo")
  tab.reload()
  pick_layout(tab, "Phone")
  expect picture(tab) == "hh/mm/aa/ff"
}

test "the checks, the preview and the CSS follow a column there and back" {
  warning =
    "activity is seen before chart, but read after it. Tab and screen readers will jump back."
  tab = open_example("Dashboard")
  before = downloaded(tab)
  enter(tab, "Screen width", "800")
  expect not tab.is_visible(warning)
  tab.click("Column 2: 220px")
  tab.click("Move left")
  expect column_labels(tab) == ["220px", "1fr"] and picture(tab) == "mm/tt/tt/ac/ao"
  expect tab.texts(css(".page-activity .caption")) == ["activity 220 px"]
  expect tab.texts(css(".page-chart .caption")) == ["chart 532 px"]
  expect tab.is_visible(warning)
  tab.press_in("Move right", "enter")
  expect downloaded(tab) == before
}

test "Enter moves a row again and again, and does nothing once it's last" {
  tab = open_phone()
  tab.click("Row 1: fit the content, at least 72px")
  expect tab.is_disabled("Move up")
  tab.focus("Move down")
  for place in 2..=4 {
    tab.press("enter")
    expect open_panel(tab) == "Row {place}" and announcements(tab) == "Moved to row {place} of 4."
  }

  expect picture(tab) == "aa/mm/ff/hh"
  expect tab.is_disabled("Move down") and tab.is_focused(css(".track-editor b"))
  tab.press("enter")
  expect picture(tab) == "aa/mm/ff/hh" and open_panel(tab) == "Row 4"

  for earlier in ["aa/mm/hh/ff", "aa/hh/mm/ff", phone_picture] {
    tab.click("Undo")
    expect picture(tab) == earlier
  }

  expect tab.is_disabled("Undo")
}

test "a size that's being typed is a step of its own, and goes with its track" {
  set_time_limit(2m)
  tab = open_phone()
  tab.click(menu_row)
  tab.type("At least", "100")
  if each(true, false) { tab.click("Move up") } else { tab.tap("Move up") }
  expect picture(tab) == "hh/mm/aa/ff"
    and row_labels(tab) == ["fit ≥72", "fit ≥100", "1fr", "fit ≥72"]
  expect tab.value("At least") == "100"
  for least in [100, 64] {
    tab.click("Undo")
    expect picture(tab) == phone_picture and row_labels(tab)[1..3] == ["1fr", "fit ≥{least}"]
  }

  expect tab.is_disabled("Undo")
}

test "a size that's refused goes to neither track" {
  tab = open_phone()
  tab.click(menu_row)
  tab.type("At least", "5000")
  tab.click("Move down")
  expect picture(tab) == "hh/aa/ff/mm"
    and row_labels(tab) == ["fit ≥72", "1fr", "fit ≥72", "fit ≥64"]
  tab.click("Undo")
  expect picture(tab) == phone_picture and tab.is_disabled("Undo")
}

test "tracks that are just alike swap without a step, but a least width tells them apart" {
  tab = open_tab("/")
  before = kept_text(tab)
  tab.click("Row 2: 1fr")
  tab.click("Move down")
  expect open_panel(tab) == "Row 3" and announcements(tab) == "Moved to row 3 of 4."
  expect kept_text(tab) == before and tab.is_disabled("Undo")

  tab.click("Column 2: 1fr")
  enter(tab, "At least", "300")
  tab.click("Move right")
  expect column_labels(tab) == ["220px", "1fr", "1fr ≥300", "280px"]
    and picture(tab) == first_picture
}

test "swapping tracks that are just alike leaves Redo" {
  tab = open_with_steps_both_ways()
  tab.click("Column 2: 1fr")
  tab.click("Move right")
  expect open_panel(tab) == "Column 3" and tab.is_enabled("Redo")
}

test "a move can mend a misshapen region" {
  (error, warning) = ("footer isn’t one solid rectangle.", "sidebar is seen before article")
  tab = open_example("A tangle to mend")
  pick_layout(tab, "Tablet")
  expect findings(tab, "Tablet").any(it => it.contains(error))
  expect not findings(tab, "Tablet").any(it => it.contains(warning))
  tab.click("Column 2: 2fr")
  tab.click("Move right")
  expect column_labels(tab) == ["1fr", "1fr", "2fr"] and picture(tab) == "hhh/msa/ff."
  expect not findings(tab, "Tablet").any(it => it.contains(error))
  expect findings(tab, "Tablet").any(it => it.contains(warning))
}

test "a move that would bend a solid region is disabled, and the panel says why" {
  tab = open_tab("/")
  tab.click("Column 4: 280px")
  expect tab.is_disabled("Move left") and tab.is_disabled("Move right")
  expect tab.texts(css(".track-editor .hint")) == ["Moving it left would break up article."]

  tab.click("Row 2: 1fr")
  expect tab.is_disabled("Move up")
  expect tab.texts(css(".track-editor .hint"))
    == ["Moving it up would break up menu, article and sidebar."]
  tab.press_in("Move down", "enter")
  expect tab.is_disabled("Move down") and tab.is_focused(css(".track-editor b"))
  expect tab.texts(css(".track-editor .hint"))
    == ["Moving it down would break up article and sidebar."]
}

test "an only column can't move, and each panel's buttons are in reach on a phone" {
  set_time_limit(2m)
  tab = open_blank_tab()
  if each(true, false) { tab.add_touch_screen() }
  tab.visit("/")
  tab.resize(390, 700)
  choose_example(tab, "Dashboard")
  pick_layout(tab, "Phone")
  for (track, count) in [("Column 1: 1fr", 6), ("Row 1: 56px", 7), ("Row 4: 1fr", 7)] {
    tab.tap(track)
    if track.starts_with("Column") {
      expect tab.is_disabled("Move left") and tab.is_disabled("Move right")
    }

    boxes = tab.bounding_boxes(css(".track-editor button"))
    expect boxes.size == count and not tab.overflows_horizontally(role(:dialog))
    panel = tab.bounding_box(role(:dialog))
    for box in boxes {
      expect box.x >= 0.0 and box.x + box.width <= 390.0
      expect box.y >= 0.0 and box.y + box.height <= 700.0
      expect box.y >= panel.y and box.y + box.height <= panel.y + panel.height
    }

    tab.press("escape")
  }

  tab.tap("Row 4: 1fr")
  tab.tap("Move down")
  expect picture(tab) == "m/t/t/o/c"
  wait(1s)
  tab.tap("Move up")
  expect picture(tab) == "m/t/t/c/o"
}

test "on a phone, a column that's moved along a wide grid stays in sight" {
  set_time_limit(2m)
  tab = open_example("Blank grids")
  for _ in 6..12 { tab.press_in(role(:button, "Add a column"), "enter") }
  tab.resize(390, 800)
  resize_track(tab, "Column 1: 1fr", "Shares", "2")
  tab.click("Column 1: 2fr")
  tab.focus("Move right")
  for place in 2..=12 {
    tab.press("enter")
    (board, label) = (tab.bounding_box(css(".board")), tab.bounding_box("Column {place}: 2fr"))
    expect open_panel(tab) == "Column {place}" and label.overlaps(board)
  }
}

test "Undo's keys work from the panel, which stays where it is" {
  tab = open_phone()
  tab.click(menu_row)
  tab.click("Move up")
  tab.press("ctrl+z")
  expect picture(tab) == phone_picture and open_panel(tab) == "Row 2"
}

test "a panel that's opened by hand after a move starts in its size, with nothing announced" {
  tab = open_phone()
  tab.click(menu_row)
  tab.click("Move up")
  tab.press("escape")
  expect tab.is_focused("Row 2: fit the content, at least 64px")
  tab.press("enter")
  expect tab.is_focused(role(:field, "At least")) and announcements(tab) == ""
}

test "a move doesn't undo what another tab has saved" {
  (first, second) = (open_phone(), open_phone())
  first.click(menu_row)
  second.click("Row 1: fit the content, at least 72px")
  second.click("Move down")
  first.click("Move down")
  expect picture(first) == "aa/hh/ff/mm" and picture(second) == picture(first)
}

test "a double click on a move paints nothing" {
  set_time_limit(2m)
  (track, button, moved) = each(
    ("Row 3: fit the content, at least 64px", "Move up", "hh/mm/aa/ff"),
    ("Row 2: 1fr", "Move down", "hh/mm/aa/ff"),
    ("Column 1: 1fr", "Move right", phone_picture),
  )
  tab = open_phone()
  tab.click(track)
  tab.double_click(button)
  expect picture(tab) == moved
}

test "after a move, the canvas can be painted at once elsewhere, and soon in the same place" {
  tab = open_phone()
  tab.click("Column 1: 1fr")
  tab.click("Move right")
  tab.click(cell(4, 1))
  expect picture(tab) == "hh/aa/mm/hf"

  tab.click("Column 1: 1fr")
  tab.click("Move right")
  expect picture(tab) == "hh/aa/mm/fh"
  wait(1s)
  tab.pointer_down()
  tab.pointer_up()
  expect picture(tab) == "hh/aa/hm/fh"
}
