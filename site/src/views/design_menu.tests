import json
import test_tabs { BrowserTab, css, open_tab }
import ../rules/examples { Example }
import ../steps {
  cell, checks, choose_example, column_labels, enter, first_picture, kept_text, open_example,
  open_with_earlier, picture, resize_track, row_labels,
}

with test_tabs

fn open_file(tab: BrowserTab, contents: [u8]) {
  tab.add_file("mine.json", "application/json", contents)
  tab.type(css("input[type=file]"), "mine.json")
}

test "an example replaces the design, and Undo brings that back" {
  tab = open_tab("/")
  tab.click(cell(2, 1))
  choose_example(tab, "Blank grids")
  tab.click("Replace it")
  expect picture(tab) == "....../....../....../....../......"
  expect tab.count(css(".finding.is-note")) == 15
  tab.click("Undo")
  expect picture(tab) == "hhhh/haas/maas/mfff"
}

test "an example that's open is left alone, and another replaces it without asking" {
  tab = open_example("Magazine article")
  expect tab.is_visible("“Magazine article” is already open.") and tab.is_disabled("Undo")
  choose_example(tab, "Dashboard")
  expect not tab.is_visible("Replace it") and tab.is_enabled("Undo")
  expect tab.is_visible("Opened “Dashboard”. Undo brings back what you had.")
}

test "a look at an example in a second tab doesn't destroy the design" {
  (first, second) = (open_tab("/"), open_tab("/"))
  first.click(cell(2, 1))
  choose_example(second, "Dashboard")
  second.close()
  expect picture(first) == "hhhh/haas/maas/mfff"
}

test "someone's own work is replaced only once they agree, by an example or by a file" {
  set_time_limit(2m)
  (example, is_from_file) = (each(Example.all), each(false, true))
  tab = open_tab("/")
  enter(tab, "Gap", "40")
  mine = kept_text(tab)
  offered = json.encode(example.design())
  for (answer, kept) in [("Cancel", copy mine), ("Replace it", some(copy offered))] {
    if is_from_file { open_file(tab, offered) } else { choose_example(tab, example.title) }

    expect kept_text(tab) == mine
    tab.press_in(answer, "enter")
    expect kept_text(tab) == kept
  }
}

test "the tangle is mended by its three repairs" {
  tab = open_example("A tangle to mend")
  for name in ["footer", "menu", "article"] {
    expect tab.is_disabled("Download")
    tab.press_in("Repair {name}", "enter")
  }

  expect picture(tab) == "hhhhh/maaas/maaas/maaa./ffff." and tab.is_enabled("Download")
}

test "a saved file opens again, more than once" {
  tab = open_tab("/")
  tab.click("Save")
  for _ in 0..2 {
    tab.click(cell(2, 1))
    open_file(tab, tab.downloads()[0].body)
    tab.click("Replace it")
    expect picture(tab) == first_picture
  }
}

test "a saved file has the whole design, with its narrowest screen" {
  tab = open_tab("/")
  tab.click(cell(2, 1))
  enter(tab, "Narrowest screen", "280")
  tab.click("Save")
  other = open_tab("/", browser: "other")
  open_file(other, tab.downloads()[0].body)
  expect other.value("Narrowest screen") == "280"
  expect kept_text(other) == kept_text(tab)
}

test "a file that isn't a design changes nothing" {
  tab = open_tab("/")
  open_file(tab, "[1, 2]")
  expect tab.is_visible("“mine.json” isn’t a design that this page can read.")
  expect tab.is_disabled("Undo")
}

// What the page wrote before there were fitting rows, least widths or maximums.
const earlier_file: Str = embed "../../test/earlier/magazine.json"
const earlier_css: Str = embed "../../test/earlier/magazine.css"

test "a magazine that was saved or kept earlier has the rows, checks and CSS that it had" {
  was_kept = each(false, true)
  tab = if was_kept { open_with_earlier(earlier_file) } else { open_tab("/") }
  if not was_kept { open_file(tab, earlier_file) }
  expect row_labels(tab) == ["96px", "1fr", "1fr", "88px"]
  expect checks(tab) == [
    "article is seen before menu, but read after it. Tab and screen readers will jump back.",
    "sidebar is too narrow at 600–723 px. It needs 220 px, and gets as little as 178 px.",
    "sidebar is left out of Phone. The CSS hides it there.",
  ]
  tab.click("Download")
  tab.click("Save")
  expect tab.downloads().map(file => file.text()) == [earlier_css, earlier_file]
}

// The maximum and the tracks' labels, in Desktop and in the layout from 1600 px.
fn sizes_in_both(tab: BrowserTab) -> List<Text> {
  var sizes = List<Text>()
  for screen in ["1599", "1600"] {
    enter(tab, "Screen width", screen)
    labels = column_labels(tab) + row_labels(tab)
    sizes.push("{tab.value("Layout name")} {tab.value("Max. page width")}: {labels.join(", ")}")
  }

  sizes
}

test "least sizes and a maximum are copied, kept in the browser, and saved to a file" {
  set_time_limit(2m)
  tab = open_tab("/")
  enter(tab, "Max. page width", "1200")
  resize_track(tab, "Column 2: 1fr", "At least", "200")
  for track in ["Column 2: 1fr, at least 200px", "Row 1: fit the content, at least 96px"] {
    tab.click(track)
    tab.click("Duplicate")
  }

  tab.click("Add a row")
  enter(tab, "Screen width", "1600")
  tab.click("New layout from here")
  columns = "220px, 1fr ≥200, 1fr ≥200, 1fr, 280px"
  rows = "fit ≥96, fit ≥96, 1fr, 1fr, fit ≥88, fit ≥88"
  wanted = ["Desktop", "Layout 4"].map(name => "{name} 1200: {columns}, {rows}")
  expect sizes_in_both(tab) == wanted
  tab.reload()
  expect sizes_in_both(tab) == wanted

  tab.click("Save")
  other = open_tab("/", browser: "other")
  open_file(other, tab.downloads()[0].body)
  expect sizes_in_both(other) == wanted
}
