import json
import test_tabs { BrowserTab, css, open_tab }
import ../rules/examples { Example }
import ../steps { cell, enter, first_picture, picture, resize_track }

with test_tabs

fn open_file(tab: BrowserTab, contents: [u8]) {
  tab.add_file("mine.json", "application/json", contents)
  tab.type(css("input[type=file]"), "mine.json")
}

test "an example replaces the design, and Undo brings that back" {
  tab = open_tab("/")
  tab.click(cell(2, 1))
  tab.click("Examples")
  tab.click("Blank grids")
  tab.click("Replace it")
  expect picture(tab) == "....../....../....../....../......"
  expect tab.count(css(".finding.is-note")) == 15
  tab.click("Undo")
  expect picture(tab) == "hhhh/haas/maas/mfff"
}

test "a look at an example in a second tab doesn't destroy the design" {
  (first, second) = (open_tab("/"), open_tab("/"))
  first.click(cell(2, 1))
  second.click("Examples")
  second.click("Dashboard")
  second.close()
  expect picture(first) == "hhhh/haas/maas/mfff"
}

test "someone's own work is replaced only once they agree, by an example or by a file" {
  set_time_limit(2m)
  (example, is_from_file) = (each(Example.all), each(false, true))
  tab = open_tab("/")
  enter(tab, "Gap", "40")
  mine = tab.stored(:unsent, "design")
  offered = json.encode(example.design())
  for (answer, kept) in [("Cancel", copy mine), ("Replace it", some(copy offered))] {
    if is_from_file {
      open_file(tab, offered)
    } else {
      tab.click("Examples")
      tab.click(example.title)
    }

    expect tab.stored(:unsent, "design") == mine
    tab.press_in(answer, "enter")
    expect tab.stored(:unsent, "design") == kept
  }
}

test "the tangle is mended by its three repairs" {
  tab = open_tab("/")
  tab.click("Examples")
  tab.click("A tangle to mend")
  for name in ["footer", "menu", "article"] {
    expect tab.is_disabled("Download")
    tab.press_in("Repair {name}", "enter")
  }

  expect picture(tab) == "hhhhh/maaas/maaas/maaa./ffff." and tab.is_enabled("Download")
}

test "a saved file opens again, more than once" {
  tab = open_tab("/")
  tab.click("Save")
  for _ in 0..2 {
    tab.click(cell(2, 1))
    open_file(tab, tab.downloads()[0].body)
    tab.click("Replace it")
    expect picture(tab) == first_picture
  }
}

test "a saved file has the whole design, with its narrowest screen" {
  tab = open_tab("/")
  tab.click(cell(2, 1))
  enter(tab, "Narrowest screen", "280")
  tab.click("Save")
  other = open_tab("/", browser: "other")
  open_file(other, tab.downloads()[0].body)
  expect other.value("Narrowest screen") == "280"
  expect other.stored(:unsent, "design") == tab.stored(:unsent, "design")
}

test "a file that isn't a design changes nothing" {
  tab = open_tab("/")
  open_file(tab, "[1, 2]")
  expect tab.is_visible("“mine.json” isn’t a design that this page can read.")
  expect tab.is_disabled("Undo")
}

// What the page wrote before there were fitting rows, least widths or maximums.
const earlier_file: Str = embed "../../test/earlier/magazine.json"
const earlier_css: Str = embed "../../test/earlier/magazine.css"

test "a magazine that was saved or kept earlier has the rows, checks and CSS that it had" {
  tab = open_tab("/")
  if each("saved", "kept") == "saved" {
    open_file(tab, earlier_file)
  } else {
    tab.store(:local, "design", earlier_file)
    tab.reload()
  }

  expect tab.texts(css(".along-row .track")) == ["96px", "1fr", "1fr", "88px"]
  expect tab.texts(css(".finding p")) == [
    "article is seen before menu, but read after it. Tab and screen readers will jump back.",
    "sidebar is too narrow at 600–723 px. It needs 220 px, and gets as little as 178 px.",
    "sidebar is left out of Phone. The CSS hides it there.",
  ]
  tab.click("Download")
  tab.click("Save")
  expect tab.downloads().map(file => file.text()) == [earlier_css, earlier_file]
}

// The maximum and the tracks' labels, in Desktop and in the layout from 1600 px.
fn sizes_in_both(tab: BrowserTab) -> List<Text> {
  var sizes = List<Text>()
  for screen in ["1599", "1600"] {
    enter(tab, "Screen width", screen)
    sizes.push(
      "{tab.value("Layout name")} {tab.value("Max. page width")}: {tab.texts(css(".track")).join(", ")}"
    )
  }

  sizes
}

test "least sizes and a maximum are copied, kept in the browser, and saved to a file" {
  set_time_limit(2m)
  tab = open_tab("/")
  enter(tab, "Max. page width", "1200")
  resize_track(tab, "Column 2: 1fr", "At least", "200")
  for track in ["Column 2: 1fr, at least 200px", "Row 1: fit the content, at least 96px"] {
    tab.click(track)
    tab.click("Duplicate")
  }

  tab.click("Add a row")
  enter(tab, "Screen width", "1600")
  tab.click("New layout from here")
  columns = "220px, 1fr ≥200, 1fr ≥200, 1fr, 280px"
  rows = "fit ≥96, fit ≥96, 1fr, 1fr, fit ≥88, fit ≥88"
  wanted = ["Desktop", "Layout 4"].map(name => "{name} 1200: {columns}, {rows}")
  expect sizes_in_both(tab) == wanted
  tab.reload()
  expect sizes_in_both(tab) == wanted

  tab.click("Save")
  other = open_tab("/", browser: "other")
  open_file(other, tab.downloads()[0].body)
  expect sizes_in_both(other) == wanted
}
