// Keeping the design in the browser, for every tab, and taking over what an earlier version kept.
import json
import test_tabs { BrowserTab, open_tab }
import ../rules/examples { Example }
import ../steps {
  begin_stroke, cell, choose_example, column_and_gap, drag_with, earlier_text, enter, first_picture,
  keep_text, kept_text, open_with_earlier, open_with_steps_both_ways, picture, unread_text,
}

with test_tabs

const dashboard_picture = "mttt/mttt/mcca/mooa"
const unreadable = "The design that this browser kept couldn’t be read, so here’s an example."

test "a damaged design is reported" {
  tab = open_tab("/")
  keep_text(tab, "[]")
  tab.reload()
  expect tab.is_visible(unreadable)
  tab.click(cell(2, 1))
  expect picture(tab) == "hhhh/haas/maas/mfff" and unread_text(tab) == "[]"
}

test "two tabs share a design, and neither erases the other's work" {
  (first, second) = (open_tab("/"), open_tab("/"))
  first.click(cell(2, 1))
  begin_stroke(first, cell(3, 1), cell(3, 2))
  second.press_in(cell(4, 4), "enter")
  first.pointer_up()
  expect picture(first) == "hhhh/haas/maas/mffh" and picture(second) == picture(first)
  expect first.is_disabled("Undo")
}

test "a tab that slept through another's work doesn't erase it" {
  tab = open_tab("/")
  newer = json.encode(Example.dashboard.design())
  tab.hide()
  keep_text(tab, newer, is_heard: false)
  tab.show()
  tab.click(cell(2, 2))
  expect kept_text(tab) == newer
}

test "Undo forgets a size that's being typed once another tab changes the design" {
  (first, second) = (open_tab("/"), open_tab("/"))
  first.click("Column 1: 220px")
  first.type("Size", "300")
  enter(second, "Gap", "40")
  expect column_and_gap(first) == ("300px", "40") and first.is_disabled("Undo")
}

test "a refused size doesn't bring back one that another tab has replaced" {
  tab = open_tab("/")
  newer = json.encode(Example.dashboard.design())
  keep_text(tab, newer, is_heard: false)
  tab.click("Column 1: 220px")
  enter(tab, "Size", "5000")
  expect column_and_gap(tab) == ("200px", "16") and tab.is_disabled("Undo")
}

// Each of the ways in which the editor comes to save.
type Edit = change | adjust | drag | undo | redo

fn make_edit(tab: BrowserTab, kind: Edit) {
  match kind {
    :change => enter(tab, "Gap", "40")
    :adjust => {
      tab.click("Column 1: 220px")
      tab.click("Share the leftover")
    }
    :drag => drag_with(tab, :mouse, :canvas)
    :undo => tab.click("Undo")
    :redo => tab.click("Redo")
  }
}

test "no edit is saved over a design that this tab hasn't seen, and the tab then shows that one" {
  set_time_limit(2m)
  kind = each(Edit.all)
  tab = open_with_steps_both_ways()
  newer = json.encode(Example.dashboard.design())
  keep_text(tab, newer, is_heard: false)
  make_edit(tab, kind)
  expect kept_text(tab) == newer
  expect picture(tab) == dashboard_picture
  expect tab.is_disabled("Undo") and tab.is_disabled("Redo")
  expect tab.is_visible("Another tab has changed this design, so your last change wasn’t made.")
}

test "every edit is still made while the browser can't save it" {
  set_time_limit(2m)
  kind = each(Edit.all)
  var files = List<Text>()
  for is_full in [false, true] {
    tab = open_with_steps_both_ways()
    tab.set_storage_full(is_full)
    for key in ["ctrl+shift+z", "up", "up", "enter", "ctrl+z"] { tab.press(key) }
    make_edit(tab, kind)
    tab.click("Save")
    files.push(tab.downloads()[0].text())
    keep_text(tab, none)
    tab.close()
  }

  expect files[1] == files[0]
}

test "a design that an earlier version kept opens in every tab, and they share its edits" {
  first = open_with_earlier(json.encode(Example.dashboard.design()))
  second = open_tab("/")
  expect picture(first) == dashboard_picture and picture(second) == dashboard_picture
  enter(first, "Gap", "40")
  enter(second, "Margin", "50")
  first.reload()
  for tab in [first, second] {
    expect (picture(tab), tab.value("Gap"), tab.value("Margin")) == (dashboard_picture, "40", "50")
  }
}

test "an earlier version's design doesn't come back once it has been replaced" {
  tab = open_with_earlier(json.encode(Example.dashboard.design()))
  choose_example(tab, "Magazine article")
  tab.reload()
  expect picture(tab) == first_picture
}

test "an earlier version's design doesn't pass for one that can't be read, but can be opened" {
  tab = open_with_earlier(json.encode(Example.dashboard.design()))
  keep_text(tab, "[]")
  tab.reload()
  expect picture(tab) == first_picture and tab.is_visible(unreadable)
  choose_example(tab, "Dashboard")
  tab.reload()
  expect picture(tab) == dashboard_picture and not tab.is_visible(unreadable)
}

test "an earlier version's design that can't be read is reported until the first edit, and is kept" {
  tab = open_with_earlier("[]")
  expect picture(tab) == first_picture and tab.is_visible(unreadable)
  enter(tab, "Gap", "40")
  expect not tab.is_visible(unreadable) and earlier_text(tab) == "[]"
}
