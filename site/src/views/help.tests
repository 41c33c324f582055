import test_tabs { open_tab, role }

with test_tabs

test "Help says how to allow for a scrollbar" {
  tab = open_tab("/")
  tab.click("Help")
  expect tab.has_text(
    role(:dialog),
    "They don't allow for a scrollbar, so add about 15 px to a minimum width where that matters.",
  )
}

test "Help explains fitting rows, least widths and the maximum" {
  tab = open_tab("/")
  tab.click("Help")
  for words in [
    "“Fit the content” is as tall as",
    "“At least” width gets",
    "“Max. page width”, the page",
  ] {
    expect tab.has_text(role(:dialog), words)
  }
}

test "Help mentions the buttons that move a row or a column" {
  tab = open_tab("/")
  tab.click("Help")
  expect tab.has_text(role(:dialog), "“Move up” and “Move down”, or “Move left” and “Move right”")
}
