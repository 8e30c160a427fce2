import test_tabs { css, open_tab }

with test_tabs

test "a change can be undone and redone, by button or by key" {
  tab = open_tab("/")
  expect tab.is_disabled("Undo") and tab.is_disabled("Redo")
  tab.click("Serve Pie")
  tab.click("Serve Curry")
  tab.click("Undo")
  expect tab.is_checked("Serve Curry") and not tab.is_checked("Serve Pie")
  tab.press("ctrl+z")
  expect tab.count(css(".platter")) == 5 and tab.is_disabled("Undo")
  tab.press("ctrl+shift+z")
  tab.click("Redo")
  expect tab.count(css(".platter")) == 3 and tab.is_disabled("Redo")
}

test "doing the same thing twice is one step to undo" {
  tab = open_tab("/")
  for _ in 0..2 { tab.click("Serve just Salad + Pie, which pleases 12") }
  tab.click("Undo")
  expect tab.count(css(".platter")) == 5 and tab.is_disabled("Undo")
}

test "Undo takes back just the last 200 changes" {
  set_time_limit(300s)
  tab = open_tab("/")
  tab.click("Serve Salad")
  for _ in 0..200 { tab.click("Serve Pie") }
  for _ in 0..200 {
    expect tab.is_enabled("Undo")
    tab.click("Undo")
  }

  expect tab.is_disabled("Undo")
  expect tab.texts(css(".dish-switch:has(:checked) b")) == ["Tacos", "Curry", "Dumplings", "Pie"]
}

test "two tabs share the party, and neither can undo the other's work" {
  (one, other) = (open_tab("/"), open_tab("/"))
  one.click("Serve Pie")
  other.click("Serve Curry")
  expect one.count(css(".platter")) == 3 and other.count(css(".platter")) == 3
  expect one.is_disabled("Undo")
}
