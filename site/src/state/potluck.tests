import json
import test_tabs { css, open_tab }

with test_tabs

test "a change can be undone and redone, by button or by key" {
  tab = open_tab("/")
  expect tab.is_disabled("Undo") and tab.is_disabled("Redo")
  tab.click("Serve Pie")
  tab.click("Serve Curry")
  tab.click("Undo")
  expect tab.is_checked("Serve Curry") and not tab.is_checked("Serve Pie")
  tab.press("ctrl+z")
  expect tab.count(css(".platter")) == 5 and tab.is_disabled("Undo")
  tab.press("ctrl+shift+z")
  tab.click("Redo")
  expect tab.count(css(".platter")) == 3 and tab.is_disabled("Redo")
}

test "doing the same thing twice is one step to undo" {
  tab = open_tab("/")
  for _ in 0..2 { tab.click("Serve just Salad + Pie, which pleases 12") }
  tab.click("Undo")
  expect tab.count(css(".platter")) == 5 and tab.is_disabled("Undo")
}

test "the party outlasts a reload" {
  tab = open_tab("/")
  tab.click("Serve Pie")
  tab.reload()
  expect tab.count(css(".platter")) == 4
}

test "two tabs share the party, and neither can undo the other's work" {
  (one, other) = (open_tab("/"), open_tab("/"))
  one.click("Serve Pie")
  other.click("Serve Curry")
  expect one.count(css(".platter")) == 3 and other.count(css(".platter")) == 3
  expect one.is_disabled("Undo")
}

test "a saved party that can't be read gives way to the sample" {
  tab = open_tab("/")
  tab.store(:local, "party", `{"served":{"bits":1}}`)
  tab.reload()
  expect tab.count(css(".guest")) == 26
}

test "the page goes on working when the browser can't save" {
  tab = open_tab("/")
  tab.set_storage_full(true)
  tab.click("Serve Pie")
  expect tab.count(css(".platter")) == 4
}

test "a tab that slept through another's changes doesn't save its old party over them" {
  tab = open_tab("/")
  newer = json.encode(samples.family_dinner())
  tab.store(:local, "party", newer, is_heard: false)
  tab.click("Serve Pie")
  expect tab.stored(:local, "party") == newer
}
