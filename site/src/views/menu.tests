import test_tabs { BrowserTab, css, open_tab }
import ../helpers { enter, side_labels }

with test_tabs

fn open_menu() -> BrowserTab {
  tab = open_tab("/")
  tab.click("Menu (5)")
  tab
}

test "a full menu takes a new dish once one is removed, and the new one has no fans" {
  tab = open_menu()
  expect tab.count(css("#new-dish")) == 0
  tab.click("Remove Curry")
  tab.type("New dish", "tacos")
  tab.click("Add dish")
  expect tab.is_visible("The name “Tacos” is taken. Add something to tell them apart.")

  tab.type("New dish", "Lemon cake")
  tab.click("Add dish")
  expect tab.texts(css(".dish-switch.dish-1 small")) == ["0 fans"]
  expect tab.texts(css(".tag.dish-1")) == ["🍰 Lemon cake"]
  expect tab.is_focused(css("#dishes"))
}

test "a new name and picture show on the table" {
  tab = open_menu()
  enter(tab, "Name of Pie", "Figs")
  tab.click("Picture for Figs")
  tab.click("fruit")
  expect tab.texts(css(".tag.dish-4")) == ["🍉 Figs"]
  expect side_labels(tab).has("1 Tacos + Salad + Figs")
}

test "with one dish or none, there's no pair to recommend, and Undo brings back the fans" {
  tab = open_menu()
  for dish in ["Tacos", "Curry", "Salad", "Dumplings", "Pie"] { tab.click("Remove {dish}") }
  expect side_labels(tab) == ["26 None of these"]
  tab.click("Undo")
  expect tab.texts(css(".dish-switch small")) == ["6 fans"]
  tab.click("Best pair")
  expect tab.is_visible("Put two dishes on the menu, and the best pair will show here.")
}

test "a dish whose name looks like another's is saved as typed, and the menu says how it's shown" {
  tab = open_menu()
  enter(tab, "Name of Pie", "Cur ry")
  expect tab.value("Name of Cur ry #2") == "Cur ry"
  expect (tab.stored(:local, "party") else "").contains(`"Cur ry"`)
  expect tab.texts(css(".dishes small")) == ["Shown as Cur ry #2"]
}
