// What the host has typed or ticked, and not yet entered.
import test_tabs { BrowserTab, css, open_tab }
import ./helpers { load }
import ./samples

with test_tabs

type Interruption = other_panel | reload

fn open_pie_and_soup(panel: Str) -> BrowserTab {
  tab = open_tab("/")
  load(tab, samples.party_of([("🥧", "Pie"), ("🍲", "Soup")], [("Al", [0])]))
  tab.click(panel)
  tab
}

fn interrupt(tab: BrowserTab, interruption: Interruption, panel: Str) {
  match interruption {
    :other_panel => tab.click("Best pair")
    :reload => tab.reload()
  }

  tab.click(panel)
}

test "no field loses what was typed in it" {
  set_time_limit(120s)
  (panel, field, afterward) = each(
    ("Guests (1)", "New guests", "New guests"),
    ("Guests (1)", "Name of Al", "Name of Olive"),
    ("Menu (2)", "New dish", "New dish"),
    ("Menu (2)", "Name of Pie", "Name of Olive"),
  )
  tab = open_pie_and_soup(panel)
  tab.type(field, "Olive")
  interrupt(tab, each(Interruption.all), panel)
  expect tab.value(afterward) == "Olive"
}

test "the new guests' ticks are kept, and nothing comes back once they're added" {
  interruption = each(Interruption.all)
  tab = open_pie_and_soup("Guests (1)")
  tab.type("New guests", "Bo")
  tab.click("New guests like Soup")
  interrupt(tab, interruption, "Guests (1)")
  tab.click("Add guest")
  expect tab.is_checked("Bo likes Soup") and not tab.is_checked("Bo likes Pie")

  interrupt(tab, interruption, "Guests (2)")
  expect tab.value("New guests") == "" and not tab.is_checked("New guests like Soup")
}

test "a tick for the new guests never passes to the dish that takes its dish's place" {
  tab = open_pie_and_soup("Menu (2)")
  tab.click("Remove Pie")
  tab.type("New dish", "Eel")
  tab.click("Add dish")
  tab.click("Guests (1)")
  for dish in ["Eel", "Soup"] { tab.click("New guests like {dish}") }
  for _ in 0..2 { tab.click("Undo") }
  tab.type("New guests", "Bo")
  tab.click("Add guest")
  expect tab.is_checked("Bo likes Soup") and not tab.is_checked("Bo likes Pie")
}

test "the forms work when the browser can't keep anything" {
  tab = open_pie_and_soup("Guests (1)")
  tab.set_storage_full(true)
  tab.type("New guests", "Bo")
  tab.click("New guests like Soup")
  tab.click("Add guest")
  expect tab.is_checked("Bo likes Soup") and tab.value("New guests") == ""
}
