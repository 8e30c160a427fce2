import json
import test_tabs { BrowserTab, css, open_tab }
import ../helpers { choose_potluck, enter, face_of, open_still_tab }
import ../samples

with test_tabs

test "a tab that slept through another's changes doesn't save its old party over them" {
  tab = open_tab("/")
  newer = json.encode(samples.family_dinner())
  tab.store(:local, "party", newer, is_heard: false)
  tab.click("Serve Pie")
  expect tab.stored(:local, "party") == newer
}

// Every way to change the party.
type Control =
  | switch
  | pair
  | undo
  | redo
  | sample
  | drag
  | tick
  | add_guest
  | rename_guest
  | remove_guest
  | add_dish
  | rename_dish
  | picture
  | remove_dish
  | sheet

fn use(tab: BrowserTab, control: Control) {
  if control is :tick | :add_guest | :rename_guest | :remove_guest { tab.click("Guests (13)") }
  if control is :add_dish | :rename_dish | :picture | :remove_dish { tab.click("Menu (4)") }
  match control {
    :switch => tab.click("Serve Pasta")
    :pair => tab.click("Serve just these two")
    :undo => tab.click("Undo")
    :redo => tab.click("Redo")
    :sample => choose_potluck(tab, "Start with an empty table")
    :drag => tab.drag(face_of("Sal"), face_of("Pip"))
    :tick => tab.click("Sal likes Pasta")
    :add_guest => enter(tab, "New guests", "Nia")
    :rename_guest => enter(tab, "Name of Sal", "Nia")
    :remove_guest => tab.click("Remove Sal")
    :add_dish => enter(tab, "New dish", "Figs")
    :rename_dish => enter(tab, "Name of Pasta", "Figs")
    :picture => {
      tab.click("Picture for Pasta")
      tab.click("fruit")
    }
    :remove_dish => tab.click("Remove Pasta")
    :sheet => {
      tab.click("Paste a sheet")
      tab.paste(css("#sheet"), "Name,Pasta\nSal,yes")
      tab.click("Apply")
    }
  }
}

test "no control acts on a party that the host hasn't seen, and the page catches up with it" {
  set_time_limit(180s)
  control = each(Control.all)
  tab = open_still_tab()
  choose_potluck(tab, "Sample: a picky family")
  tab.click("Serve Cheese")
  tab.click("Undo")

  // The same ids and slots now stand for other guests and dishes.
  var newer = samples.one_of_each()
  newer.rename_guest(1, "Alma")
  tab.store(:local, "party", json.encode(newer), is_heard: false)
  use(tab, control)

  expect tab.stored(:local, "party") == json.encode(newer)
  expect tab.count(css(".guest")) == 15 and tab.count(css(".dish-switch :checked")) == 4
  expect tab.is_disabled("Undo") and tab.is_disabled("Redo")
  if control == :sample {
    expect tab.is_visible("Replace your potluck?")
  } else {
    expect tab.has_text(css(".toast"), "changed in another tab")
  }

  if control == :add_guest { expect tab.value("New guests") == "Nia" }
  if control == :add_dish { expect tab.value("New dish") == "Figs" }
}
