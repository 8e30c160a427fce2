import json
import test_tabs { BrowserTab, css, open_blank_tab, open_tab, wait }
import ../helpers { choose_potluck, enter, face_of, label_of, labels_of, open_still_tab }
import ../link

with test_tabs

test "a change can be undone and redone, by button or by key" {
  tab = open_tab("/")
  expect tab.is_disabled("Undo") and tab.is_disabled("Redo")
  tab.click("Serve Pie")
  tab.click("Serve Curry")
  tab.click("Undo")
  expect tab.is_checked("Serve Curry") and not tab.is_checked("Serve Pie")
  tab.press("ctrl+z")
  expect tab.count(css(".platter")) == 5 and tab.is_disabled("Undo")
  tab.press("ctrl+shift+z")
  tab.click("Redo")
  expect tab.count(css(".platter")) == 3 and tab.is_disabled("Redo")
}

test "doing the same thing twice is one step to undo" {
  tab = open_tab("/")
  for _ in 0..2 { tab.click("Serve just Salad + Pie, which pleases 12") }
  tab.click("Undo")
  expect tab.count(css(".platter")) == 5 and tab.is_disabled("Undo")
}

test "Undo takes back just the last 200 changes" {
  set_time_limit(300s)
  tab = open_tab("/")
  tab.click("Serve Salad")
  for _ in 0..200 { tab.click("Serve Pie") }
  for _ in 0..200 {
    expect tab.is_enabled("Undo")
    tab.click("Undo")
  }

  expect tab.is_disabled("Undo")
  expect tab.texts(css(".dish-switch:has(:checked) b")) == ["Tacos", "Curry", "Dumplings", "Pie"]
}

test "the party outlasts a reload" {
  tab = open_tab("/")
  tab.click("Serve Pie")
  tab.reload()
  expect tab.count(css(".platter")) == 4
}

test "two tabs share the party, and neither can undo the other's work" {
  (one, other) = (open_tab("/"), open_tab("/"))
  one.click("Serve Pie")
  other.click("Serve Curry")
  expect one.count(css(".platter")) == 3 and other.count(css(".platter")) == 3
  expect one.is_disabled("Undo")
}

test "the page goes on working when the browser can't save" {
  tab = open_tab("/")
  tab.set_storage_full(true)
  tab.click("Serve Pie")
  expect tab.count(css(".platter")) == 4
}

test "a tab that slept through another's changes doesn't save its old party over them" {
  tab = open_tab("/")
  newer = json.encode(samples.family_dinner())
  tab.store(:local, "party", newer, is_heard: false)
  tab.click("Serve Pie")
  expect tab.stored(:local, "party") == newer
}

// Every way to change the party.
type Control =
  | switch
  | pair
  | undo
  | redo
  | sample
  | drag
  | tick
  | add_guest
  | rename_guest
  | remove_guest
  | add_dish
  | rename_dish
  | picture
  | remove_dish
  | sheet

fn use(tab: BrowserTab, control: Control) {
  if control is :tick | :add_guest | :rename_guest | :remove_guest { tab.click("Guests (13)") }
  if control is :add_dish | :rename_dish | :picture | :remove_dish { tab.click("Menu (4)") }
  match control {
    :switch => tab.click("Serve Pasta")
    :pair => tab.click("Serve just these two")
    :undo => tab.click("Undo")
    :redo => tab.click("Redo")
    :sample => choose_potluck(tab, "Start with an empty table")
    :drag => tab.drag(face_of("Sal"), face_of("Pip"))
    :tick => tab.click("Sal likes Pasta")
    :add_guest => enter(tab, "New guests", "Nia")
    :rename_guest => enter(tab, "Name of Sal", "Nia")
    :remove_guest => tab.click("Remove Sal")
    :add_dish => enter(tab, "New dish", "Figs")
    :rename_dish => enter(tab, "Name of Pasta", "Figs")
    :picture => {
      tab.click("Picture for Pasta")
      tab.click("fruit")
    }
    :remove_dish => tab.click("Remove Pasta")
    :sheet => {
      tab.click("Paste a sheet")
      tab.paste(css("#sheet"), "Name,Pasta\nSal,yes")
      tab.click("Apply")
    }
  }
}

test "no control acts on a party that the host hasn't seen, and the page catches up with it" {
  set_time_limit(180s)
  control = each(Control.all)
  tab = open_still_tab()
  choose_potluck(tab, "Sample: a picky family")
  tab.click("Serve Cheese")
  tab.click("Undo")

  // The same ids and slots now stand for other guests and dishes.
  var newer = samples.one_of_each()
  newer.rename_guest(1, "Alma")
  tab.store(:local, "party", json.encode(newer), is_heard: false)
  use(tab, control)

  expect tab.stored(:local, "party") == json.encode(newer)
  expect tab.count(css(".guest")) == 15 and tab.count(css(".dish-switch :checked")) == 4
  expect tab.is_disabled("Undo") and tab.is_disabled("Redo")
  if control == :sample {
    expect tab.is_visible("Replace your potluck?")
  } else {
    expect tab.has_text(css(".toast"), "changed in another tab")
  }

  if control == :add_guest { expect tab.value("New guests") == "Nia" }
  if control == :add_dish { expect tab.value("New dish") == "Figs" }
}

test "changes that couldn't be saved aren't taken for another tab's, and are saved with the next" {
  tab = open_tab("/")
  tab.click("Serve Tacos")
  tab.set_storage_full(true)
  for dish in ["Pie", "Curry"] { tab.click("Serve {dish}") }
  tab.set_storage_full(false)
  tab.click("Serve Salad")
  tab.reload()
  expect tab.texts(css(".tag")) == ["🥟 Dumplings"]
}

// A tab whose saved party has Ann, Bob, Cy and Di, with this id for Di.
fn open_with_last_id(id: Int) -> BrowserTab {
  four = samples.party_of(
    [("🥧", "Pie"), ("🍲", "Soup")],
    [("Ann", [0]), ("Bob", [1]), ("Cy", []), ("Di", [0, 1])],
  )
  tab = open_tab("/")
  tab.store(:local, "party", json.encode(four).replace(`"id":4,`, "\"id\":{id},"))
  tab.reload()
  tab.click("Guests (4)")
  tab
}

// Checks that the table has those four as they were, and besides them just these who like nothing.
fn expect_newcomers(tab: BrowserTab, names: [Str]) {
  expect tab.count(css(".guest")) == 4 + names.size
  expect labels_of(tab, ["Ann", "Bob", "Cy", "Di"])
    == ["Ann: Pie", "Bob: Soup", "Cy: None of these", "Di: Pie + Soup"]
  for name in names { expect label_of(tab, name) == "{name}: None of these" }
}

test "a guest can be added after one who has the largest id" {
  tab = open_with_last_id(9223372036854775807)
  enter(tab, "New guests", "Eve")
  expect_newcomers(tab, ["Eve"])
  tab.reload()
  expect_newcomers(tab, ["Eve"])
}

test "whatever a saved party's ids, guests can be added to it, together or one by one" {
  set_time_limit(120s)
  most = Int.max_value()
  tab = open_with_last_id(each(4, 999_999_999, 1 << 53, most / 2 - 1, most / 2, most - 2, most - 1))
  for names in ["Eve, Flo", "Gil"] { enter(tab, "New guests", names) }
  expect_newcomers(tab, ["Eve", "Flo", "Gil"])
  for _ in 0..2 { tab.click("Undo") }
  expect_newcomers(tab, [])
  for _ in 0..2 { tab.click("Redo") }
  tab.reload()
  expect_newcomers(tab, ["Eve", "Flo", "Gil"])
}

const notice = "Your saved potluck couldn't be read, so this is a sample."

fn open_with_save(text: Str) -> BrowserTab {
  tab = open_tab("/")
  expect not tab.is_visible(notice)
  tab.store(:local, "party", text)
  tab.reload()
  tab
}

test "a saved party that's cut short is owned up to, and its text is kept" {
  whole = json.encode(samples.family_dinner())
  cut = whole.first_bytes(whole.size / 2)
  tab = open_with_save(cut)
  expect tab.is_visible(notice) and tab.is_visible("Guests (26)")
  tab.click("Serve Tacos")
  expect not tab.is_visible(notice) and tab.stored(:local, "party.unread") == cut
  tab.reload()
  expect not tab.is_visible(notice)
}

type Ending = dismissal | change_and_undo | unsaved_change

test "whatever is wrong with a save, the notice stays until it's dismissed or the party changes" {
  damaged = each("", "null", "[1", `{"served":{"bits":1}}`)
  tab = open_with_save(damaged)
  expect tab.count(css(".guest")) == 26
  tab.click("Unfold into bars")
  wait(10m)
  expect tab.is_visible(notice)

  ending = each(Ending.all)
  tab.set_storage_full(ending == :unsaved_change)
  tab.click(if ending == :dismissal { "Dismiss" } else { "Serve Pie" })
  if ending == :change_and_undo { tab.click("Undo") }
  expect not tab.is_visible(notice)
  expect ["party", "party.unread"].any(key => tab.stored(:local, key) == damaged)
}

test "a link that opens over an unreadable save doesn't hush it up" {
  tab = open_blank_tab()
  tab.store(:local, "party", "[1")
  tab.visit("/#{link.write(samples.family_dinner())}")
  wait(10m)
  expect tab.is_visible("Guests (13)") and tab.is_visible("Your saved potluck couldn't be read.")
  expect not tab.is_visible(notice) and tab.stored(:local, "party.unread") == "[1"
}
