import json
import test_tabs { BrowserTab, css, open_blank_tab, open_tab, wait }
import ../helpers { enter, label_of, labels_of }
import ../link

with test_tabs

test "the party outlasts a reload" {
  tab = open_tab("/")
  tab.click("Serve Pie")
  tab.reload()
  expect tab.count(css(".platter")) == 4
}

test "the page goes on working when the browser can't save" {
  tab = open_tab("/")
  tab.set_storage_full(true)
  tab.click("Serve Pie")
  expect tab.count(css(".platter")) == 4
}

test "changes that couldn't be saved aren't taken for another tab's, and are saved with the next" {
  tab = open_tab("/")
  tab.click("Serve Tacos")
  tab.set_storage_full(true)
  for dish in ["Pie", "Curry"] { tab.click("Serve {dish}") }
  tab.set_storage_full(false)
  tab.click("Serve Salad")
  tab.reload()
  expect tab.texts(css(".tag")) == ["🥟 Dumplings"]
}

// A tab whose saved party has Ann, Bob, Cy and Di, with this id for Di.
fn open_with_last_id(id: Int) -> BrowserTab {
  four = samples.party_of(
    [("🥧", "Pie"), ("🍲", "Soup")],
    [("Ann", [0]), ("Bob", [1]), ("Cy", []), ("Di", [0, 1])],
  )
  tab = open_tab("/")
  tab.store(:local, "party", json.encode(four).replace(`"id":4,`, "\"id\":{id},"))
  tab.reload()
  tab.click("Guests (4)")
  tab
}

// Checks that the table has those four as they were, and besides them just these who like nothing.
fn expect_newcomers(tab: BrowserTab, names: [Str]) {
  expect tab.count(css(".guest")) == 4 + names.size
  expect labels_of(tab, ["Ann", "Bob", "Cy", "Di"])
    == ["Ann: Pie", "Bob: Soup", "Cy: None of these", "Di: Pie + Soup"]
  for name in names { expect label_of(tab, name) == "{name}: None of these" }
}

test "a guest can be added after one who has the largest id" {
  tab = open_with_last_id(9223372036854775807)
  enter(tab, "New guests", "Eve")
  expect_newcomers(tab, ["Eve"])
  tab.reload()
  expect_newcomers(tab, ["Eve"])
}

test "whatever a saved party's ids, guests can be added to it, together or one by one" {
  set_time_limit(120s)
  most = Int.max_value()
  tab = open_with_last_id(each(4, 999_999_999, 1 << 53, most / 2 - 1, most / 2, most - 2, most - 1))
  for names in ["Eve, Flo", "Gil"] { enter(tab, "New guests", names) }
  expect_newcomers(tab, ["Eve", "Flo", "Gil"])
  for _ in 0..2 { tab.click("Undo") }
  expect_newcomers(tab, [])
  for _ in 0..2 { tab.click("Redo") }
  tab.reload()
  expect_newcomers(tab, ["Eve", "Flo", "Gil"])
}

const notice = "Your saved potluck couldn't be read, so this is a sample."

fn open_with_save(text: Str) -> BrowserTab {
  tab = open_tab("/")
  expect not tab.is_visible(notice)
  tab.store(:local, "party", text)
  tab.reload()
  tab
}

test "a saved party that's cut short is owned up to, and its text is kept" {
  whole = json.encode(samples.family_dinner())
  cut = whole.first_bytes(whole.size / 2)
  tab = open_with_save(cut)
  expect tab.is_visible(notice) and tab.is_visible("Guests (26)")
  tab.click("Serve Tacos")
  expect not tab.is_visible(notice) and tab.stored(:local, "party.unread") == cut
  tab.reload()
  expect not tab.is_visible(notice)
}

type Ending = dismissal | change_and_undo | unsaved_change

test "whatever is wrong with a save, the notice stays until it's dismissed or the party changes" {
  damaged = each("", "null", "[1", `{"served":{"bits":1}}`)
  tab = open_with_save(damaged)
  expect tab.count(css(".guest")) == 26
  tab.click("Unfold into bars")
  wait(10m)
  expect tab.is_visible(notice)

  ending = each(Ending.all)
  tab.set_storage_full(ending == :unsaved_change)
  tab.click(if ending == :dismissal { "Dismiss" } else { "Serve Pie" })
  if ending == :change_and_undo { tab.click("Undo") }
  expect not tab.is_visible(notice)
  expect ["party", "party.unread"].any(key => tab.stored(:local, key) == damaged)
}

test "a link that opens over an unreadable save doesn't hush it up" {
  tab = open_blank_tab()
  tab.store(:local, "party", "[1")
  tab.visit("/#{link.write(samples.family_dinner())}")
  wait(10m)
  expect tab.is_visible("Guests (13)") and tab.is_visible("Your saved potluck couldn't be read.")
  expect not tab.is_visible(notice) and tab.stored(:local, "party.unread") == "[1"
}
