// Replacing the host's own party, and getting it back.
import json
import random
import test_tabs { BrowserTab, css, open_tab }
import ../helpers { choose_potluck, enter, face_of, label_of }
import ../link
import ../rules/party { Party }
import ../samples

with test_tabs

const bring_back = "Bring back the replaced potluck"
const question = "Replace your potluck?"

fn offers_to_bring_back(tab: BrowserTab) -> Bool {
  tab.click("New potluck")
  is_offered = tab.is_visible(bring_back)
  tab.press("escape")
  is_offered
}

fn saved(tab: BrowserTab) -> Party {
  json.decode<Party>(tab.stored(:local, "party") else return samples.block_party())
}

fn fish_supper() -> Party {
  samples.party_of([("🐟", "Eel"), ("🍲", "Soup")], [("Al Bo", [0])])
}

fn address_of(party: Party) -> Text { "/#{link.write(party)}" }

// A tab in which the host has added Vera to the block party.
fn open_own_party() -> BrowserTab {
  tab = open_tab("/")
  tab.click("Guests (26)")
  tab.type("New guests", "Vera")
  tab.click("New guests like Pie")
  tab.click("Add guest")
  tab.click("Best pair")
  tab
}

test "the host's own work is replaced only once they agree, and Undo brings it back" {
  tab = open_tab("/")
  tab.click("Menu (5)")
  tab.click("Remove Pie")
  choose_potluck(tab, "Sample: a picky family")
  tab.click("Cancel")
  expect tab.is_visible("Guests (26)")

  choose_potluck(tab, "Sample: a picky family")
  tab.click("Replace")
  expect tab.is_visible("Guests (13)")
  tab.click("Undo")
  expect tab.is_visible("Guests (26)") and tab.is_visible("Menu (4)")
}

test "one tick is enough to make a sample the host's own work, but a switch isn't" {
  tab = open_tab("/")
  tab.click("Serve Pie")
  choose_potluck(tab, "Sample: a picky family")
  tab.click("Guests (13)")
  tab.click("Pip likes Cheese")
  choose_potluck(tab, "Start with an empty table")
  expect tab.is_visible("Replace your potluck?")
  tab.click("Cancel")
  expect tab.is_checked("Pip likes Cheese")
}

test "a replaced party comes back whole after another tab's edit, and that takes one Undo" {
  set_time_limit(120s)
  first = open_own_party()
  first.click("Serve Salad")
  own = saved(first)
  expect not offers_to_bring_back(first)

  second = open_tab(address_of(fish_supper()))
  expect second.has_text(css("dialog"), "New potluck can bring back the last one that you agreed")
  second.click("Replace")
  first.click("Serve Eel")
  choose_potluck(second, bring_back)
  second.click("Replace")

  expect saved(second) == own and not offers_to_bring_back(first)
  for tab in [first, second] {
    expect tab.texts(css(".guest text")) == own.guests.map(guest => guest.name)
    expect tab.is_visible("Guests (27)") and tab.texts(css(".dish-4 small")) == ["7 fans"]
    expect not tab.is_checked("Serve Salad")
  }

  second.click("Undo")
  expect second.is_visible("Guests (2)") and second.is_disabled("Undo")
  expect second.is_checked("Serve Soup") and not second.is_checked("Serve Eel")
}

test "replacing a sample doesn't displace the kept party, in this tab or by a link in another" {
  set_time_limit(120s)
  tab = open_own_party()
  own = saved(tab)
  choose_potluck(tab, "Sample: a picky family")
  tab.click("Replace")
  choose_potluck(tab, "Start with an empty table")
  expect not tab.is_visible(question)
  _ = open_tab(address_of(fish_supper()))
  expect tab.is_visible("Guests (2)")

  choose_potluck(tab, bring_back)
  tab.click("Replace")
  expect saved(tab) == own
}

test "a replaced party outlasts more changes than Undo can take back, but not the page" {
  set_time_limit(180s)
  tab = open_own_party()
  own = saved(tab)
  tab.visit(address_of(fish_supper()))
  tab.click("Replace")
  for _ in 0..201 { tab.click("Serve Soup") }
  choose_potluck(tab, bring_back)
  tab.click("Replace")
  expect saved(tab) == own

  tab.reload()
  expect not offers_to_bring_back(tab)
}

test "a rename that New potluck ends makes the party the host's own, and comes back with it" {
  tab = open_tab("/")
  tab.click("Guests (26)")
  tab.type("Name of Ana", "Zana")
  choose_potluck(tab, "Sample: a picky family")
  expect tab.is_visible(question)
  tab.click("Replace")
  choose_potluck(tab, bring_back)

  var own = samples.block_party()
  own.rename_guest(1, "Zana")
  expect not tab.is_visible(question) and saved(tab) == own
  expect tab.is_visible("Guests (26)") and label_of(tab, "Zana") == "Zana: Tacos"
}

test "the host's own link asks nothing in a new tab, which has nothing to undo or bring back" {
  tab = open_own_party()
  tab.click("Copy link")
  (_, some(fragment)) = (tab.copied() else "").cut('#') else panic("no link was copied")
  other = open_tab("/#{fragment}")
  expect not other.is_visible(question) and other.is_visible("Guests (27)")
  expect other.is_disabled("Undo") and not offers_to_bring_back(other)
}

test "bringing a party back over the host's own work makes the two change places" {
  set_time_limit(120s)
  tab = open_own_party()
  choose_potluck(tab, "Sample: a picky family")
  tab.click("Replace")
  tab.click("Guests (13)")
  enter(tab, "New guests", "Walt")
  for (count, present, absent) in [(27, "Vera", "Walt"), (14, "Walt", "Vera")] {
    choose_potluck(tab, bring_back)
    tab.click("Replace")
    expect tab.count(css(".guest")) == count
    expect tab.count(face_of(present)) == 1 and tab.count(face_of(absent)) == 0
  }
}

test "bringing a party back over a sample asks nothing, and closes the card" {
  tab = open_own_party()
  choose_potluck(tab, "Sample: the block party")
  tab.click("Replace")
  tab.click(face_of("Ana"))
  expect tab.is_visible("Ana likes")
  choose_potluck(tab, bring_back)
  expect tab.is_visible("Guests (27)") and not tab.is_visible("Ana likes")
}

type Move = edit_party | sample | link | bring_back | undo | redo

// Asks for another party, or makes some other move. `fresh` is a name that nothing has yet.
fn make(move: Move, fresh: Str, tab: BrowserTab) {
  match move {
    :edit_party => {
      tab.click("Paste a sheet")
      tab.paste(css("#sheet"), "Name\n{fresh}")
      tab.click("Apply")
    }
    :sample => choose_potluck(tab, "Sample: a picky family")
    :link => tab.visit(address_of(samples.party_of([("🐟", "Eel")], [(fresh, [0])])))
    :bring_back => if offers_to_bring_back(tab) { choose_potluck(tab, bring_back) }
    :undo => tab.press("ctrl+z")
    :redo => tab.press("ctrl+shift+z")
  }
}

test "whatever two tabs do, each can bring back the last party that the host agreed to replace there" {
  set_time_limit(180s)
  var dice = random.new(each(0..3))
  tabs = [open_own_party(), open_tab("/")]
  var agreed: List<Party?> = [none, none]
  var moves = Move.all[..] + Move.all + [Move.edit_party, :link, :bring_back]
  dice.shuffle(edit moves)

  for step, move in moves {
    at = dice.below(2)
    make(move, "N{step}", tabs[at])
    if not tabs[at].is_visible(question) { continue }

    // The party may go on changing while the question waits.
    if dice.below(3) == 0 { make(:edit_party, "M{step}", tabs[1 - at]) }
    is_agreed = dice.below(4) > 0
    if is_agreed { agreed[at] = saved(tabs[at]) }
    tabs[at].click(if is_agreed { "Replace" } else { "Cancel" })
  }

  for at, tab in tabs {
    expect offers_to_bring_back(tab) == (agreed[at] is not none)
    party = agreed[at] else continue
    choose_potluck(tab, bring_back)
    if tab.is_visible(question) { tab.click("Replace") }
    expect saved(tab) == party
  }
}

test "a party that became a sample while the question waited doesn't displace the kept one" {
  set_time_limit(120s)
  tab = open_own_party()
  own = saved(tab)
  tab.visit(address_of(fish_supper()))
  tab.click("Replace")
  choose_potluck(tab, "Start with an empty table")
  tab.store(:local, "party", json.encode(samples.family_dinner()), is_heard: each(true, false))
  tab.click("Replace")
  choose_potluck(tab, bring_back)
  expect saved(tab) == own
}
