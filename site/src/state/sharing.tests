import json
import test_tabs { BrowserTab, css, open_tab }
import ../helpers { load }
import ../rules/combo { combo_of }
import ../samples

with test_tabs

fn remove_dish(tab: BrowserTab, dish: Str) {
  tab.click(css("[role=tab]:last-of-type"))
  tab.click("Remove {dish}")
}

// The address of a potluck that has no pie.
fn shared_address() -> Text {
  host = open_tab("/")
  remove_dish(host, "Pie")
  host.click("Copy link")
  copied = host.copied() else panic("nothing was copied")
  expect copied.starts_with("http") and copied.contains("/#party=")
  "/#{copied.cut('#').1 else ""}"
}

test "a friend who opens the link gets the party, and a reload keeps their changes to it" {
  friend = open_tab(shared_address(), browser: "friend")
  expect friend.is_visible("Menu (4)")
  remove_dish(friend, "Curry")
  friend.reload()
  expect friend.is_visible("Menu (3)") and not friend.is_visible("Replace your potluck?")
}

test "a link doesn't replace a friend's own party unless they agree" {
  address = shared_address()
  friend = open_tab("/", browser: "friend")
  for dish in ["Tacos", "Curry"] { remove_dish(friend, dish) }
  friend.visit(address)
  expect friend.is_visible("Replace your potluck?")
  friend.click("Cancel")
  expect friend.is_visible("Menu (3)")

  friend.visit(address)
  friend.click("Replace")
  expect friend.is_visible("Menu (4)")
}

test "a damaged link says so, and changes nothing" {
  tab = open_tab("/#party=abc")
  expect tab.is_visible("That link is damaged. It may have been cut short.")
  expect tab.is_visible("Guests (26)")
}

test "a link keeps names in any script, and the tastes for dishes that are switched off" {
  var party = samples.party_of(
    [("🍜", "担担面"), ("🥧", "Pie & \"mash\"")],
    [("Zoë ???>>> 李", [1]), ("مريم", [0, 1])],
  )
  party.serve(combo_of([0]))
  host = open_tab("/")
  load(host, party)
  host.click("Copy link")
  (_, some(fragment)) = (host.copied() else "").cut('#') else panic("no link was copied")

  // An address might not carry these two as they are.
  expect fragment.has('+') and fragment.has('/')
  friend = open_tab("/#{fragment}", browser: "friend")
  expect friend.stored(:local, "party") == json.encode(party)
}

test "Copy sheet puts the names as they were typed on the clipboard, and says so" {
  tab = open_tab("/")
  load(tab, samples.party_of([("🍨", "Ice cream"), ("🍨", "Icecream")], [("Al", [1])]))
  tab.click("Copy sheet")
  expect tab.copied() == "Name\tIce cream\tIcecream\nAl\tno\tyes"
  expect tab.has_text(css(".toast"), "Sheet copied.")
}
