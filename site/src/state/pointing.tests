import json
import test_tabs { BrowserTab, css }
import ../helpers { choose_potluck, enter, face_of, label_of, load, open_still_tab }
import ../link
import ../samples

with test_tabs

fn lit_guests(tab: BrowserTab) -> List<Text> { tab.texts(css(".guest:not(.dim) text")) }

fn caption(tab: BrowserTab) -> List<Text> { tab.texts(css(".caption .words > *")) }

test "pointing at a guest lights up their combination and gives its exact count" {
  tab = open_still_tab()
  tab.hover(face_of("Mei"))
  expect lit_guests(tab) == ["Dev", "Mei", "Lou"] and tab.count(css(".region.lit")) == 1
  expect caption(tab)[0] == "Just Tacos + Curry + Dumplings: 3 guests"

  tab.hover(face_of("Eli"))
  expect caption(tab)
    == ["Just Tacos + Salad + Pie: 1 guest", "Eli. The circles have no room for this combination."]

  tab.hover(css("h1"))
  expect lit_guests(tab).size == 26
    and caption(tab)[0] == "These circles can't tell the whole truth."
}

test "where the areas are true, a region's size matches its count" {
  tab = open_still_tab()
  tab.click("Serve just Tacos + Curry, which pleases 16")
  tab.hover(css("h1"))
  expect caption(tab)[1]
    == "10 guests like nothing that's on the table. The areas are about 100% right."
  tab.hover(face_of("Priya"))
  expect caption(tab)
    == ["Just Curry: 4 guests", "Priya, Isla, Noor and Uma. Their area is the size for 4.0."]
}

test "a dish that nobody likes has a hatched platter, which says that it's empty" {
  tab = open_still_tab()
  load(tab, samples.party_of([("🥧", "Pie"), ("🐟", "Eel")], [("Ana Bo", [0])]))
  tab.hover(css(".vacant"))
  expect caption(tab)
    == ["Just Eel: 0 guests", "Nobody likes exactly this, which is why the space is hatched."]
}

test "pointing at a pair lights up the guests that it pleases" {
  tab = open_still_tab()
  tab.hover("Serve just Dumplings + Pie, which pleases 12")
  expect lit_guests(tab).join(" ") == "Dev Mei Lou Hugo June Wes Gus Yuki Cleo Jin Eli Uma"
}

test "a picked guest's tastes can be changed from the caption, until Escape" {
  tab = open_still_tab()
  tab.click(face_of("Gus"))
  expect tab.is_visible("Gus likes") and tab.is_checked("Likes Pie")
  tab.click("Likes Salad")
  expect label_of(tab, "Gus") == "Gus: Salad + Pie"
  tab.press("escape")
  expect not tab.is_visible("Gus likes")
}

test "a newcomer doesn't inherit the pick of a guest who was removed" {
  tab = open_still_tab()
  tab.click(face_of("Max"))
  expect tab.count(css(".picked")) == 1
  tab.click("Guests (26)")
  tab.click("Remove Max")
  tab.type("New guests", "Nia")
  tab.click("Add guest")
  expect tab.count(css(".picked")) == 0
}

fn card(tab: BrowserTab) -> Text { tab.texts(css(".guest-card > b")).join("") }

test "undoing a tick leaves the card open, but loading a sample closes it, as does undoing that" {
  tab = open_still_tab()
  tab.click(face_of("Ana"))
  tab.click("Likes Curry")
  tab.click("Undo")
  expect card(tab) == "Ana likes"
  choose_potluck(tab, "Sample: a picky family")
  expect card(tab) == ""

  tab.click(face_of("Pip"))
  expect card(tab) == "Pip likes"
  tab.click("Undo")
  expect tab.is_visible("Guests (26)") and card(tab) == ""
}

// Every way that one party can take another's place, besides a sample.
type Replacement = link | undo | redo | other_tab | missed_save

test "however the party is replaced, the card closes, even if a namesake has its guest's id" {
  set_time_limit(120s)
  way = each(Replacement.all)
  other = samples.party_of([("🐟", "Eel")], [(each("Zed Bo", "Ana Bo"), [0])])
  tab = open_still_tab()
  if way is :undo | :redo { tab.visit("/#{link.write(other)}") }
  if way == :redo { tab.click("Undo") }

  name = if way == :undo { "{other.guests[0].name}" } else { "Ana" }
  tab.click(face_of(name))
  expect card(tab) == "{name} likes"
  match way {
    :link => tab.visit("/#{link.write(other)}")
    :undo => tab.click("Undo")
    :redo => tab.click("Redo")
    :other_tab => tab.store(:local, "party", json.encode(other))
    :missed_save => {
      tab.store(:local, "party", json.encode(other), is_heard: false)
      tab.click("Likes Curry")
    }
  }

  expect tab.count(css(".guest")) == if way == :undo { 26 } else { 2 }
  expect card(tab) == "" and tab.count(css(".picked")) == 0
}

test "the card stays with its guest through ordinary edits, their Undo, and another tab's" {
  set_time_limit(120s)
  tab = open_still_tab()
  choose_potluck(tab, "Sample: a picky family")
  tab.click(face_of("Sal"))
  tab.click("Guests (13)")
  enter(tab, "Name of Sal", "Sally")
  tab.click("Remove Gramps")
  expect card(tab) == "Sally likes"
  for _ in 0..2 { tab.click("Undo") }
  expect card(tab) == "Sal likes"

  var edited = samples.family_dinner()
  edited.remove_dish(0)
  tab.store(:local, "party", json.encode(edited))
  edited.remove_guest(1)
  tab.store(:local, "party", json.encode(edited))
  expect tab.is_visible("Guests (12)") and card(tab) == "Sal likes"

  // Nia gets the id that Sal had.
  edited.remove_guest(13)
  edited.add_guest("Nia", Combo {})
  tab.store(:local, "party", json.encode(edited))
  expect card(tab) == ""
}

test "the card stays when another tab applies a sheet with a new dish and guest, or undoes that" {
  tab = open_still_tab()
  choose_potluck(tab, "Sample: a picky family")
  tab.click(face_of("Sal"))
  other = open_still_tab()
  other.click("Paste a sheet")
  other.paste(css("#sheet"), "Name,Eel\nNia,yes\nSal,yes")
  other.click("Apply")
  expect tab.is_visible("Guests (14)") and card(tab) == "Sal likes" and tab.is_checked("Likes Eel")
  other.click("Undo")
  expect tab.is_visible("Guests (13)") and card(tab) == "Sal likes"
}
