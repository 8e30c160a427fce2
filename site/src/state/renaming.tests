// Renaming a guest or a dish, and the click or tap that ends it.
import json
import test_tabs { BrowserTab, css, open_tab, role }
import ../helpers { carry_to_seat, enter, face_of, label_of, load, open_still_tab }
import ../rules/combo { Combo }
import ../samples

with test_tabs

type Pointer = mouse | finger

fn open_for(pointer: Pointer) -> BrowserTab { open_still_tab(has_touch: pointer == :finger) }

fn press(tab: BrowserTab, target: Str, pointer: Pointer) {
  match pointer {
    :mouse => tab.click(target)
    :finger => tab.tap(target)
  }
}

test "a guest is renamed by Enter or by leaving the field, but not by Escape or to a taken name" {
  tab = open_tab("/")
  tab.click("Guests (26)")
  enter(tab, "Name of Max", "Maxine")
  tab.type("Name of Uma", "Una")
  tab.focus("New guests")
  expect label_of(tab, "Maxine") == "Maxine: None of these"
    and label_of(tab, "Una") == "Una: Curry + Salad + Dumplings"

  tab.type("Name of Eli", "Elijah")
  tab.press("escape")
  expect tab.value("Name of Eli") == "Eli"
  enter(tab, "Name of Eli", "una")
  expect tab.value("Name of Eli") == "Eli" and tab.has_text(css(".toast"), "“Una” is taken")
}

test "in a sorted list, the press that ends a rename ticks or removes the guest that it's on" {
  set_time_limit(120s)
  pointer = each(Pointer.all)
  tab = open_for(pointer)
  tab.click("Guests (26)")
  tab.click(css(".guests th button"))
  tab.type("Name of Ana", "Zana")
  if each(true, false) {
    press(tab, "Ben likes Pie", pointer)
    expect label_of(tab, "Ben") == "Ben: Tacos + Curry + Pie"
    expect tab.texts(css(".dish-switch.dish-4 small")) == ["7 fans"]
  } else {
    press(tab, "Remove Ben", pointer)
    expect tab.count(face_of("Ben")) == 0 and tab.is_visible("Guests (25)")
  }

  expect label_of(tab, "Zana") == "Zana: Tacos"
}

test "in a searched list, the press that ends a rename ticks its box, even on a row that then goes" {
  set_time_limit(120s)
  pointer = each(Pointer.all)
  (box, emma, yuki) = each(
    ("Yuki likes Tacos", "Curry + Salad + Dumplings", "Tacos + Dumplings + Pie"),
    ("Uma likes Tacos", "Tacos + Curry + Salad + Dumplings", "Dumplings + Pie"),
  )
  tab = open_for(pointer)
  tab.click("Guests (26)")
  tab.type("Find a guest", "u")
  tab.type("Name of Uma", "Emma")
  press(tab, box, pointer)
  expect label_of(tab, "Emma") == "Emma: {emma}" and label_of(tab, "Yuki") == "Yuki: {yuki}"
}

type Gesture = click | click_picked | click_other | drag

test "no press on a face is lost to the rename that it ends" {
  set_time_limit(120s)
  (panel, field) = each(("Guests (26)", "Name of Max"), ("Menu (5)", "Name of Pie"))
  gesture = each(Gesture.all)
  tab = open_still_tab()
  if gesture == :click_picked { tab.click(face_of("Max")) }
  tab.click(panel)

  // As a dish's name, this moves Max's side plate from under the pointer.
  tab.type(field, "A very much longer name")
  if gesture == :drag {
    carry_to_seat(tab, "Max", "Zoe")
    tab.pointer_up()
    expect tab.name_of(css(".guest:last-child")).ends_with(": Tacos + Curry")
  } else if gesture == :click_other {
    tab.click(face_of("Ana"))
    expect tab.is_visible("Ana likes")
  } else {
    tab.click(face_of("Max"))
    expect tab.count(css(".guest.picked:last-child")) == 1
  }

  expect tab.is_visible("Name of A very much longer name")
  expect tab.is_visible(face_of("A very much longer name")) == (field == "Name of Max")
}

const long_dish = "Grandma’s lemon drizzle cake"

test "in the menu, the press that ends a long rename removes the dish that it's on" {
  pointer = each(Pointer.all)
  tab = open_for(pointer)
  tab.click("Menu (5)")
  tab.type("Name of Tacos", long_dish)
  press(tab, "Remove Salad", pointer)
  expect tab.texts(css(".dish-switch b")) == [long_dish, "Curry", "Dumplings", "Pie"]
}

// It's left on the given panel, with its list sorted and something to undo.
fn load_small_party(tab: BrowserTab, panel: Str) {
  dishes = [("🌮", "Tacos"), ("🍲", "Soup"), ("🥧", "Pie")]
  load(tab, samples.party_of(dishes, [("Al", [0]), ("Bo Cy", [1]), ("Di", [2])]))
  tab.set_clipboard("")
  tab.click("Serve Pie")
  tab.click(panel)
  if panel == "Guests (4)" {
    tab.click(css(".guests th button"))
    tab.type("New guests", "Al")
  }
}

const undo = role(:button, "Undo")

// All that the page has done, including its steps to undo.
fn outcome(tab: BrowserTab) -> List<Text> {
  focused = if tab.count(css(":focus")) == 0 { "" } else { tab.name_of(css(":focus")) }
  var facts: List<Text> = [tab.screen(), focused, tab.copied() else ""]
  tab.press("escape")
  while tab.is_enabled(undo) {
    facts.push(tab.stored(:local, "party") else "")
    tab.click(undo)
  }

  facts
}

fn expect_as_after_enter(panel: Str, field: Str, name: Str, target: Str, pointer: Pointer) {
  tab = open_for(pointer)
  if pointer == :finger { tab.resize(390, 800) }
  [entered, pressed] = [true, false].map(presses_enter => {
    load_small_party(tab, panel)
    tab.type(field, name)
    if presses_enter { tab.press("enter") }
    press(tab, target, pointer)
    outcome(tab)
  }) else panic("there are two ways")

  expect pressed == entered
}

test "whatever is pressed to end a guest's rename, it's as if Enter had come first" {
  set_time_limit(180s)
  target = each(
    "Bo likes Tacos",
    "Remove Cy",
    "Name of Cy",
    "Add guest",
    "Serve Soup",
    undo,
    "Copy link",
    "Copy sheet",
    "Paste a sheet",
    "Menu (3)",
  )
  expect_as_after_enter("Guests (4)", "Name of Al", "Zed", target, each(Pointer.all))
}

test "whatever is pressed to end a dish's rename, even a refused one, it's as if Enter had come first" {
  set_time_limit(180s)
  (name, target) = each(
    (long_dish, "Remove Soup"),
    (long_dish, "Picture for Soup"),
    (long_dish, "Serve Soup"),
    (long_dish, "Unfold into bars"),
    ("pie", "Remove Pie"),
  )
  expect_as_after_enter("Menu (3)", "Name of Tacos", name, target, each(Pointer.all))
}

test "a rename that a click on Redo ends leaves nothing to redo" {
  tab = open_for(:mouse)
  tab.click("Serve Pie")
  tab.click(undo)
  tab.click("Guests (26)")
  tab.type("Name of Ana", "Zana")
  tab.click("Redo")
  expect label_of(tab, "Zana") == "Zana: Tacos"
  expect tab.is_checked("Serve Pie") and tab.is_disabled("Redo")
  tab.click(undo)
  expect label_of(tab, "Ana") == "Ana: Tacos" and tab.is_disabled(undo)
}

test "a press that slides off its control, or is cut short by a reload, still ends the rename" {
  tab = open_for(:mouse)
  load_small_party(tab, "Guests (4)")
  tab.type("Name of Al", "Zed")
  tab.hover("Remove Bo")
  tab.pointer_down()
  expect tab.value(css(".name-field:is([aria-label$=Al], [aria-label$=Zed])")) == "Zed"
  if each(true, false) {
    tab.point_at(css("h1"), 5.0, 5.0)
    tab.pointer_up()
  } else {
    tab.reload()
  }

  expect label_of(tab, "Zed") == "Zed: Tacos" and tab.is_visible("Guests (4)")
}

test "if another tab has replaced the party, neither the rename nor the click goes to its guests" {
  tab = open_for(:mouse)
  load_small_party(tab, "Guests (4)")
  tab.type("Name of Al", "Zed")
  newer = json.encode(samples.one_of_each())
  is_heard = each(false, true)
  if not is_heard { tab.store(:local, "party", newer, is_heard: false) }
  tab.hover("Remove Bo")
  tab.pointer_down()
  if is_heard { tab.store(:local, "party", newer) }
  tab.pointer_up()
  expect tab.stored(:local, "party") == newer
    and tab.has_text(css(".toast"), "changed in another tab")
}

test "a rename waits for its press to end, even while the next name is being typed" {
  tab = open_for(:mouse)
  load_small_party(tab, "Guests (4)")
  tab.type("Name of Al", "Zed")
  tab.hover("Name of Bo")
  tab.pointer_down()
  tab.type("Name of Bo", "Yves")
  expect tab.texts(css(".guest text")) == ["Al", "Bo", "Cy", "Di"]
  expect tab.value("Name of Al") == "Zed" and tab.value("Name of Bo") == "Yves"

  if each(true, false) {
    tab.pointer_up()
    expect tab.texts(css(".guest text")) == ["Zed", "Bo", "Cy", "Di"]
    tab.press("enter")
  } else {
    tab.reload()
  }

  expect tab.texts(css(".guest text")) == ["Zed", "Yves", "Cy", "Di"]
}

test "a name that's still being typed outlasts another tab's edit, but not its own field" {
  tab = open_tab("/")
  tab.click("Guests (26)")
  tab.type("Name of Max", "Maxine")
  var party = samples.block_party()
  party.remove_guest(1)
  tab.store(:local, "party", json.encode(party))
  expect tab.value("Name of Max") == "Maxine"

  // Nia gets the id that Max had.
  party.remove_guest(26)
  tab.store(:local, "party", json.encode(party))
  party.add_guest("Nia", Combo {})
  tab.store(:local, "party", json.encode(party))
  expect tab.value("Name of Nia") == "Nia"
  tab.reload()
  expect tab.stored(:local, "party") == json.encode(party)
}

test "a name whose field has gone from a searched list isn't entered by a reload" {
  tab = open_tab("/")
  tab.click("Guests (26)")
  tab.type("Find a guest", "Max")
  tab.type("Name of Max", "Maxine")
  var party = samples.block_party()
  party.rename_guest(26, "Nia")
  tab.store(:local, "party", json.encode(party))
  expect tab.count(css(".name-field")) == 0
  tab.reload()
  expect label_of(tab, "Nia") == "Nia: None of these"
}
