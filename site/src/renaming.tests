// A click or a tap that ends a rename.
import test_tabs { BrowserTab, css }
import ./helpers { face_of, open_still_tab }

with test_tabs

type Pointer = mouse | finger

fn open_for(pointer: Pointer) -> BrowserTab { open_still_tab(has_touch: pointer == :finger) }

fn press(tab: BrowserTab, target: Str, pointer: Pointer) {
  match pointer {
    :mouse => tab.click(target)
    :finger => tab.tap(target)
  }
}

fn seat_of(tab: BrowserTab, name: Str) -> Text { tab.name_of(face_of(name)) }

test "in a sorted list, the press that ends a rename ticks or removes the guest that it's on" {
  set_time_limit(120s)
  pointer = each(Pointer.all)
  tab = open_for(pointer)
  tab.click("Guests (26)")
  tab.click(css(".guests th button"))
  tab.type("Name of Ana", "Zana")
  if each(true, false) {
    press(tab, "Ben likes Pie", pointer)
    expect seat_of(tab, "Ben") == "Ben: Tacos + Curry + Pie"
    expect tab.texts(css(".dish-switch.dish-4 small")) == ["7 fans"]
  } else {
    press(tab, "Remove Ben", pointer)
    expect tab.count(face_of("Ben")) == 0 and tab.is_visible("Guests (25)")
  }

  expect seat_of(tab, "Zana") == "Zana: Tacos"
}

test "so does one in a searched list, even on the row that the new name takes out of it" {
  set_time_limit(120s)
  pointer = each(Pointer.all)
  (box, emma, yuki) = each(
    ("Yuki likes Tacos", "Curry + Salad + Dumplings", "Tacos + Dumplings + Pie"),
    ("Uma likes Tacos", "Tacos + Curry + Salad + Dumplings", "Dumplings + Pie"),
  )
  tab = open_for(pointer)
  tab.click("Guests (26)")
  tab.type("Find a guest", "u")
  tab.type("Name of Uma", "Emma")
  press(tab, box, pointer)
  expect seat_of(tab, "Emma") == "Emma: {emma}" and seat_of(tab, "Yuki") == "Yuki: {yuki}"
}

const long_dish = "Grandma’s lemon drizzle cake"

test "in the menu, the press that ends a long rename removes the dish that it's on" {
  pointer = each(Pointer.all)
  tab = open_for(pointer)
  tab.click("Menu (5)")
  tab.type("Name of Tacos", long_dish)
  press(tab, "Remove Salad", pointer)
  expect tab.texts(css(".dish-switch b")) == [long_dish, "Curry", "Dumplings", "Pie"]
}
