import test_tabs { BrowserTab, css, open_tab, role, wait }
import ../helpers { enter, face_of, is_inside, label_of, load, open_still_tab, side_labels }
import ../parties { buffet, chicken_menu, widest_menu }

with test_tabs

fn open_guests() -> BrowserTab {
  tab = open_tab("/")
  tab.click("Guests (26)")
  tab
}

test "several guests are added at once with the same tastes, and the form is cleared" {
  tab = open_guests()
  tab.type("New guests", " Ada Lovelace,, Bea\nCal ")
  tab.click("New guests like Pie")
  tab.click("New guests like Salad")
  tab.press_in("New guests", "enter")
  for name in ["Ada Lovelace", "Bea", "Cal"] { expect label_of(tab, name) == "{name}: Salad + Pie" }
  expect tab.is_visible("Guests (29)")
  expect tab.value("New guests") == "" and not tab.is_checked("New guests like Pie")
}

test "a pasted line that only looks empty is skipped" {
  tab = open_guests()
  tab.paste("New guests", "Ada\n\u{200e}\nBea\n\u{200b}")
  tab.click("Add guest")
  expect tab.is_visible("Guests (28)")
}

test "if one name is refused, nobody is added and what was typed stays" {
  tab = open_guests()
  tab.click("Add guest")
  expect tab.is_visible("A name can't be blank.")
  tab.type("New guests", "Bea, priya")
  tab.click("Add guest")
  expect tab.is_visible("The name “Priya” is taken. Add something to tell them apart.")
  expect tab.is_visible("Guests (26)") and tab.value("New guests") == "Bea, priya"
  expect tab.is_disabled("Undo")
}

test "a list that would overfill the table adds nobody, and what was typed stays" {
  set_time_limit(120s)
  tab = open_guests()
  enter(tab, "New guests", List.filled_by(173, at => "G{at + 1}").join(", "))
  tab.type("New guests", "Silva, Anna")
  tab.click("Add guest")
  expect tab.is_visible("The table has room for 200 guests.")
  expect tab.value("New guests") == "Silva, Anna" and tab.is_visible("Guests (199)")
  tab.click("Best pair")
  expect tab.texts(css(".verdict")) == [
    "Pleases 20 of 199 guests. No other pair does as well. It misses Priya, Gus, Yuki, Cleo, Jin, Max and 173 others.",
  ]
}

test "ticking a dish moves the guest and changes the advice" {
  tab = open_guests()
  tab.click("Max likes Salad")
  expect label_of(tab, "Max") == "Max: Salad" and side_labels(tab) == ["1 Tacos + Salad + Pie"]
  tab.click("Best pair")
  expect tab.texts(css(".verdict b")) == ["Pleases 21 of 26 guests."]
}

test "a guest is found by searching, removed, and brought back by Undo" {
  tab = open_guests()
  tab.type("Find a guest", "theo")
  tab.click("Remove Theo")
  expect tab.count(css(".guest")) == 25 and tab.count(face_of("Theo")) == 0
  tab.click("Undo")
  expect label_of(tab, "Theo") == "Theo: Tacos"
}

test "tabbing to a checkbox says which dish it's for" {
  tab = open_guests()
  tab.press_in("Name of Max", "tab")
  wait(1s)
  expect tab.is_focused("Max likes Tacos") and tab.texts(role(:tooltip)) == ["Tacos"]
}

fn open_all_boxes(menu: [Text]) -> BrowserTab {
  tab = open_still_tab()
  load(tab, buffet(menu))
  tab.click(face_of("G1"))
  tab.click("Guests (30)")
  tab
}

test "the form, the list and the card each say Pierogi in words" {
  tab = open_all_boxes(chicken_menu)
  for place in [".new-guests", ".guests", ".guest-card"] {
    expect tab.has_text(css(place), "Pierogi")
  }
}

test "every box has its dish's name on it, or at the head of its column however far that's scrolled" {
  set_time_limit(120s)
  menus: List<List<Text>> = [chicken_menu, ["Pie"], widest_menu]
  menu = each(menus)
  tab = open_all_boxes(menu)
  for width in [1280, 390] {
    tab.resize(width, 800)
    expect tab.texts(css(".new-guests .like .dish-name")) == menu
    expect tab.texts(css(".guest-card .like .dish-name")) == menu

    tab.scroll_by(css(".guests"), 0.0, 5000.0)
    list = tab.bounding_box(css(".guests"))
    expect tab.texts(css(".guests .dish-name")) == menu
    expect not tab.overflows_horizontally(css("html, .dish-name"))
    for at, name in tab.bounding_boxes(css(".guests .dish-name")) {
      box = tab.bounding_box("G1 likes {menu[at]}")
      expect is_inside(name, list) and is_inside(box, list) and name.y + name.height < box.y
      expect box.x < name.x + name.width < box.x + box.width
    }
  }
}

// The test's Chromium has scroll bars that take no room. At 371 wide, the list is as narrow as a
// real one leaves it at 1280.
test "the guest list doesn't scroll sideways" {
  tab = open_all_boxes(chicken_menu)
  for width in [1280, 1040, 390, 371, 360] {
    tab.resize(width, 800)
    expect not tab.overflows_horizontally(css(".guests, .guests .likes"))
  }
}

// As above, 371 stands in for 1280 with a scroll bar, and leaves the list two pixels narrower.
test "no dish's head touches the sort arrow beside Name" {
  tab = open_all_boxes(chicken_menu)
  tab.click(css(".guests th button"))
  for width in [1280, 390, 371, 320] {
    tab.resize(width, 800)
    for part in [".guests th button", ".guests th button svg"] {
      sorter = tab.bounding_box(css(part))
      expect not tab.bounding_boxes(css(".guests .dish-name")).any(head => head.overlaps(sorter))
    }
  }
}
