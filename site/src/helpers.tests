// What the page's tests share: ways to work the page, and to read it back. The picture is measured
// as Chromium has drawn it, without any of the code that laid it out.
import json
import test_tabs { BoundingBox, BrowserTab, css, open_blank_tab }
import ./picture/wording { nickname }
import ./rules/party { Party }

// A tab in which nothing glides, so that everything can be measured at once.
pub fn open_still_tab(address: Str = "/", has_touch: Bool = false) -> BrowserTab {
  tab = open_blank_tab()
  if has_touch { tab.add_touch_screen() }
  tab.set_reduced_motion(true)
  tab.resize(1280, 800)
  tab.visit(address)
  tab
}

pub fn load(tab: BrowserTab, party: Party) {
  tab.store(:local, "party", json.encode(party))
  tab.reload()
}

// Chooses an item under New potluck.
pub fn choose_potluck(tab: BrowserTab, item: Str) {
  tab.click("New potluck")
  tab.click(item)
}

pub fn enter(tab: BrowserTab, field: Str, text: Str) {
  tab.type(field, text)
  tab.press("enter")
}

pub fn is_inside(inner: BoundingBox, outer: BoundingBox) -> Bool {
  outer.x <= inner.x <= outer.x + outer.width - inner.width
    and outer.y <= inner.y <= outer.y + outer.height - inner.height
}

pub data Disc { x: F64, y: F64, radius: F64 }

pub fn Disc.gap_to(self, other: Disc) -> F64 { (@x - other.x).hypot(@y - other.y) }
pub fn Disc.contains(self, other: Disc) -> Bool { @gap_to(other) + other.radius <= @radius }
pub fn Disc.is_clear_of(self, other: Disc) -> Bool { @gap_to(other) >= @radius + other.radius }

pub fn discs(tab: BrowserTab, selector: Str) -> List<Disc> {
  if tab.count(css(selector)) == 0 { return [] }
  tab.bounding_boxes(css(selector)).map(box => {
    Disc { x: box.x + box.width / 2.0, y: box.y + box.height / 2.0, radius: box.width / 2.0 }
  })
}

pub fn face_of(name: Str) -> Text { css(".guest[aria-label^=\"{name}:\"]") }

// What a screen reader says of a guest's one face, such as "Ben: Tacos + Curry".
pub fn label_of(tab: BrowserTab, name: Str) -> Text { tab.name_of(face_of(name)) }

pub fn labels_of(tab: BrowserTab, names: [Str]) -> List<Text> {
  names.map(name => label_of(tab, name))
}

// Moves the pointer to a guest's seat, by way of the stage so that it doesn't matter who's on top.
pub fn point_at_seat(tab: BrowserTab, name: Str) {
  (seat, stage) = (tab.bounding_box(face_of(name)), tab.bounding_box(css("#stage")))
  tab.point_at(
    css("#stage"),
    seat.x + seat.width / 2.0 - stage.x,
    seat.y + seat.height / 2.0 - stage.y,
  )
}

// Leaves the button down.
pub fn carry_to_seat(tab: BrowserTab, name: Str, neighbor: Str) {
  point_at_seat(tab, name)
  tab.pointer_down()
  point_at_seat(tab, neighbor)
}

// Each side plate's count and label.
pub fn side_labels(tab: BrowserTab) -> List<Text> {
  List.filled_by(tab.count(css(".side-plate")), at => {
    tab.texts(css(".side-plate:nth-of-type({at + 1}) text")).join(" ")
  })
}

// Checks that the page shows each of the party's guests once, in the frame, clear of all the
// others, and either inside exactly the served platters that they like or on a side plate that
// names them.
pub fn expect_truthful(tab: BrowserTab, party: Party) {
  served = party.dishes.filter(dish => party.served.has(dish.slot))
  expect tab.texts(css(".guest text")) == party.guests.map(guest => nickname(guest.name))
  expect tab.count(css(".platter")) == served.size

  platters = served.flat_map(dish => discs(tab, ".platter.dish-{dish.slot} .glaze"))
  (faces, plates, labels) = (discs(tab, ".guest .skin"), discs(tab, ".saucer"), side_labels(tab))
  stage = tab.bounding_box(css("#stage"))
  for circle in platters + plates + faces { expect is_within(circle, stage) }

  for at, guest in party.guests {
    face = faces[at]
    expect faces[..at].all(other => other.is_clear_of(face))

    if plates.find_where(plate => plate.contains(face)) is some(plate) {
      liked = served.filter(dish => guest.likes.has(dish.slot)).map(dish => dish.name)
      label = if liked.is_empty() { "None of these" } else { liked.join(" + ") }
      expect labels[plate] == "{faces.count(other => plates[plate].contains(other))} {label}"
      expect platters.all(platter => platter.is_clear_of(face))
      continue
    }

    for index, dish in served {
      expect platters[index].contains(face) == guest.likes.has(dish.slot)
      expect platters[index].is_clear_of(face) != guest.likes.has(dish.slot)
    }
  }
}

fn is_within(circle: Disc, box: BoundingBox) -> Bool {
  box.x + circle.radius <= circle.x <= box.x + box.width - circle.radius
    and box.y + circle.radius <= circle.y <= box.y + box.height - circle.radius
}
