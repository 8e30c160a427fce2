// Fingers on the picture, on a phone.
import random
import test_tabs { BrowserTab, css, wait }
import ./helpers { Disc, discs, face_of, label_of, open_still_tab }

with test_tabs

fn open_phone() -> BrowserTab {
  tab = open_still_tab(has_touch: true)
  tab.resize(390, 800)
  tab
}

fn disc_of(tab: BrowserTab, name: Str) -> Disc {
  discs(tab, ".guest[aria-label^=\"{name}:\"] .skin")[0]
}

fn scrolled(tab: BrowserTab) -> F64 { -tab.bounding_box(css("html")).y }

// These two take the window's pixels.
fn touch(tab: BrowserTab, x: F64, y: F64, finger: Int = 1) {
  tab.finger_down(css("html"), x, y + scrolled(tab), finger: finger)
}

fn slide(tab: BrowserTab, x: F64, y: F64, finger: Int = 1) {
  tab.finger_move(css("html"), x, y + scrolled(tab), finger: finger)
}

fn expect_untouched(tab: BrowserTab) {
  expect tab.is_disabled("Undo") and tab.stored(:local, "party") is none
  expect tab.count(css(".guest-card, .lifted, .carried")) == 0
}

test "a pinch with a finger on a face changes nothing" {
  tab = open_phone()
  Disc { x, y, .. } = disc_of(tab, "Ben")
  touch(tab, x, y)
  touch(tab, x + 40.0, y + 40.0, finger: 2)
  slide(tab, x - 42.0, y - 42.0)
  slide(tab, x + 82.0, y + 82.0, finger: 2)
  for finger in [1, 2] { tab.finger_up(finger: finger) }
  expect label_of(tab, "Ben") == "Ben: Tacos + Curry"
  expect_untouched(tab)
}

test "a swipe that starts on a face scrolls the page, and changes nothing" {
  tab = open_phone()
  Disc { x, y, .. } = disc_of(tab, "Ben")
  touch(tab, x, y)
  slide(tab, x, y - 150.0)
  tab.finger_up()
  expect scrolled(tab) > 100.0
  expect_untouched(tab)
}

test "a finger that rests on a face lifts it, and carries it without scrolling" {
  tab = open_phone()
  expect tab.has_text(css(".masthead p"), "holding a guest")
  (ben, fern) = (disc_of(tab, "Ben"), disc_of(tab, "Fern"))
  touch(tab, ben.x, ben.y)
  wait(300ms)
  expect disc_of(tab, "Ben") == ben
  wait(200ms)
  expect disc_of(tab, "Ben").radius > 1.5 * ben.radius

  slide(tab, ben.x, ben.y - 80.0)
  slide(tab, fern.x, fern.y)
  tab.finger_up()
  expect scrolled(tab) == 0.0 and label_of(tab, "Ben") == "Ben: Salad"
  expect tab.texts(css(".dish-switch small"))
    == ["11 fans", "10 fans", "10 fans", "8 fans", "6 fans"]
  expect tab.count(css(".guest-card, .lifted, .carried")) == 0
}

test "a finger can drag a guest, and a touch that's interrupted puts them back" {
  tab = open_still_tab(has_touch: true)
  tab.finger_down(face_of("Max"), 25.0, 25.0)
  wait(500ms)
  tab.finger_move(face_of("Zoe"), 25.0, 25.0)
  expect tab.count(css(".carried")) == 1
  tab.cancel_touch()
  expect tab.count(css(".carried")) == 0 and tab.is_disabled("Undo")

  tab.finger_down(face_of("Max"), 25.0, 25.0)
  wait(500ms)
  tab.finger_move(face_of("Fern"), 25.0, 25.0)
  tab.finger_up()
  expect label_of(tab, "Max") == "Max: Salad"
}

test "a tap opens a guest's card, even if the card then lies under the finger, and another closes it" {
  tab = open_phone()
  tab.tap(face_of("Ben"))
  expect tab.is_visible("Ben likes")
  (box, ben) = (tab.bounding_box("Likes Tacos"), disc_of(tab, "Ben"))
  below_box = 800.0 - box.y - box.height / 2.0
  tab.tap(face_of("Ben"))
  expect_untouched(tab)

  tab.resize(390, (ben.y + below_box).to_int_clamped(0, 800))
  tab.tap(face_of("Ben"))
  expect tab.is_visible("Ben likes") and tab.is_disabled("Undo")
  expect tab.bounding_box(css("div.caption")).y < ben.y
}

test "no swipe changes the party, however slow it is and however long it then rests" {
  set_time_limit(180s)
  var dice = random.new(each(0..2))
  tab = open_phone()
  for _ in 0..6 {
    faces = discs(tab, ".guest .skin").filter(face => 100.0 < face.y < 700.0)
    Disc { x, y, .. } = faces[dice.below(faces.size)]
    (across, down) = [(0.0, -1.0), (0.0, 1.0), (1.0, 0.0), (-0.6, 0.8)][dice.below(4)]
    touch(tab, x, y)
    wait(100ms * dice.below(3))
    for far in [12.0, 24.0, 40.0] {
      slide(tab, x + across * far, y + down * far)
      wait(250ms * dice.below(3))
    }

    tab.finger_up()
    expect_untouched(tab)
  }
}

type Arrival = before_it | while_resting | once_lifted | once_carried

test "a second finger calls the move off, wherever and whenever it lands, and whichever lifts first" {
  set_time_limit(180s)
  arrival = each(Arrival.all)
  tab = open_phone()
  (ben, fern) = (disc_of(tab, "Ben"), disc_of(tab, "Fern"))
  for at, place in [
    "h1",
    "[aria-label=Undo]",
    ".dish-switch.dish-4",
    "[aria-label^='Gus:'] .skin",
  ] {
    other = discs(tab, place)[0]
    (x, y) = (other.x, other.y)
    is_second_brief = (at + Int(arrival)) % 2 == 0
    if arrival == :before_it { touch(tab, x, y, finger: 2) }
    touch(tab, ben.x, ben.y)
    if arrival == :while_resting { touch(tab, x, y, finger: 2) }
    if is_second_brief and arrival is :before_it | :while_resting { tab.finger_up(finger: 2) }
    wait(500ms)
    if arrival == :once_lifted { touch(tab, x, y, finger: 2) }
    if is_second_brief and arrival == :once_lifted { tab.finger_up(finger: 2) }
    slide(tab, fern.x, fern.y)
    if arrival == :once_carried { touch(tab, x, y, finger: 2) }
    if is_second_brief and arrival == :once_carried { tab.finger_up(finger: 2) }
    tab.finger_up()
    if not is_second_brief { tab.finger_up(finger: 2) }
    expect_untouched(tab)
    tab.reload()
  }
}

test "a swipe from a face doesn't end a rename, but a tap on one does, and opens its card" {
  tab = open_still_tab(has_touch: true)
  tab.click("Guests (26)")
  tab.type("Name of Max", "Maxine")
  Disc { x, y, .. } = disc_of(tab, "Ben")
  touch(tab, x, y)
  slide(tab, x, y - 150.0)
  tab.finger_up()
  expect_untouched(tab)

  tab.tap(face_of("Ben"))
  expect tab.is_visible("Ben likes") and tab.is_visible(face_of("Maxine"))
}

test "a name that's still being typed isn't entered by a finger's move" {
  tab = open_still_tab(has_touch: true)
  tab.click("Guests (26)")
  tab.type("Name of Max", "Maxi")
  tab.finger_down(face_of("Ben"), 25.0, 25.0)
  wait(500ms)
  tab.finger_move(face_of("Fern"), 25.0, 25.0)
  tab.finger_up()
  expect label_of(tab, "Ben") == "Ben: Salad" and tab.value("Name of Max") == "Maxi"
}
