import random
import test_tabs { BoundingBox, BrowserTab, css }
import ../helpers {
  Disc, carry_to_seat, discs, expect_truthful, face_of, is_inside, label_of, load, open_still_tab,
  point_at_seat,
}
import ../parties { buffet, widest_menu }
import ../rules/combo { combo_of }
import ../samples

with test_tabs

test "a guest who's dropped in a region comes to like exactly its dishes" {
  tab = open_still_tab()
  carry_to_seat(tab, "Max", "Zoe")
  expect tab.is_visible("Move Max to Tacos + Curry")
  tab.pointer_up()

  var party = samples.block_party()
  party.move_guest(26, combo_of([0, 1]))
  expect_truthful(tab, party)
  expect tab.count(css(".picked")) == 0
}

test "a move keeps a guest's liking for dishes that are off the table" {
  tab = open_still_tab()
  tab.click("Serve Pie")
  carry_to_seat(tab, "June", "Ana")
  tab.pointer_up()
  tab.click("Serve Pie")
  expect label_of(tab, "June") == "June: Tacos + Pie"
}

test "a guest can be dropped on a side plate, on the bare cloth or on a bar" {
  tab = open_still_tab()
  carry_to_seat(tab, "Ana", "Eli")
  tab.pointer_up()
  expect label_of(tab, "Ana") == "Ana: Tacos + Salad + Pie"

  point_at_seat(tab, "Ben")
  tab.pointer_down()
  tab.point_at(css("#stage"), 12.0, 12.0)
  tab.pointer_up()
  expect label_of(tab, "Ben") == "Ben: None of these"

  tab.click("Unfold into bars")
  carry_to_seat(tab, "Ben", "Fern")
  tab.pointer_up()
  expect label_of(tab, "Ben") == "Ben: Salad"
}

test "a drag that's called off, or that ends off the table, changes nothing" {
  tab = open_still_tab()
  carry_to_seat(tab, "Max", "Zoe")
  tab.press("escape")
  tab.pointer_up()

  carry_to_seat(tab, "Max", "Zoe")
  tab.point_at(css("h1"), 5.0, 5.0)
  expect tab.is_visible("There's no seat here.")
  tab.pointer_up()

  expect tab.is_disabled("Undo")
  expect_truthful(tab, samples.block_party())
}

test "a held guest is let go when a key or another tab changes the table" {
  tab = open_still_tab()
  tab.click("Serve Pie")
  carry_to_seat(tab, "Max", "Zoe")
  expect tab.count(css(".carried")) == 1
  if each(true, false) {
    tab.press("ctrl+z")
  } else {
    tab.store(:local, "party", tab.stored(:local, "party").map(text => text.replace("Max", "Nia")))
  }

  expect tab.count(css(".carried")) == 0
}

const no_seat = "There's no seat here."

fn pick_up(tab: BrowserTab, name: Str) {
  tab.hover(face_of(name))
  tab.pointer_down()
}

fn point_at_middle(tab: BrowserTab, target: Str) {
  box = tab.bounding_box(target)
  tab.point_at(target, box.width / 2.0, box.height / 2.0)
}

test "a drop on a dish's tag is called off, and the caption says so first" {
  tab = open_still_tab()
  for slot in 0..5 {
    pick_up(tab, "Lou")
    point_at_middle(tab, css(".tag.dish-{slot} rect"))
    expect tab.is_visible(no_seat)
    tab.pointer_up()
    expect label_of(tab, "Lou") == "Lou: Tacos + Curry + Dumplings"
    expect tab.is_disabled("Undo")
  }
}

test "a drop on the caption in a short window is called off, though the bare cloth takes one" {
  set_time_limit(120s)
  tab = open_still_tab()
  tab.resize(1000, 650)
  for unfold in ["Unfold into bars", "Fold into platters"] {
    pick_up(tab, "Priya")
    point_at_middle(tab, css(".caption .words"))
    expect tab.is_visible(no_seat)
    tab.pointer_up()
    expect label_of(tab, "Priya") == "Priya: Curry" and tab.is_disabled("Undo")
    tab.click(unfold)
  }

  pick_up(tab, "Priya")
  tab.point_at(css("#stage"), 12.0, 12.0)
  tab.pointer_up()
  expect label_of(tab, "Priya") == "Priya: None of these"
}

// Points at a place that's given in the window's pixels.
fn point_in_window(tab: BrowserTab, x: F64, y: F64) {
  tab.point_at(css("html"), x, y - tab.bounding_box(css("html")).y)
}

test "wherever a guest is carried, they're offered just the place that the host can see there" {
  set_time_limit(180s)
  (width, height) = each((1280, 800), (1000, 650), (700, 480))
  var dice = random.new(width)
  tab = open_still_tab()
  tab.resize(width, height)
  tab.click("Copy link")
  pick_up(tab, "Priya")

  stage = tab.bounding_box(css("#stage"))
  cloth = BoundingBox {
    ..stage,
    width: tab.bounding_box(css(".sideboard")).x - stage.x,
    height: min(stage.height, F64(height) - stage.y),
  }

  // A tag's box leaves out the half of its outline that's outside it.
  overhang = 1.25 * stage.width / 860.0
  tags = tab.bounding_boxes(css(".tag rect")).map(box => BoundingBox {
    x: box.x - overhang,
    y: box.y - overhang,
    width: box.width + 2.0 * overhang,
    height: box.height + 2.0 * overhang,
  })

  covers =
    (tags + tab.bounding_boxes(css("div.caption, .toast"))).filter(box => box.overlaps(cloth))
  platters = discs(tab, ".glaze")
  for area in covers + List.filled(25, cloth) {
    x = (area.x + area.width * (0.05 + 0.9 * dice.float())).round()
    y = min((area.y + area.height * (0.05 + 0.9 * dice.float())).round(), F64(height - 1))
    point_in_window(tab, x, y)

    liked = samples.block_party().dishes
      .filter(dish => platters[dish.slot].contains(Disc { x, y, radius: 0.0 }))
      .map(dish => "{dish.name}")
    if covers.any(cover => is_inside(BoundingBox { x, y, width: 0.0, height: 0.0 }, cover)) {
      expect tab.is_visible(no_seat)
    } else {
      place = if liked.is_empty() { "None of these" } else { liked.join(" + ") }
      expect tab.is_visible("Move Priya to {place}")
    }
  }
}

test "a caption that grows under the pointer, to name a place, doesn't take a drop" {
  set_time_limit(120s)
  tab = open_still_tab()
  load(tab, buffet(widest_menu))
  tab.resize(700, 700)
  highest = discs(tab, ".guest .skin").min_by(face => face.y) else panic("there are guests")
  point_in_window(tab, highest.x, highest.y)
  tab.pointer_down()
  point_in_window(tab, 2.0, 2.0)
  y = tab.bounding_box(css("div.caption")).y - 3.0
  for x in 100..600 by 50 {
    point_in_window(tab, F64(x), y)
    expect tab.is_visible(no_seat) or tab.bounding_box(css("div.caption")).y > y
  }
}

test "a mouse that moves under six pixels has clicked a face, and one that moves more carries it" {
  (pixels, is_click) = each((5.0, true), (7.0, false))
  tab = open_still_tab()
  face = tab.bounding_box(face_of("Gus"))
  (x, y) = ((face.x + face.width / 2.0).round(), (face.y + face.height / 2.0).round())
  point_in_window(tab, x, y)
  tab.pointer_down()
  point_in_window(tab, x + pixels, y)
  expect tab.is_visible("Move Gus to Pie") != is_click
  tab.pointer_up()
  expect tab.is_visible("Gus likes") == is_click and tab.is_disabled("Undo")
}
