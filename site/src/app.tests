import test_tabs { css, open_tab }
import ./helpers { discs, expect_truthful, face_of, load, open_still_tab, side_labels }
import ./rules/combo { Combo }
import ./samples

with test_tabs

test "everyone is seated truthfully, whichever dishes are switched off" {
  set_time_limit(120s)
  tab = open_still_tab()
  var party = samples.block_party()

  // Gray code visits all 32 settings by flipping one switch at a time.
  for step in 0..32 {
    wanted = Combo { bits: 31 - (step ^ (step >> 1)) }
    for dish in party.dishes {
      if wanted.has(dish.slot) != party.served.has(dish.slot) { tab.click("Serve {dish.name}") }
    }

    party.serve(wanted)
    expect_truthful(tab, party)
  }
}

test "a switch counts its dish's fans, and those left with nothing get a plate that says so" {
  tab = open_tab("/")
  expect tab.texts(css(".dish-switch small"))
    == ["12 fans", "11 fans", "9 fans", "8 fans", "6 fans"]
  for dish in ["Salad", "Dumplings", "Pie"] { tab.click("Serve {dish}") }
  expect side_labels(tab) == ["10 None of these"]
}

test "each platter's tag names its dish, is tied to its rim, and hides nobody" {
  tab = open_still_tab()
  for (slot, name) in [
    (0, "🌮 Tacos"), (1, "🍛 Curry"), (2, "🥗 Salad"), (3, "🥟 Dumplings"), (4, "🥧 Pie"),
  ] {
    expect tab.texts(css(".tag.dish-{slot}")) == [name]
    (knot, platter) =
      (discs(tab, ".string.dish-{slot} circle")[0], discs(tab, ".dish-{slot} .glaze")[0])
    expect (knot.gap_to(platter) - platter.radius).abs() < 3.0

    tag = tab.bounding_box(css(".tag.dish-{slot} rect"))
    expect not tab.bounding_boxes(css(".guest text")).any(text => text.overlaps(tag))
  }
}

test "every string is drawn before every tag, so none can be over a tag's words" {
  tab = open_tab("/")
  expect tab.count(css(".string line")) == 5 and tab.count(css(".string ~ .tag")) == 5
  expect tab.count(css(".tag ~ .string, .tag line")) == 0
}

test "only the regions where nobody sits are hatched" {
  tab = open_tab("/")
  expect tab.count(css(".region:not(.vacant)")) == 12 and tab.count(css(".vacant")) > 0
  for dish in ["Salad", "Dumplings", "Pie"] { tab.click("Serve {dish}") }
  expect tab.count(css(".region")) == 3 and tab.count(css(".vacant")) == 0
}

test "dishes with the same fans share a rim in stripes, and the picture is exact" {
  party = samples.party_of(
    [("🌮", "Tacos"), ("🍛", "Curry"), ("🥗", "Salad")],
    [("Al Bo Cy Di Ed Flo", [1]), ("Gil Hal Ida Jo", [0, 2]), ("Kai", [0, 1, 2])],
  )
  tab = open_still_tab()
  load(tab, party)
  expect_truthful(tab, party)
  expect tab.is_visible("The areas are about 100% right.") and tab.count(css(".vacant")) == 0

  [tacos, curry, salad] = discs(tab, ".glaze") else panic("three dishes are served")
  expect tacos == salad and curry.radius > 1.15 * tacos.radius

  rims = ["dish-0", "dish-1", "dish-2"].map(dish => css(".{dish} .glaze"))
  expect rims.map(rim => tab.attribute(rim, "stroke-dasharray") else "")
    == ["18 18", "none", "18 18"]
  expect rims.map(rim => tab.attribute(rim, "stroke-dashoffset") else "") == ["0", "0", "-18"]
}

test "every tooltip is on a control, so that the keyboard's focus shows it too" {
  tab = open_still_tab()
  tab.click(face_of("Gus"))
  tab.click(each("Best pair", "Guests (26)", "Menu (5)"))
  expect tab.count(css("[data-tip]")) >= 7
  expect tab.count(css("[data-tip]:not(button, input, textarea, [tabindex='0'])")) == 0
}
