import test_tabs { BrowserTab, css, open_tab }
import ../helpers { Disc, discs, load, open_still_tab }
import ../rules/party { Party }
import ../samples

with test_tabs

// How right the drawn areas are, in percent, found by counting the points of a grid. It takes every
// dish to be served, and in its own slot.
fn measured_percent(tab: BrowserTab, party: Party) -> F64 {
  (platters, stage) = (discs(tab, ".glaze"), tab.bounding_box(css("#stage")))
  var points = [0; 32]
  for row in 0..300 {
    for column in 0..300 {
      point = Disc {
        x: stage.x + stage.width * F64(column) / 300.0,
        y: stage.y + stage.height * F64(row) / 300.0,
        radius: 0.0,
      }

      var bits = 0
      for slot, platter in platters {
        if platter.contains(point) { bits += 1 << slot }
      }

      points[bits] += 1
    }
  }

  pleased = party.guests.count(guest => not guest.likes.is_empty())
  var right = 0.0
  for bits in 1..32 {
    guests = party.guests.count(guest => guest.likes.bits == bits)
    right += min(F64(points[bits]) / F64(points[1..].sum()), F64(guests) / F64(pleased))
  }

  100.0 * right
}

test "the areas on the screen are as right as the caption says, and it warns when they're poor" {
  set_time_limit(120s)
  unloved = samples.party_of([("🥧", "Pie"), ("🐟", "Eel")], [("Ana Bo", [0]), ("Cy", [])])
  tab = open_still_tab()
  for (party, least) in [
    (samples.block_party(), 75.0),
    (samples.family_dinner(), 98.0),
    (samples.one_of_each(), 65.0),
    (unloved, 75.0),
  ] {
    load(tab, party)
    (_, some(note)) = tab.texts(css(".caption span"))[0].cut_text("The areas are about ")
      else panic("no figure is given")
    stated = note.cut('%').0.to_float() else panic("the figure isn't a number")
    measured = measured_percent(tab, party)
    expect (stated - measured).abs() < 1.0 and measured > least
    expect note.ends_with("so count the faces.") == (stated < 95.0)
  }
}

test "the caption admits to side plates only when circles are the reason" {
  tab = open_tab("/")
  expect tab.has_text(css(".caption [role=status]"), "They have no room for 1 guest.")
  for dish in ["Salad", "Dumplings", "Pie"] { tab.click("Serve {dish}") }
  expect tab.is_visible("These circles have a place for every taste.")
  for dish in ["Tacos", "Curry"] { tab.click("Serve {dish}") }
  expect tab.is_visible("The table is bare.")
}
