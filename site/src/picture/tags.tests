import random
import ../layout/propose
import ../parties { crowd }
import ../rules/groups
import ../rules/party { Party }
import ../rules/seating
import ../samples
import ./tabletop

const long_names = [
  "Chicken tikka masala",
  "Chicken tikka skewers",
  "Tabbouleh",
  "Pierogi",
  "MAMMA MIA WOW MEATBALLS",
]

fn party_of_thirty(seed: Int) -> Party {
  var dice = random.new(seed)
  popularity = List.filled_by(5, _ => if seed % 2 == 0 { 0.5 } else { dice.float() })
  crowd(30, popularity, edit dice)
}

test "on a phone, no tag's string runs through another's words" {
  set_time_limit(120s)
  seed = each(0..=200)
  var party = if seed == 0 { samples.block_party() } else { party_of_thirty(seed) }
  for slot in 0..5 { party.rename_dish(slot, long_names[slot]) }
  proposal = propose.propose(groups.count_combos(party.guests, party.served), party.served)
  top = tabletop.lay_table(
    tabletop.served_platters(proposal.platters, party.served),
    seating.seat_guests(party.guests, party.served, proposal),
    party.dishes,
    scene.narrow_frame,
  )

  placed = place_tags(top.cast, party.dishes, top.cloth)
  for tag in placed {
    for other in placed.filter(other => other.dish != tag.dish) {
      for step in 0..=100 {
        gap = tag.knot + (tag.center - tag.knot) * (F64(step) / 100.0) - other.center
        expect gap.x.abs() > lettering.widest(other.lines) / 2.0 + 1.0
          or gap.y.abs() > line_pitch * F64(other.lines.size) / 2.0 + 3.0
      }
    }
  }
}
