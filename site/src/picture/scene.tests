// The picture for many more parties than a browser has time to draw.
import random
import ../layout/propose
import ../parties { crowd }
import ../rules/groups
import ../rules/party { Dish, Party }
import ../rules/seating { Sitting }
import ./chart
import ./lettering
import ./tabletop
import ./tags

data Laid { party: Party, platters: List<Platter>, sittings: List<Sitting>, apparent: List<F64> }

// Up to 60 guests, with dishes of uneven popularity, of which some are switched off.
fn lay_random_party(seed: Int) -> Laid {
  var dice = random.new(seed)
  popularity = List.filled_by(5, _ => dice.float())
  var party = crowd(dice.below(61), popularity, edit dice)
  party.serve(Combo { bits: dice.below(32) | dice.below(32) })
  counts = groups.count_combos(party.guests, party.served)
  proposal = propose.propose(counts, party.served)
  platters = tabletop.served_platters(proposal.platters, party.served)
  Laid {
    party,
    platters,
    sittings: seating.seat_guests(party.guests, party.served, proposal),
    apparent: propose.apparent_counts(platters, counts),
  }
}

// Scaling can move a guest who just touches a rim by about this much.
const rounding = 1e-6

fn expect_all_visible(cast: Cast, party: Party, frame: Frame) {
  expect cast.tokens.map(token => token.guest) == party.guests
  for at, token in cast.tokens {
    expect token.combo == token.guest.likes.among(party.served) and token.radius > 0.0
    expect token.radius <= token.at.x <= frame.width - token.radius
    expect token.radius <= token.at.y <= cast.height - token.radius
    expect cast.tokens[..at].all(
      other => other.at.distance_to(token.at) > other.radius + token.radius - rounding
    )
  }
}

test "on the table, each guest is where their tastes say, and a drop there would keep them" {
  set_time_limit(120s)
  laid = lay_random_party(each(0..150))
  for frame in [wide_frame, narrow_frame] {
    top = tabletop.lay_table(laid.platters, laid.sittings, laid.party.dishes, frame)
    expect_all_visible(top.cast, laid.party, frame)
    expect top.cast.platters.map(platter => platter.slot) == laid.party.served.slots()

    plates = top.sideboard?.plates else []
    for token in top.cast.tokens {
      under =
        plates.filter(plate => plate.center.distance_to(token.at) < plate.radius + token.radius)
      expect under.size <= 1
      for plate in under {
        expect plate.group.combo == token.combo
        expect plate.center.distance_to(token.at) + token.radius <= plate.radius
      }

      for platter in top.cast.platters {
        side = if under.is_empty() and token.guest.likes.has(platter.slot) { 1.0 } else { -1.0 }
        expect side * platter.depth_of(token.at) > token.radius - rounding
      }

      expect top.combo_at(token.at) == token.combo
    }
  }
}

test "in the bars, each guest is in their own row, which is as long as its count" {
  set_time_limit(120s)
  laid = lay_random_party(each(0..150))
  for frame in [wide_frame, narrow_frame] {
    served = laid.party.dishes.filter(dish => laid.party.served.has(dish.slot))
    unfolded = chart.unfold(laid.sittings, served, laid.apparent, frame)
    expect_all_visible(unfolded.cast, laid.party, frame)
    for token in unfolded.cast.tokens { expect unfolded.combo_at(token.at, frame) == token.combo }

    for bar in unfolded.bars {
      count =
        laid.party.guests.count(guest => guest.likes.among(laid.party.served) == bar.group.combo)
      expect unfolded.cast.tokens.count(token => bar.box.has(token.at)) == count
      expect bar.box.x == unfolded.start
        and (bar.box.width / unfolded.step).is_near(F64(count), rounding)
      expect max(bar.box.x + bar.box.width, bar.apparent_end) < frame.width
    }
  }
}

test "with long names, no tag lies on another, or has its words under a face" {
  set_time_limit(120s)
  seed = each(0..150)
  are_all_wide = each(false, true)
  laid = lay_random_party(seed)
  dishes = laid.party.dishes.map(dish => {
    Dish {
      ..dish,
      name: if are_all_wide or dish.slot == seed % 5 {
        "W".repeat(30)
      } else {
        "Chicken tikka skewers"
      },
    }
  })

  for frame in [wide_frame, narrow_frame] {
    top = tabletop.lay_table(laid.platters, laid.sittings, dishes, frame)
    placed = tags.place_tags(top.cast, dishes, top.cloth)
    for at, tag in placed {
      for other in placed[..at] {
        gap = tag.center - other.center
        expect gap.x.abs() > (tag.width + other.width) / 2.0
          or gap.y.abs() > (tag.height + other.height) / 2.0
      }

      for token in top.cast.tokens {
        gap = token.at - tag.center
        across = max(0.0, gap.x.abs() - lettering.widest(tag.lines) / 2.0)
        down = max(0.0, gap.y.abs() - tags.line_pitch * F64(tag.lines.size) / 2.0)
        expect across.hypot(down) > token.radius
      }
    }
  }
}
