// Puts the fitting and the jostling together, to propose platters and seats to the seating rules.
import math { tau }
import ../rules/combo { Combo, combo_count, max_dishes }
import ../rules/geometry { Circle, Point, point_at, seat_radius }
import ../rules/groups { Counts }
import ../rules/seating { Proposal }
import ./fit
import ./regions { Platter }
import ./settle { Huddle }
import ./twins
import ./vector { Vector }

// How many of the fitted layouts are tried with guests in them, as well as the textbook one.
const finalists = 4

// Squeezing in guests who were left out may cost the areas this much accuracy, or more if they're
// still fair afterward. Beyond that, a side plate misleads less than the platters would.
const accuracy_to_spare = 0.1
const fair_accuracy = 0.55

const unloved_radius = 1.5

pub fn propose(counts: Counts, served: Combo) -> Proposal {
  best = best_attempt(twins.merge(counts))
  with_twins = Attempt {
    platters: twins.restore_platters(best.platters, counts),
    huddles: best.huddles.map(huddle => Huddle {
      ..huddle,
      combo: twins.restore_combo(huddle.combo, counts),
    }),
  }

  with_twins.proposal(served)
}

fn best_attempt(counts: Counts) -> Attempt {
  starts = fit.fit_platters(counts)[..finalists] + [fit.rosette(counts)]
  var attempts = starts.map(fitted => seat_those_who_fit(turn_to_face(fitted), counts))
  first = best_of(attempts, counts)

  // A side plate says that the circles have no room, so try harder unless that's sure to be true.
  tastes = fit.tastes_of(counts).size
  if first.left_out(counts).is_empty() or tastes > regions.most_regions(first.platters.size) {
    return first
  }

  least_accuracy = min(fair_accuracy, accuracy(first.platters, counts) - accuracy_to_spare)
  for edit attempt in attempts { attempt.squeeze_in(counts, least_accuracy) }
  if tastes <= 3 {
    attempts.push(seat_those_who_fit(turn_to_face(fit.round_table(counts)), counts))
  }

  best_of(attempts, counts)
}

// The attempt that seats the most guests, and among those the one whose areas are truest.
fn best_of(attempts: [Attempt], counts: Counts) -> Attempt {
  var best = 0
  for at, attempt in attempts {
    if attempt.score(counts) > attempts[best].score(counts) { best = at }
  }

  attempts[best]
}

data Attempt { platters: List<Platter>, huddles: List<Huddle> }

fn Attempt.score(self, counts: Counts) -> F64 {
  F64(@huddles.sum(huddle => huddle.spots.size)) + 0.99 * accuracy(@platters, counts)
}

// The huddles whose seats the rules would refuse.
fn Attempt.stuck(self) -> List<Huddle> {
  served = combo.combo_of(@platters.map(platter => platter.slot))
  proposal = @proposal(served)
  @huddles.filter(huddle => {
    spots = proposal.spots[huddle.combo.bits]
    not seating.are_good_seats(spots, huddle.combo, served, proposal.platters)
  })
}

// Guests who can't be seated bend the platters for nothing, so the smallest such group is left out
// and the rest start again.
fn seat_those_who_fit(fitted: [Platter], counts: Counts) -> Attempt {
  var invited = settle.first_seats(fitted, counts)
  loop {
    var attempt = Attempt { platters: copy fitted, huddles: copy invited }
    settle.jostle(edit attempt.platters, edit attempt.huddles, counts)
    stuck = attempt.stuck()
    smallest = stuck.min_by(huddle => huddle.spots.size) else return attempt
    invited.retain(huddle => huddle.combo != smallest.combo)
  }
}

fn Attempt.left_out(self, counts: Counts) -> List<Combo> {
  fit.tastes_of(counts).filter(taste => not @huddles.any(huddle => huddle.combo == taste))
}

// The truest areas may leave a small group no region at all. So each group that's left out, the
// largest first, barges in, and stays if the rims can give way without unseating anyone.
fn Attempt.squeeze_in(edit self, counts: Counts, least_accuracy: F64) {
  for taste in @left_out(counts).sorted_by(taste => -counts[taste.bits]) {
    var trial = copy self
    trial.huddles.push(settle.barge_in(trial.platters, taste, counts[taste.bits]))
    settle.jostle(edit trial.platters, edit trial.huddles, counts)
    if trial.stuck().is_empty() and accuracy(trial.platters, counts) >= least_accuracy {
      self = trial
    }
  }
}

// Turns a layout so that it suits a wide table and each dish is near its usual side. That keeps a
// small change from spinning the whole table.
fn turn_to_face(platters: [Platter]) -> List<Platter> {
  middle = regions.bounds_of(platters).middle()
  var best = List<Platter>(), least = F64.infinity()
  for flip in [1.0, -1.0] {
    for step in 0..36 {
      turned = platters.map(platter => {
        offset = platter.center - middle
        center = Vector { x: offset.x, y: offset.y * flip }.turned(tau * F64(step) / 36.0)
        Platter { ..platter, center }
      })

      if awkwardness(turned) < least { (least, best) = (awkwardness(turned), turned) }
    }
  }

  best
}

fn awkwardness(platters: [Platter]) -> F64 {
  size = regions.bounds_of(platters).size()
  var total = max(size.x / 1.3, size.y)
  for platter in platters {
    home = fit.home_of(platter.slot)
    total -= 0.3 * (platter.center.x * home.x + platter.center.y * home.y)
  }

  total
}

fn Attempt.proposal(self, served: Combo) -> Proposal {
  var proposal = Proposal { platters: [Circle {}; max_dishes], spots: [List<Point>(); combo_count] }
  for platter in @platters + unloved_platters(@platters, served) {
    radius = (platter.radius * F64(seat_radius)).round().to_int_clamped(0, geometry.reach)
    proposal.platters[platter.slot] = Circle {
      center: point_at(platter.center.x, platter.center.y),
      radius,
    }
  }

  for huddle in @huddles {
    proposal.spots[huddle.combo.bits] = huddle.spots.map(spot => point_at(spot.x, spot.y))
  }

  proposal
}

// A served dish that nobody likes gets a small platter, off to the right of the others.
fn unloved_platters(loved: [Platter], served: Combo) -> List<Platter> {
  bounds = regions.bounds_of(loved)
  slots = served.slots().filter(slot => not loved.any(platter => platter.slot == slot))
  List.filled_by(slots.size, at => {
    y = bounds.middle().y + 3.0 * unloved_radius * (F64(at) - F64(slots.size - 1) / 2.0)
    center = Vector { x: bounds.high.x + 2.0 * unloved_radius, y }
    Platter { slot: slots[at], center, radius: unloved_radius }
  })
}

// How many guests each region looks as if it has, if all the area stands for everyone who likes
// something.
pub fn apparent_counts(platters: [Platter], counts: Counts) -> List<F64> {
  areas = regions.region_areas(platters).map(area => max(area, 0.0))
  total = math.sum(areas)
  pleased = F64(counts[1..].sum())
  areas.map(area => if total == 0.0 { 0.0 } else { area * pleased / total })
}

// The share of the area that's in the right region, from 0 to 1.
pub fn accuracy(platters: [Platter], counts: Counts) -> F64 {
  pleased = F64(counts[1..].sum())
  if pleased == 0.0 { return 1.0 }

  var matched = 0.0
  for bits, apparent in apparent_counts(platters, counts) {
    matched += min(apparent, F64(counts[bits]))
  }

  matched / pleased
}
