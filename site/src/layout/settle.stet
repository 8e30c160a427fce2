// Finds seats among fitted platters. A region can have the right area and still be too thin to sit
// in, so the guests jostle for room, and the rims give way to them. Lengths here are in seat radii.
import ../rules/combo { Combo, combo_count }
import ../rules/groups { Counts }
import ./fit
import ./regions { Platter }
import ./vector { Vector }

pub data Huddle { combo: Combo, spots: List<Vector> }

// How far a guest must be from a rim and from a neighbor. These leave a margin over what the rules
// ask for, which covers the rim's thickness and lets the jostling stop short of perfect.
const rim_room = 1.16
const elbow_room = 2.12
const slack = 0.06

// How far a guest would like to be from them.
const rim_comfort = 1.7
const elbow_comfort = 3.0

// How much of a shove the platter takes, where the guest takes the rest.
const give = 0.12

// Platters with nearly the same fans are kept this different, so that both rims show.
const rim_gap = 0.25

const easy_rounds = 70
const strict_rounds = 50
const grid_size = 56

// First guesses at seats. A combination that has no region gets no huddle.
pub fn first_seats(platters: [Platter], counts: Counts) -> List<Huddle> {
  var samples = [List<Sample>(); combo_count]
  for at in grid_over(platters) {
    samples[regions.combo_at(platters, at).bits].push(Sample { at, room: room_at(at, platters) })
  }

  var huddles = List<Huddle>()
  for bits in 1..combo_count {
    if counts[bits] == 0 or samples[bits].is_empty() { continue }
    huddles.push(Huddle {
      combo: Combo { bits },
      spots: roomiest(edit samples[bits], counts[bits]),
    })
  }

  huddles
}

// A huddle for a combination that may have no region, on the spot where it's least out of place.
pub fn barge_in(platters: [Platter], combo: Combo, count: Size) -> Huddle {
  var best = Sample { at: Vector {}, room: -F64.infinity() }
  for at in grid_over(platters) {
    var room = F64.infinity()
    for platter in platters {
      room = min(room, side_of(platter, combo) * platter.depth_of(at))
    }

    if room > best.room { best = Sample { at, room } }
  }

  // Guests on the very same spot would only part along one line.
  Huddle { combo, spots: List.filled_by(count, at => best.at + vector.heading(F64(at)) * 0.5) }
}

// It's 1 if the combination belongs inside the platter, and -1 if it belongs outside.
fn side_of(platter: Platter, combo: Combo) -> F64 {
  if combo.has(platter.slot) { 1.0 } else { -1.0 }
}

// A point of a region, with the radius of the free space round it.
data Sample { at: Vector, room: F64 }

fn room_at(point: Vector, platters: [Platter]) -> F64 {
  var room = F64.infinity()
  for platter in platters { room = min(room, platter.depth_of(point).abs()) }
  room
}

fn grid_over(platters: [Platter]) -> List<Vector> {
  bounds = regions.bounds_of(platters)
  step = bounds.size() * (1.0 / F64(grid_size))
  List.filled_by(grid_size * grid_size, at => {
    (column, row) = (F64(at % grid_size) + 0.5, F64(at / grid_size) + 0.5)
    bounds.low + Vector { x: step.x * column, y: step.y * row }
  })
}

// Seats guests one at a time, each wherever there's the most room left.
fn roomiest(edit samples: List<Sample>, count: Size) -> List<Vector> {
  var spots = List<Vector>()
  for _ in 0..count {
    var best = samples[0]
    for sample in samples {
      if sample.room > best.room { best = sample }
    }

    spots.push(best.at)
    for edit sample in samples {
      sample.room = min(sample.room, sample.at.distance_to(best.at) - 1.0)
    }
  }

  spots
}

pub fn jostle(edit platters: List<Platter>, edit huddles: List<Huddle>, counts: Counts) {
  // Comfort and true areas count for less each round, until only having a seat matters.
  for round in 0..easy_rounds {
    ease = 1.0 - F64(round) / F64(easy_rounds)
    fit.nudge(edit platters, counts, 0.1 * ease)
    shuffle_about(edit platters, edit huddles, ease)
  }

  // A larger table has more room everywhere, and its areas are just as true.
  for _ in 0..strict_rounds {
    if huddles.all(huddle => has_room(huddle, platters)) { return }
    enlarge(edit platters, edit huddles, 1.008)
    shuffle_about(edit platters, edit huddles, 0.0)
  }
}

fn has_room(huddle: Huddle, platters: [Platter]) -> Bool {
  for at, spot in huddle.spots {
    if regions.combo_at(platters, spot) != huddle.combo { return false }
    if room_at(spot, platters) < rim_room - slack { return false }
    if huddle.spots[..at].any(other => spot.distance_to(other) < elbow_room - slack) {
      return false
    }
  }

  true
}

fn enlarge(edit platters: List<Platter>, edit huddles: List<Huddle>, factor: F64) {
  for edit platter in platters {
    platter.center *= factor
    platter.radius *= factor
  }

  for edit huddle in huddles { huddle.spots = huddle.spots.map(spot => spot * factor) }
}

fn shuffle_about(edit platters: List<Platter>, edit huddles: List<Huddle>, ease: F64) {
  tell_apart(edit platters)
  for edit huddle in huddles {
    spread_out(edit huddle.spots, ease)
    for edit spot in huddle.spots {
      for edit platter in platters { clear_rim(edit spot, edit platter, huddle.combo, ease) }
    }
  }
}

// Guests in different huddles have a rim between them, so only those in the same one can collide.
fn spread_out(edit spots: List<Vector>, ease: F64) {
  for later in 0..spots.size {
    for earlier in 0..later {
      offset = spots[later] - spots[earlier]
      if offset.x.abs() > elbow_comfort or offset.y.abs() > elbow_comfort { continue }
      distance = offset.length()
      shove = max(0.0, elbow_room - distance) + 0.2 * ease * max(0.0, elbow_comfort - distance)
      spots[later] += offset.direction() * (shove / 2.0)
      spots[earlier] -= offset.direction() * (shove / 2.0)
    }
  }
}

// Moves a guest away from a platter's rim, to the side where they belong.
fn clear_rim(edit spot: Vector, edit platter: Platter, combo: Combo, ease: F64) {
  side = side_of(platter, combo)
  room = side * platter.depth_of(spot)
  if room >= rim_comfort { return }

  away = (platter.center - spot).direction() * side
  shove = max(0.0, rim_room - room)
  spot += away * (shove * (1.0 - 2.0 * give) + 0.15 * ease * (rim_comfort - max(room, rim_room)))
  platter.center -= away * (shove * give)
  platter.radius += side * shove * give
}

fn tell_apart(edit platters: List<Platter>) {
  for later in 0..platters.size {
    for earlier in 0..later {
      (one, other) = (platters[earlier], platters[later])
      gap = one.center.distance_to(other.center) + (one.radius - other.radius).abs()
      larger = if one.radius > other.radius { earlier } else { later }
      platters[larger].radius += max(0.0, rim_gap - gap)
    }
  }
}
