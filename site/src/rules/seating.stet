// Decides who sits where. The layout code is free to be clever and approximate, because all that it
// can do is propose. A group gets its proposed seats only if they tell the truth, and otherwise it
// gets a side plate.
import math { tau }
import ./combo { Combo, Slot, combo_count, max_dishes }
import ./geometry { Circle, Point }
import ./groups { Group }
import ./party { Guest }

pub data Proposal {
  // There's a circle for each slot, but only those of the served dishes count.
  platters: [Circle; max_dishes],
  // The seats for each combination, by its bits.
  spots: [List<Point>; combo_count],
}

// Where one group sits. `spots` has a seat for each of its guests, in the same order.
pub data Sitting {
  group: Group,
  spots: List<Point>,
  // A side plate is labeled with the group's combination, and its spots are measured from its
  // center.
  side_plate: Circle?,
}

pub spec fn Sitting.seats_for(self, guest: Guest) -> Int { groups.times_in(@group.guests, guest) }

pub fn seat_guests(guests: [Guest], served: Combo, proposal: Proposal) -> List<Sitting> {
  // Every guest is in exactly one sitting, and has one seat in it.
  claim result.map(sitting => sitting.group) == groups.group_guests(guests, served)
  claim every guest in guests {
    result.count(sitting => sitting.group.guests.has(guest)) == 1
  }

  // The same, in the terms that the picture's claims use.
  claim every guest: Guest {
    result.sum(sitting => sitting.seats_for(guest)) == groups.times_in(guests, guest)
  }

  claim every sitting in result { sitting.spots.size == sitting.group.guests.size }

  claim every sitting in result { is_truthful(sitting, served, proposal.platters) }

  // A group that likes something is only set aside if its proposed seats wouldn't do.
  claim every sitting in result {
    (sitting.side_plate is none) == has_fair_seats(sitting.group, served, proposal)
  }

  groups.group_guests(guests, served).map(group => seat_group(group, served, proposal))
}

// Each guest is wholly inside the served platters that they like and wholly outside the others, or
// else is wholly on a side plate whose label says just what they like.
spec fn is_truthful(sitting: Sitting, served: Combo, platters: [Circle; max_dishes]) -> Bool {
  every at, guest in sitting.group.guests {
    spot = sitting.spots[at]
    if sitting.side_plate is some(plate) {
      plate.holds(spot) and groups.describes(sitting.group.combo, guest, served)
    } else {
      every slot: Slot {
        not served.has(slot)
          or if guest.likes.has(slot) {
            platters[slot].holds(spot)
          } else {
            platters[slot].avoids(spot)
          }
      }
    }
  }
}

// The group likes something, and is offered a seat each, in its own region and with room for all.
spec fn has_fair_seats(group: Group, served: Combo, proposal: Proposal) -> Bool {
  spots = proposal.spots[group.combo.bits]
  (any slot: Slot { group.combo.has(slot) })
    and spots.size == group.guests.size
    and (every spot in spots { belongs_at(spot, group.combo, served, proposal.platters) })
    and every j in 0..spots.size {
      every i in 0..j { geometry.are_apart(spots[i], spots[j]) }
    }
}

spec fn belongs_at(
  spot: Point,
  combo: Combo,
  served: Combo,
  platters: [Circle; max_dishes],
) -> Bool {
  every slot: Slot {
    not served.has(slot)
      or if combo.has(slot) { platters[slot].holds(spot) } else { platters[slot].avoids(spot) }
  }
}

// Nobody among the platters can hide behind someone else, whether or not they're in the same group.
pub proof fn nobody_overlaps(
  guests: [Guest],
  served: Combo,
  proposal: Proposal,
  one: Size,
  i: Size,
  other: Size,
  j: Size,
) {
  spec sittings = seat_guests(guests, served, proposal)

  require one < sittings.size and i < sittings[one].spots.size and sittings[one].side_plate is none
  require other < sittings.size
    and j < sittings[other].spots.size
    and sittings[other].side_plate is none

  claim (one == other and i == j)
    or geometry.are_apart(sittings[one].spots[i], sittings[other].spots[j])

  (a, b) = (sittings[one].spots[i], sittings[other].spots[j])
  (own, theirs) = (sittings[one].group.combo, sittings[other].group.combo)
  prove belongs_at(a, own, served, proposal.platters)
    and belongs_at(b, theirs, served, proposal.platters)
  prove one == other or own != theirs
  prove one == other or any slot: Slot { served.has(slot) and own.has(slot) != theirs.has(slot) }
  prove every slot: Slot {
    platter = proposal.platters[slot]
    not ((platter.holds(a) and platter.avoids(b)) or (platter.holds(b) and platter.avoids(a)))
      or geometry.are_apart(a, b)
  } by {
    geometry.rim_keeps_apart(proposal.platters[slot], a, b)
    geometry.rim_keeps_apart(proposal.platters[slot], b, a)
  }
}

fn seat_group(group: Group, served: Combo, proposal: Proposal) -> Sitting {
  if can_sit(group, served, proposal) {
    return Sitting { group, spots: proposal.spots[group.combo.bits], side_plate: none }
  }

  spots = plate_spots(group.guests.size)
  Sitting { group, spots, side_plate: geometry.circle_around(spots) }
}

fn can_sit(group: Group, served: Combo, proposal: Proposal) -> Bool {
  spots = proposal.spots[group.combo.bits]
  not group.combo.is_empty()
    and spots.size == group.guests.size
    and are_good_seats(spots, group.combo, served, proposal.platters)
}

// Whether these spots are all in the region for `combo`, with nobody on anyone's lap.
pub fn are_good_seats(
  spots: [Point],
  combo: Combo,
  served: Combo,
  platters: [Circle; max_dishes],
) -> Bool {
  claim result
    == ((every spot in spots { is_in_region(spot, combo, served, platters) })
      and every j in 0..spots.size {
        every i in 0..j { geometry.are_apart(spots[i], spots[j]) }
      })

  for at, spot in spots {
    if not is_in_region(spot, combo, served, platters) { return false }
    if not spots[..at].all(other => geometry.are_apart(other, spot)) { return false }
  }

  true
}

fn is_in_region(spot: Point, combo: Combo, served: Combo, platters: [Circle; max_dishes]) -> Bool {
  claim result == belongs_at(spot, combo, served, platters)

  for slot, platter in platters {
    is_right = if combo.has(slot) { platter.holds(spot) } else { platter.avoids(spot) }
    if served.has(slot) and not is_right { return false }
  }

  true
}

// Seats for a side plate: one ring for a few guests, and a sunflower's spiral for more.
fn plate_spots(count: Size) -> List<Point> {
  claim result.size == count

  List.filled_by(count, index => plate_spot(F64(index), F64(count)))
}

fn plate_spot(index: F64, count: F64) -> Point {
  golden_angle = 2.39996
  (distance, angle) = if count == 1.0 {
    (0.0, 0.0)
  } else if count <= 6.0 {
    (1.06 / (tau / 2.0 / count).sin(), tau * index / count)
  } else {
    (1.34 * (index + 0.5).sqrt(), golden_angle * index)
  }

  geometry.point_at(distance * angle.cos(), distance * angle.sin())
}
