// Sorts the guests by exactly which of the served dishes they like. Every count that the page shows
// for a combination is the size of one of these groups.
import ./combo { Combo, Slot, combo_count }
import ./party { Guest }

pub data Group { combo: Combo, guests: List<Guest> }

// How many guests each combination has, by its bits.
pub type Counts = [Size; combo_count]

// Whether `combo` has every served dish that the guest likes, and no other dish.
pub spec fn describes(combo: Combo, guest: Guest, served: Combo) -> Bool {
  every slot: Slot {
    combo.has(slot) == (served.has(slot) and guest.likes.has(slot))
  }
}

pub spec fn times_in(guests: [Guest], guest: Guest) -> Int { guests.count(other => other == guest) }

fn members_of(combo: Combo, guests: [Guest], served: Combo) -> List<Guest> {
  claim result == guests.filter(guest => describes(combo, guest, served))
  claim every guest in guests { result.has(guest) == (guest.likes.among(served) == combo) }
  claim every guest: Guest {
    times_in(result, guest)
      == if guest.likes.among(served) == combo { times_in(guests, guest) } else { 0 }
  }

  guests.filter(guest => guest.likes.among(served) == combo)
}

// Lists the groups that have anyone in them, largest first.
pub fn group_guests(guests: [Guest], served: Combo) -> List<Group> {
  // A group has just the guests whom its combination describes, so its size is their exact count.
  claim every group in result {
    group.guests == guests.filter(guest => describes(group.combo, guest, served))
  }

  claim every group in result { not group.guests.is_empty() }

  // Nobody is left out, and nobody is counted twice.
  claim every guest in guests { result.count(group => group.guests.has(guest)) == 1 }
  claim every guest: Guest {
    result.sum(group => times_in(group.guests, guest)) == times_in(guests, guest)
  }

  // No combination is listed twice, and none names a dish that's switched off.
  claim every j in 0..result.size {
    every i in 0..j { result[i].combo != result[j].combo }
  }

  claim every group in result { group.combo.among(served) == group.combo }

  claim every at in 1..result.size { result[at - 1].guests.size >= result[at].guests.size }

  var groups = List<Group>()
  for bits in 0..combo_count {
    invariant every guest in guests {
      groups.count(group => group.guests.has(guest)) == Int(guest.likes.among(served).bits < bits)
    }

    invariant every guest: Guest {
      groups.sum(group => times_in(group.guests, guest))
        == if guest.likes.among(served).bits < bits { times_in(guests, guest) } else { 0 }
    }

    combo = Combo { bits }
    members = members_of(combo, guests, served)
    if not members.is_empty() { groups.push(Group { combo, guests: members }) }
  }

  groups.sort_by(group => -group.guests.size)
  groups
}

// These are what the platters are sized by, and what their areas are judged against.
pub fn count_combos(guests: [Guest], served: Combo) -> Counts {
  claim every bits in 0..combo_count {
    result[bits] == guests.count(guest => describes(Combo { bits }, guest, served))
  }

  var counts: Counts = [0; combo_count]
  for bits in 0..combo_count {
    counts[bits] = members_of(Combo { bits }, guests, served).size
  }

  counts
}

pub fn count_fans(guests: [Guest], slot: Slot) -> Int {
  guests.count(guest => guest.likes.has(slot))
}
