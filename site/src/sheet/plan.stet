// What a sheet's replies would change in a party. The preview shows a Plan, and Apply carries out
// that same Plan.
import unicode
import ../pantry
import ../rules/combo { Combo }
import ../rules/party { Party }
import ./replies { Replies }

pub data Plan {
  new_dishes: List<Text>,
  new_guests: List<Text>,
  // This has a row for each guest and a column for each dish, with the new ones last. It holds the
  // new taste wherever that differs from the old.
  changes: List<List<Bool?>>,
}

pub fn Plan.is_empty(self) -> Bool {
  @new_dishes.is_empty()
    and @new_guests.is_empty()
    and @changes.all(row => row.all(change => change is none))
}

// These are places in the party's lists. Nothing is liked by a guest, or about a dish, that's yet
// to be added.
fn likes(party: Party, guest: Size, dish: Size) -> Bool {
  guest < party.guests.size
    and dish < party.dishes.size
    and party.guests[guest].likes.has(party.dishes[dish].slot)
}

fn Plan.fits(self, party: Party) -> Bool {
  @changes.size == party.guests.size + @new_guests.size
    and @changes.all(row => row.size == party.dishes.size + @new_dishes.size)
}

spec fn Plan.guest_name(self, party: Party, at: Int) -> Str {
  require 0 <= at < party.guests.size + @new_guests.size

  if at < party.guests.size { party.guests[at].name } else { @new_guests[at - party.guests.size] }
}

spec fn Plan.dish_name(self, party: Party, at: Int) -> Str {
  require 0 <= at < party.dishes.size + @new_dishes.size

  if at < party.dishes.size { party.dishes[at].name } else { @new_dishes[at - party.dishes.size] }
}

// The old dishes are just as they were, and the new ones come last and are switched on.
spec fn adds_dishes(now: Party, was: Party, names: [Text]) -> Bool {
  now.dishes.size == was.dishes.size + names.size and every at, dish in now.dishes {
    if at < was.dishes.size {
      dish == was.dishes[at] and now.served.has(dish.slot) == was.served.has(dish.slot)
    } else {
      dish.name == unicode.trim(names[at - was.dishes.size]) and now.served.has(dish.slot)
    }
  }
}

// The old guests keep their names and places, and the new ones come last.
spec fn adds_guests(now: Party, was: Party, names: [Text]) -> Bool {
  now.guests.size == was.guests.size + names.size and every at, guest in now.guests {
    if at < was.guests.size {
      guest.id == was.guests[at].id and guest.name == was.guests[at].name
    } else {
      guest.name == unicode.trim(names[at - was.guests.size])
    }
  }
}

fn keys_of(names: [Text]) -> List<Text> { names.map(name => unicode.name_key(name)) }

fn not_among(names: [Text], keys: [Text]) -> List<Text> {
  names.filter(name => not keys.has(unicode.name_key(name)))
}

spec fn answer_of(replies: Replies, guest: Str, dish: Str) -> Bool? {
  replies.answers.get((unicode.name_key(guest), unicode.name_key(dish)))
}

spec fn is_same_name(one: Str, other: Str) -> Bool {
  unicode.name_key(one) == unicode.name_key(other)
}

pub fn draw_up(party: Party, replies: Replies) -> Plan {
  // Just the names that the party hasn't got are new, and they keep the sheet's order.
  claim result.new_dishes == replies.dishes.values()
    .filter(name => not party.dishes.any(dish => is_same_name(dish.name, name)))
  claim result.new_guests == replies.guests.values()
    .map(signer => signer.name)
    .filter(name => not party.guests.any(guest => is_same_name(guest.name, name)))

  // A taste is listed just if the sheet answers it, and differently from the record.
  claim result.fits(party)
  claim every guest, row in result.changes {
    every dish, change in row {
      answer = answer_of(replies, result.guest_name(party, guest), result.dish_name(party, dish))
      change == if answer == likes(party, guest, dish) { none } else { answer }
    }
  }

  old_dishes = party.dishes.map(dish => unicode.name_key(dish.name))
  old_guests = party.guests.map(guest => unicode.name_key(guest.name))
  new_dishes = not_among(replies.dishes.values(), old_dishes)
  new_guests = not_among(replies.guests.values().map(signer => signer.name), old_guests)

  (dishes, guests) = (old_dishes + keys_of(new_dishes), old_guests + keys_of(new_guests))
  changes = List.filled_by(guests.size, guest => {
    List.filled_by(dishes.size, dish => {
      answer = replies.answers.get((guests[guest], dishes[dish]))
      if answer == likes(party, guest, dish) { none } else { answer }
    })
  })

  Plan { new_dishes, new_guests, changes }
}

// The party after the plan that was drawn up for it. It fails if there's no room.
pub fn Plan.applied_to(self, party: Party) -> Party {
  require @fits(party)
  claim if succeeds {
    adds_dishes(result, party, @new_dishes) and adds_guests(result, party, @new_guests)
  }

  // Each change is made, and no other.
  claim if succeeds {
    every guest, row in @changes {
      every dish, change in row {
        likes(result, guest, dish) == (change else likes(party, guest, dish))
      }
    }
  }

  var next = copy party
  for at, name in @new_dishes {
    invariant adds_dishes(next, party, @new_dishes[..at]) and next.guests == party.guests
    invariant every guest in party.guests {
      every dish in next.dishes[party.dishes.size..] { not guest.likes.has(dish.slot) }
    }

    next.add_dish(name, pantry.emoji_for(name))
  }

  for at, name in @new_guests {
    invariant adds_dishes(next, party, @new_dishes) and adds_guests(next, party, @new_guests[..at])

    next.add_guest(name, Combo {})
  }

  for guest, row in @changes {
    invariant every other, changes in @changes {
      every dish, change in changes {
        was = likes(party, other, dish)
        likes(next, other, dish) == if other < guest { change else was } else { was }
      }
    }

    change_tastes(edit next, guest, row)
  }

  next
}

fn change_tastes(edit party: Party, guest: Size, changes: [Bool?]) {
  require guest < party.guests.size and changes.size == party.dishes.size
  claim has_changed(party, old party, guest, changes)

  for dish, change in changes {
    invariant has_changed(party, old party, guest, changes[..dish])

    if change is some(is_liked) {
      party.set_like(party.guests[guest].id, party.dishes[dish].slot, is_liked)
    }
  }
}

// Only these tastes of this guest have changed.
spec fn has_changed(now: Party, was: Party, guest: Int, changes: [Bool?]) -> Bool {
  now.dishes == was.dishes
    and now.served == was.served
    and adds_guests(now, was, [])
    and every other in 0..was.guests.size {
      every dish in 0..was.dishes.size {
        before = likes(was, other, dish)
        likes(now, other, dish)
          == if other == guest and dish < changes.size { changes[dish] else before } else { before }
      }
    }
}

// After Apply, the party has the sheet's answers, and its old tastes wherever there are none. The
// same replies then have nothing to change.
pub proof fn applies_once(party: Party, replies: Replies) {
  require replies.are_trimmed()

  spec first = draw_up(party, replies)
  claim if first.applied_to(party) returns next {
    every guest in 0..next.guests.size {
      every dish in 0..next.dishes.size {
        answer = answer_of(replies, next.guests[guest].name, next.dishes[dish].name)
        likes(next, guest, dish) == (answer else likes(party, guest, dish))
      }
    }
  }

  claim if first.applied_to(party) returns next and draw_up(next, replies) returns second {
    second.is_empty()
  }

  // Each of the sheet's names was in the party or has been added, so none is new the second time.
  if first.applied_to(party) returns next and draw_up(next, replies) returns second {
    prove every at, name in first.new_dishes { next.dishes[party.dishes.size + at].name == name }
    prove every name in first.new_dishes { next.dishes.any(dish => is_same_name(dish.name, name)) }
    prove every at, dish in party.dishes { next.dishes[at].name == dish.name }
    prove every name in replies.dishes.values() {
      next.dishes.any(dish => is_same_name(dish.name, name))
    }

    prove second.new_dishes.is_empty()
    prove every at, name in first.new_guests { next.guests[party.guests.size + at].name == name }
    prove every name in first.new_guests {
      next.guests.any(guest => is_same_name(guest.name, name))
    }

    prove every at, guest in party.guests { next.guests[at].name == guest.name }
    prove every name in replies.guests.values().map(signer => signer.name) {
      next.guests.any(guest => is_same_name(guest.name, name))
    }

    prove second.new_guests.is_empty()
  }
}
