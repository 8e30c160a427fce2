// What a sheet's replies would change in a party. The preview shows a Plan, and Apply carries out
// that same Plan.
import unicode
import ../pantry
import ../rules/combo { Combo }
import ../rules/party { Party }
import ./replies { Replies }

pub data Plan {
  new_dishes: List<Text>,
  new_guests: List<Text>,
  // This has a row for each guest and a column for each dish, with the new ones last. It holds the
  // new taste wherever that differs from the old.
  changes: List<List<Bool?>>,
}

pub fn Plan.is_empty(self) -> Bool {
  @new_dishes.is_empty()
    and @new_guests.is_empty()
    and @changes.all(row => row.all(change => change is none))
}

// These are places in the party's lists. Nothing is liked by a guest, or about a dish, that's yet
// to be added.
fn likes(party: Party, guest: Size, dish: Size) -> Bool {
  guest < party.guests.size
    and dish < party.dishes.size
    and party.guests[guest].likes.has(party.dishes[dish].slot)
}

fn keys_of(names: [Text]) -> List<Text> { names.map(name => unicode.name_key(name)) }

fn not_among(names: [Text], keys: [Text]) -> List<Text> {
  names.filter(name => not keys.has(unicode.name_key(name)))
}

pub fn draw_up(party: Party, replies: Replies) -> Plan {
  old_dishes = party.dishes.map(dish => unicode.name_key(dish.name))
  old_guests = party.guests.map(guest => unicode.name_key(guest.name))
  new_dishes = not_among(replies.dishes.values(), old_dishes)
  new_guests = not_among(replies.guests.values().map(signer => signer.name), old_guests)

  (dishes, guests) = (old_dishes + keys_of(new_dishes), old_guests + keys_of(new_guests))
  changes = List.filled_by(guests.size, guest => {
    List.filled_by(dishes.size, dish => {
      answer = replies.answers.get((guests[guest], dishes[dish]))
      if answer == likes(party, guest, dish) { none } else { answer }
    })
  })

  Plan { new_dishes, new_guests, changes }
}

// The party after the plan that was drawn up for it. It fails if there's no room.
pub fn Plan.applied_to(self, party: Party) -> Party {
  require @changes.size == party.guests.size + @new_guests.size
  require @changes.all(row => row.size == party.dishes.size + @new_dishes.size)

  var next = copy party
  for name in @new_dishes { next.add_dish(name, pantry.emoji_for(name)) }
  for name in @new_guests { next.add_guest(name, Combo {}) }
  for guest, row in @changes {
    for dish, change in row {
      if change is some(is_liked) {
        next.set_like(next.guests[guest].id, next.dishes[dish].slot, is_liked)
      }
    }
  }

  next
}
