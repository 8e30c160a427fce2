// Carries a whole party in the part of a link after the "#", which browsers never send to a server.
import codec
import json
import ./pantry
import ./rules/party { Party, are_fair_names }

pub const prefix = "party="

// An id near the largest Int would leave none for the next guest.
const highest_id = 1_000_000_000

fn has_modest_ids(party: Party) -> Bool { party.guests.all(guest => 0 < guest.id < highest_id) }

// The ids are kept if they can be, so that the host's own link matches the party that they have.
pub fn write(party: Party) -> Text {
  sent = if has_modest_ids(party) { copy party } else { party.renumbered() }
  "{prefix}{codec.base64(json.encode(sent))}"
}

// Anyone can write a link, so this accepts only a party that could have been entered on the page.
pub fn read(fragment: Str) -> Party? {
  bytes = try codec.from_base64(try fragment.strip_prefix(prefix))
  sent = try json.try_decode<Party>(try bytes.utf8())

  could_be_entered = are_fair_names(sent.dishes.map(dish => dish.name))
    and are_fair_names(sent.guests.map(guest => guest.name))
    and sent.dishes.all(dish => pantry.pictures.any(picture => picture.emoji == dish.emoji))
    and has_modest_ids(sent)
  if could_be_entered { sent } else { none }
}
