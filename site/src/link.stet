// Carries a whole party in the part of a link after the "#", which browsers never send to a server.
import codec
import json
import ./pantry
import ./rules/party { Party }

pub const prefix = "party="

// An id near the largest Int would leave none for the next guest.
const highest_id = 1_000_000_000

pub fn write(party: Party) -> Text { "{prefix}{codec.base64(json.encode(party))}" }

// Anyone can write a link, so this accepts only a party that could have been entered on the page.
pub fn read(fragment: Str) -> Party? {
  bytes = try codec.from_base64(try fragment.strip_prefix(prefix))
  sent = try json.try_decode<Party>(try bytes.utf8())

  var party = copy sent
  for dish in sent.dishes {
    if not pantry.pictures.any(picture => picture.emoji == dish.emoji) { return none }
    party.rename_dish(dish.slot, dish.name) catch _ { return none }
  }

  for guest in sent.guests {
    if not (0 < guest.id < highest_id) { return none }
    party.rename_guest(guest.id, guest.name) catch _ { return none }
  }

  party
}
