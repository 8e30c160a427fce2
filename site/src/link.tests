import ./rules/combo { Combo }
import ./samples

fn read_altered(from: Str, to: Str) -> Party? {
  altered = json.encode(samples.block_party()).replace(from, to)
  read("{prefix}{codec.base64(altered)}")
}

test "each sample comes back from its link" {
  for party in [Party(), samples.block_party(), samples.family_dinner(), samples.one_of_each()] {
    expect read(write(party)) == party
  }
}

test "a link that's cut short, or that breaks the party's rules, is refused" {
  expect read(write(samples.block_party()).first_bytes(406)) is none
  expect read_altered("Theo", "Zoë 李") is not none
  expect read_altered("Theo", "ana") is none
  expect read_altered("Theo", " Theo") is none
  expect read_altered("Curry", "TACOS") is none
  expect read_altered("Tacos", "x".repeat(31)) is none
  expect read_altered("🌮", "not a picture") is none
  expect read_altered(`"id":26`, `"id":9223372036854775807`) is none
}

test "any party that can be entered comes back from its link" (
  names: List<Text>,
  likes: Combo,
  served: Combo,
) {
  var party = samples.block_party()
  party.remove_dish(1)
  party.remove_guest(3)
  for name in names {
    party.add_dish(name, pantry.emoji_for(name)) catch _ {}
    party.add_guest(name, likes) catch _ {}
  }

  party.serve(served)
  expect read(write(party)) == party
}

test "a link is refused if a name is one letter under a heap of accents" {
  heaped = "Z{"\u{301}\u{316}".repeat(2000)}"
  expect read_altered(each("Theo", "Tacos"), heaped) is none
}

test "the largest party, with the longest letters there are, comes back from its link" {
  set_time_limit(120s)
  var party = Party()
  for number in 100..300 { party.add_guest("{number}{"👩🏽‍❤️‍💋‍👨🏿".repeat(27)}", Combo {}) }
  expect read(write(party)) == party
}

test "a party that came with the highest id can still be shared once it has another guest" {
  var party = read_altered(`"id":26`, `"id":999999999`) else panic("the link was refused")
  party.add_guest("Nia", Combo {})
  expect read(write(party)) is not none
}

test "whatever its ids, a saved party's link has the same menu, switches, guests and tastes" (
  anywhere: Int,
  likes: Combo,
  served: Combo,
) {
  id = each(anywhere, 0, 1, highest_id - 1, highest_id, Int.max_value())
  var few = samples.party_of([("🥧", "Pie"), ("🍲", "Soup")], [("Al", [1])])
  few.serve(served)
  saved = json.encode(few).replace(`"id":1,`, "\"id\":{id},")
  var party = json.try_decode<Party>(saved) else panic("any id can be saved")
  if id < Int.max_value() { party.add_guest("Bo", likes) }

  arrived = read(write(party)) else panic("the page wrote a link that it can't read")
  expect arrived.dishes == party.dishes and arrived.served == party.served
  expect arrived.guests.map(guest => (guest.name, guest.likes))
    == party.guests.map(guest => (guest.name, guest.likes))
}
