import random
import ../rules/combo { Combo }
import ../samples
import ./copying

fn previewed(text: Str, party: Party) -> Preview { of_text(text, Choices {}, party) }

// The party after Apply, which may be off only because nothing would change.
fn pasted(text: Str, party: Party) -> Party {
  shown = previewed(text, party)
  expect shown.problems == []
  (shown.to_apply() else return party).applied_to(party)
}

// A party by its names alone.
data Record { menu: List<Text>, guests: List<Text>, liked: List<(Text, Text)> }

fn record_of(party: Party) -> Record {
  Record {
    menu: party.dishes.map(dish => dish.name),
    guests: party.guests.map(guest => guest.name),
    liked: party.guests
      .flat_map(guest => {
        party.dishes
          .filter(dish => guest.likes.has(dish.slot))
          .map(dish => ("{guest.name}", "{dish.name}"))
      })
      .sorted(),
  }
}

test "a first row with an answer and no Name isn't taken for heads" {
  party = samples.block_party()
  expect previewed("\nDee,yes,no\n\"Flo", party) == Preview {
    problems: [Problem { fault: :no_heads, row: 2 }, Problem { fault: :broken_quote, row: 3 }],
  }

  expect previewed("\"Na\"me,Pie\nName,Pie\nAl,y", party)
    == Preview { problems: [Problem { fault: :broken_quote, row: 1 }] }
  expect pasted("X,name\ny,Al", Party()).dishes.map(dish => dish.name) == ["X"]
  expect previewed(" \n", party) == Preview {}
}

test "a question about a dish called Yes or Name doesn't change which row has the heads" {
  expect pasted("Who,Eat? [Yes]\nAl,y", Party()).dishes.map(dish => dish.name) == ["Yes"]
  expect previewed("Your [Name],yes", Party()).problems == [Problem { fault: :no_heads, row: 1 }]
}

test "an answer goes to the dish in the brackets, even if the rest names one on the menu" {
  party = samples.party_of([("🍚", "Rice"), ("🍚", "Rice [fried]")], [])
  expect record_of(pasted("Name,Rice [fried]\nAl,y", party)).liked == [("Al", "fried")]
  expect record_of(pasted("Name,Rice [Rice [fried]]\nAl,y", party)).liked
    == [("Al", "Rice [fried]")]
}

test "the limits count each new guest and dish once, and those already there not at all" {
  party = samples.block_party()
  text = "Name,pie\nana,y{List.filled_by(174, at => "\nG{at}\ng{at}").join("")}"
  expect pasted(text, party).guests.size == 200
  expect previewed("{text}\nOne more", party).problems == [Problem { fault: :too_many_guests(201) }]
  expect pasted("Name,Eel,PASTA", samples.family_dinner()).dishes.size == 5
  expect previewed("Name,Eel,Figs", samples.family_dinner()).problems
    == [Problem { fault: :too_many_dishes(6) }]
}

// Up to `most` of the names, each in one of its spellings.
fn some_of(names: [Text], most: Size, edit dice: random.Rng) -> List<Text> {
  var chosen = dice.sample(names, dice.below(most + 1))
  for edit name in chosen {
    if dice.chance(0.3) { name = name.upper_ascii() }
  }

  chosen
}

fn random_party(dishes: [Text], guests: [Text], edit dice: random.Rng) -> Party {
  // The first dish goes again, so that the slots aren't in the menu's order.
  var party = samples.party_of([("🥧", "Gone")], [])
  for name in dishes {
    if party.dishes.size == 2 and party.dishes[0].name == "Gone" { party.remove_dish(0) }
    _ = party.add_dish(name, "🥧") catch _ { continue }
  }

  if party.dishes[0].name == "Gone" { party.remove_dish(0) }
  for name in guests {
    _ = party.add_guest(name, Combo { bits: dice.below(32) }) catch _ { continue }
  }

  party.serve(Combo { bits: dice.below(32) })
  party
}

// Returns the list's own spelling of the name, after adding it if it's new.
fn enroll(edit names: List<Text>, name: Str) -> Text {
  if not names.any(known => known.equals_no_case_ascii(name)) { names.push(name) }
  names.first_where(known => known.equals_no_case_ascii(name)) else panic("it was added")
}

// The rules for a sheet, a cell at a time. Each row has a name and then a cell for each head.
fn retyped(take record: Record, heads: [Text], rows: [List<Text>]) -> Record {
  for at, head in heads {
    is_known = record.menu.any(dish => dish.equals_no_case_ascii(head))
    if not is_known and not rows.is_empty() and rows.all(row => row[at + 1] == "") { continue }
    dish = enroll(edit record.menu, head)
    for row in rows {
      taste = (enroll(edit record.guests, row[0]), dish)
      if row[at + 1] != "" { record.liked.retain(other => other != taste) }
      if row[at + 1] == "yes" { record.liked.push(taste) }
    }
  }

  for row in rows { _ = enroll(edit record.guests, row[0]) }
  record.liked.sort()
  record
}

test "Apply agrees with retyping the sheet, and a second Apply has nothing to do" {
  dishes: List<Text> = ["Pie", "Soup", "Eel", "Figs", "Name"]
  guests: List<Text> = ["Al", "Bo", "Cy", "Di", "Yes", "Name"]
  for seed in 0..1000 {
    var dice = random.new(seed)
    party = random_party(some_of(dishes, 5, edit dice), some_of(guests, 6, edit dice), edit dice)
    heads = some_of(dishes, 5, edit dice)
    var rows = List<List<Text>>()
    for name in some_of(guests, 4, edit dice) + some_of(guests, 3, edit dice) {
      var row: List<Text> = [name]
      for _ in heads { row.push(["yes", "no", ""][dice.below(3)]) }
      rows.push(row)
    }

    var written = List<Text>()
    for head in heads {
      other = dishes[dice.below(dishes.size)]
      ways: List<Text> = [
        head,
        head,
        "[{head}]",
        "{other}? [ {head} ]",
        "Eat :] [{other}] [{head}]",
      ]
      written.push(ways[dice.below(ways.size)])
    }

    text = "Name,{written.join(",")}\n{rows.map(row => row.join(",")).join("\n")}"
    (was, next) = (record_of(party), pasted(text, party))
    now = record_of(next)
    expect now == retyped(was, heads, rows)
    expect (previewed(text, party).to_apply() is none) == (now == was)
    expect next.dishes[..party.dishes.size] == party.dishes
    for dish in next.dishes {
      expect next.served.has(dish.slot)
        == (party.served.has(dish.slot) or not party.dishes.has(dish))
    }

    expect previewed(text, party).unchanged == was.guests.count(name => {
      rows.any(row => row[0].equals_no_case_ascii(name))
        and was.liked.filter(taste => taste.0 == name) == now.liked.filter(taste => taste.0 == name)
    })

    again = previewed(text, next)
    expect again.problems == [] and again.to_apply() is none
  }
}

fn expect_round_trip(party: Party) {
  text = copying.write(party)
  expect record_of(pasted(text, Party())) == record_of(party)
  expect pasted(text, party) == party
}

const awkward_pieces: List<Text> = [
  "=", "+", "-", "@", "'", "\"", ",", ";", "\t", "\n", "\r", " ", "\u{a0}", "\u{200b}", "\u{feff}",
  "＝", "\\", "1", "007", "x", "true", "Name", "é",
]

fn expect_random_round_trip(pieces: [Text], seed: Int) {
  var dice = random.new(seed), names = List<Text>()
  for _ in 0..12 {
    var name = ""
    for _ in 0..=dice.below(5) { name.add(pieces[dice.below(pieces.size)]) }
    names.push(name)
  }

  expect_round_trip(random_party(names[..dice.below(7)], names[dice.below(13)..], edit dice))
}

test "any party's copied sheet gives that party back, and changes nothing in it" {
  set_time_limit(120s)
  for seed in 0..2000 { expect_random_round_trip(awkward_pieces, seed) }
}

test "a copied sheet gives back a party whose names are full of brackets" {
  set_time_limit(120s)
  pieces = awkward_pieces + ["[", "]", "[x]", "'"].flat_map(piece => List.filled(8, "{piece}"))
  for seed in 0..2000 { expect_random_round_trip(pieces, seed) }

  longest = "W".repeat(26)
  names: List<Text> = ["fried", "Rice [fried]", "[fried]", "{longest} [a]", "{longest}][a]"]
  var dice = random.new(1)
  party = random_party(names, names, edit dice)
  expect party.dishes.size == 5
  expect_round_trip(party)
}

test "a copied sheet gives back any names at all" (
  dishes: List<Text>,
  guests: List<Text>,
  seed: Int,
) {
  var dice = random.new(seed)
  expect_round_trip(random_party(dishes, guests, edit dice))
}

test "whatever the text, an Apply that's on works, and then goes off" (picks: List<u8>) {
  pieces = awkward_pieces + [",", ",", "\n", "\n", "yes", "no", "Pasta", "Pip", "[", "]", "[Pasta]"]
  text = picks.map(pick => pieces[Int(pick) % pieces.size]).join("")
  party = samples.family_dinner()
  next = (previewed(text, party).to_apply() else return).applied_to(party)
  expect next != party and previewed(text, next).to_apply() is none
}
