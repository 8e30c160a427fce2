import ./combo { combo_of }

fn small_party() -> Party {
  var party = Party()
  party.add_dish("Pie", "🥧")
  party.add_dish("Soup", "🍲")
  party.add_guest("Ana", combo_of([0, 1]))
  party.add_guest("Bo", combo_of([1]))
  party
}

test "names are trimmed, and a blank, long or repeated one is refused" {
  var party = small_party()
  party.add_guest("  Cy ", Combo {})
  expect party.guests.map(guest => guest.name) == ["Ana", "Bo", "Cy"]
  expect party.add_guest(" \u{a0}", Combo {}) fails :blank
  expect party.add_guest("x".repeat(31), Combo {}) fails :too_long
  expect party.add_guest("ANA", Combo {}) fails :taken("Ana")
  expect party.rename_guest(2, "ana") fails :taken("Ana")
  expect party.rename_dish(0, "soup") fails :taken("Soup")
}

test "a name can be changed to another spelling of itself" {
  var party = small_party()
  party.rename_guest(1, "ANA")
  party.rename_dish(1, "SOUP")
  expect party.guest(1)?.name == "ANA" and party.dish(1)?.name == "SOUP"
}

test "the menu takes five dishes and no more" {
  var party = small_party()
  for name in ["Rice", "Tea", "Figs"] { party.add_dish(name, "🍽️") }
  expect party.served.slots() == [0, 1, 2, 3, 4]
  expect party.add_dish("Jam", "🍽️") fails :menu_full
}

test "the party takes 200 guests and no more" {
  var party = Party()
  for number in 1..=200 { party.add_guest("Guest {number}", Combo {}) }
  expect party.add_guest("One more", Combo {}) fails :party_full
}

test "a dish that takes over a slot starts with no fans" {
  var party = small_party()
  party.remove_dish(0)
  party.add_dish("Cake", "🍰")
  expect party.dish(0)?.name == "Cake"
  expect party.guests.map(guest => guest.likes.slots()) == [[1], [1]]
}

test "a saved party reads back, unless it likes a dish that isn't on the menu" {
  saved = json.encode(small_party())
  expect json.try_decode<Party>(saved) == small_party()
  expect json.try_decode<Party>(saved.replace(`"bits":2`, `"bits":4`)) is none
}

test "a tick leaves a guest's liking for a dish that's switched off, and a newcomer's too" {
  var party = small_party()
  party.serve(combo_of([0]))
  party.set_like(2, 0, true)
  party.add_guest("Cy", combo_of([1, 4]))
  expect party.guests.map(guest => guest.likes.slots()) == [[0, 1], [0, 1], [1]]
}

test "removing a dish or a guest leaves the other switches and tastes as they were" {
  var party = small_party()
  for name in ["Rice", "Tea"] { party.add_dish(name, "🍽️") }
  party.serve(combo_of([0, 2]))
  party.remove_dish(0)
  party.remove_guest(2)
  expect party.dishes.map(dish => dish.name) == ["Soup", "Rice", "Tea"]
  expect party.served.slots() == [2]
  expect party.guests == [Guest { id: 1, name: "Ana", likes: combo_of([1]) }]
}

test "a saved party is refused if it repeats an id or a slot, serves a missing dish or is too large" {
  var party = small_party()
  party.add_dish("Tea", "🍽️")
  party.serve(Combo {})
  for number in 3..=200 { party.add_guest("Guest {number}", Combo {}) }
  saved = json.encode(party)
  expect json.try_decode<Party>(saved) == party

  for (from, to) in [
    (`"id":2,`, `"id":1,`),
    (`"slot":2`, `"slot":1`),
    (`"served":{"bits":0}`, `"served":{"bits":8}`),
    (`"guests":[`, `"guests":[{"id":0,"name":"Extra","likes":{"bits":0}},`),
  ] {
    expect json.try_decode<Party>(saved.replace(from, to)) is none
  }
}

test "a guest can't be renamed to a zero-width space" {
  var party = small_party()
  expect party.rename_guest(1, "\u{200b}") fails :blank
}

test "no edit takes a name that's made of what Unicode says is invisible, but a name may have some" {
  for code in 0..0xe1000 {
    char = Char.of(code) else continue
    if not (char.is_space() or unicode.is_default_ignorable(char)) { continue }

    var party = small_party()
    unseen = "{char} {char}"
    expect party.add_guest(unseen, Combo {}) fails :blank
    expect party.rename_guest(1, unseen) fails :blank
    expect party.add_dish(unseen, "🍽️") fails :blank
    expect party.rename_dish(0, unseen) fails :blank
    expect not are_fair_names([unseen])
    expect party.add_guest("C{char}y", Combo {}) succeeds
  }
}
