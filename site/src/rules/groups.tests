import ./combo { combo_of }

const guests = [
  Guest { id: 1, name: "Ana", likes: combo_of([0, 1]) },
  Guest { id: 2, name: "Bo", likes: combo_of([1]) },
  Guest { id: 3, name: "Cy", likes: combo_of([1, 2]) },
  Guest { id: 4, name: "Di", likes: combo_of([2]) },
]

fn summary(served: [Slot]) -> List<(List<Slot>, Text)> {
  group_guests(guests, combo_of(served))
    .map(group => (group.combo.slots(), group.guests.map(guest => guest.name).join(" ")))
}

test "a dish that's switched off no longer tells guests apart" {
  expect summary([0, 1, 2]) == [([1], "Bo"), ([0, 1], "Ana"), ([2], "Di"), ([1, 2], "Cy")]
  expect summary([0, 1]) == [([1], "Bo Cy"), ([], "Di"), ([0, 1], "Ana")]
  expect summary([]) == [([], "Ana Bo Cy Di")]
}

test "the groups add up to the whole party" (anyone: List<Guest>, served: Combo) {
  expect group_guests(anyone, served).sum(group => group.guests.size) == anyone.size
}

expect count_combos(guests, combo_of([0, 1]))[..8] == [1, 0, 2, 1, 0, 0, 0, 0]
