import ./combo { Slot, combo_of }

const dishes = [
  Dish { slot: 0, name: "Pie", emoji: "🥧" },
  Dish { slot: 1, name: "Cake", emoji: "🍰" },
  Dish { slot: 4, name: "Soup", emoji: "🍲" },
]

fn ranking(tastes: [List<Slot>], menu: [Dish] = dishes) -> List<Text> {
  guests = tastes.map(slots => Guest { id: 0, name: "Someone", likes: combo_of(slots) })
  rank_pairs(menu, guests).map(pair => "{pair.first.name}+{pair.second.name} {pair.pleased}")
}

test "the two most popular dishes aren't the best pair when they share their fans" {
  expect ranking([[0, 1], [0, 1], [1], [4]]) == ["Cake+Soup 4", "Pie+Cake 3", "Pie+Soup 3"]
}

test "a tie goes to the pair that more guests like both of, and then to the menu's order" {
  expect ranking([[1, 4], [0, 1, 4]]) == ["Cake+Soup 2", "Pie+Cake 2", "Pie+Soup 2"]
  expect ranking([]) == ["Pie+Cake 0", "Pie+Soup 0", "Cake+Soup 0"]
}

expect rank_pairs(dishes[..1], []).is_empty()

// The slots are out of order, as they are once a new dish has taken over an old one's.
const long_menu = [
  Dish { slot: 3, name: "Tacos", emoji: "🌮" },
  Dish { slot: 1, name: "Curry", emoji: "🍛" },
  Dish { slot: 4, name: "Salad", emoji: "🥗" },
  Dish { slot: 0, name: "Dumplings", emoji: "🥟" },
]

test "of pairs that tie, the one with the earlier first dish leads, and then the earlier second" {
  expect ranking([[3, 1], [4, 0], [3, 4], [1, 0]], menu: long_menu) == [
    "Tacos+Dumplings 4", "Curry+Salad 4", "Tacos+Curry 3", "Tacos+Salad 3", "Curry+Dumplings 3",
    "Salad+Dumplings 3",
  ]
}
