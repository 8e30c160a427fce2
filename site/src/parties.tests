// Parties for the tests. README.md's figures rest on the random ones, so a change in how the dice
// are thrown here means measuring those again.
import random
import ./pantry
import ./rules/combo { Combo, combo_count }
import ./rules/groups { Counts }
import ./rules/party { Party }
import ./samples

pub const chicken_menu: List<Text> = [
  "Chicken tikka masala",
  "Chicken tikka skewers",
  "Tabbouleh",
  "Pierogi",
  "BBQ MEATBALLS",
]

// Five names that are as wide as can be, and differ only at the end.
pub const widest_menu: List<Text> = ["A", "B", "C", "D", "E"].map(end => "{"W".repeat(29)}{end}")

// Thirty guests with twenty tastes, so that some need side plates.
pub fn buffet(menu: [Text]) -> Party {
  var party = Party()
  for name in menu { party.add_dish(name, pantry.emoji_for(name)) }
  for number in 1..=30 {
    party.add_guest("G{number}", Combo { bits: number % 20 * 11 % 32 })
  }

  party
}

// `sizes` has the number of guests in each combination, and those that it leaves out have none.
pub fn counts_of(sizes: [Size]) -> Counts {
  var counts: Counts = [0; combo_count]
  for bits, size in sizes { counts[bits] = size }
  counts
}

pub const plain_dishes: List<(Str, Str)> = [
  ("🍽️", "Tacos"),
  ("🍽️", "Curry"),
  ("🍽️", "Salad"),
  ("🍽️", "Dumplings"),
  ("🍽️", "Pie"),
]

// A party with five dishes, each of which a guest likes with the chance that's given for it. The
// guests' names count up from `first`, as G0, G1 and so on.
pub fn crowd(
  size: Int,
  chances: [F64],
  edit dice: random.Rng,
  dishes: [(Str, Str)] = plain_dishes,
  first: Int = 0,
) -> Party {
  var party = samples.party_of(dishes, [])
  for number in first..first + size {
    var likes = Combo {}
    for slot in 0..5 { likes = likes.setting(slot, dice.chance(chances[slot])) }
    party.add_guest("G{number}", likes)
  }

  party
}
