// Parties to play with before entering your own.
import ./rules/combo { Combo, Slot, combo_of }
import ./rules/party { Party }

// A party with these dishes, all served, and with each list of names liking the slots beside it.
pub fn party_of(dishes: [(Str, Str)], tastes: [(Str, List<Slot>)]) -> Party {
  var party = Party()
  {
    for (emoji, name) in dishes { party.add_dish(name, emoji) }
    for (names, slots) in tastes {
      for name in names.split(' ') { party.add_guest(name, combo_of(slots)) }
    }
  } catch _ {
    panic("a sample breaks the party's rules")
  }

  party
}

// The two favorites share most of their fans, so they aren't the best pair.
pub fn block_party() -> Party {
  party_of(
    [("🌮", "Tacos"), ("🍛", "Curry"), ("🥗", "Salad"), ("🥟", "Dumplings"), ("🥧", "Pie")],
    [
      ("Ana Theo Rex", [0]),
      ("Ben Zoe Omar Kit", [0, 1]),
      ("Priya", [1]),
      ("Dev Mei Lou", [0, 1, 3]),
      ("Hugo", [0, 3]),
      ("Isla Noor", [1, 2]),
      ("Fern Sam Ivy", [2]),
      ("June Wes", [2, 4]),
      ("Gus", [4]),
      ("Yuki Cleo", [3, 4]),
      ("Jin", [3]),
      ("Eli", [0, 2, 4]),
      ("Uma", [1, 2, 3]),
      ("Max", []),
    ],
  )
}

// Tastes that nest, which circles can show exactly.
pub fn family_dinner() -> Party {
  party_of(
    [("🍝", "Pasta"), ("🧀", "Cheese"), ("🥦", "Broccoli"), ("🐟", "Anchovies")],
    [
      ("Pip Milo Bea Otto Wren", [0]),
      ("Dad Lena Nico Tess", [0, 1]),
      ("Mom Nana", [0, 1, 2]),
      ("Gramps Sal", [3]),
    ],
  )
}

// All 15 combinations of four dishes, which is two more than four circles can show.
pub fn one_of_each() -> Party {
  names = "Al Bo Cy Di Ed Flo Gil Hal Ida Jo Kai Liv Mo Ned Oz".split(' ').list()
  party_of(
    [("🍕", "Pizza"), ("🍜", "Ramen"), ("🧆", "Falafel"), ("🍣", "Sushi")],
    List.filled_by(names.size, at => (names[at], Combo { bits: at + 1 }.slots())),
  )
}

// Whether replacing this party would lose none of the host's own work.
pub fn is_disposable(party: Party) -> Bool {
  [Party(), block_party(), family_dinner(), one_of_each()].any(
    sample => sample.dishes == party.dishes and sample.guests == party.guests
  )
}
