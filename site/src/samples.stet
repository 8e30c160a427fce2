// Parties to play with before entering your own.
import ./rules/combo { Slot, combo_of }
import ./rules/party { Party }

// A party with these dishes, all served, and with each list of names liking the slots beside it.
pub fn party_of(dishes: [(Str, Str)], tastes: [(Str, List<Slot>)]) -> Party {
  var party = Party()
  {
    for (emoji, name) in dishes { party.add_dish(name, emoji) }
    for (names, slots) in tastes {
      for name in names.split(' ') { party.add_guest(name, combo_of(slots)) }
    }
  } catch _ {
    panic("a sample breaks the party's rules")
  }

  party
}

// The two favorites share most of their fans, so they aren't the best pair.
pub fn block_party() -> Party {
  party_of(
    [("🌮", "Tacos"), ("🍛", "Curry"), ("🥗", "Salad"), ("🥟", "Dumplings"), ("🥧", "Pie")],
    [
      ("Ana Theo Rex", [0]),
      ("Ben Zoe Omar Kit", [0, 1]),
      ("Priya", [1]),
      ("Dev Mei Lou", [0, 1, 3]),
      ("Hugo", [0, 3]),
      ("Isla Noor", [1, 2]),
      ("Fern Sam Ivy", [2]),
      ("June Wes", [2, 4]),
      ("Gus", [4]),
      ("Yuki Cleo", [3, 4]),
      ("Jin", [3]),
      ("Eli", [0, 2, 4]),
      ("Uma", [1, 2, 3]),
      ("Max", []),
    ],
  )
}
