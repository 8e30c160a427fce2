import ../rules/combo { combo_of }
import ../samples

test "the block party's sheet has every dish and guest in order, whatever is switched on" {
  var party = samples.block_party()
  party.serve(each(party.served, combo_of([1]), combo_of([])))
  lines = write(party).replace("\t", ",").split('\n').list()
  expect lines.size == 27 and lines[0] == "Name,Tacos,Curry,Salad,Dumplings,Pie"
  expect lines[1] == "Ana,yes,no,no,no,no" and lines[26] == "Max,no,no,no,no,no"
  expect lines[24] == "Eli,yes,no,yes,no,yes"
}

test "the columns follow the menu, and not the dishes' slots" {
  var party = samples.party_of([("🥧", "Pie"), ("🍲", "Soup")], [("=Al", [0, 1])])
  party.remove_dish(0)
  party.add_dish("Eel", "🐟")
  expect write(party) == "Name\tSoup\tEel\n\"'=Al\"\tyes\tno"
}

expect write(Party()) == "Name"

test as_cell {
  "Al  B"       => "Al  B"
  "Mary-Jo"     => "Mary-Jo"
  "007"         => "007"
  "Smith, John" => `"Smith, John"`
  "A\tB"        => "\"A\tB\""
  `"Bo"`        => `"""Bo"""`
  "=1+1"        => `"'=1+1"`
  "'=1+1"       => `"''=1+1"`
  "+1"          => `"'+1"`
  "-5"          => `"'-5"`
  "@Al"         => `"'@Al"`
}
