// Which dish a column's head stands for, and which head to write for a dish.
import unicode
import ../rules/party { looks_blank }

// The dish that a question such as "Would you eat? [Tacos]" asks about, or none for a plain head.
fn asked_in(head: Str) -> Str? {
  opening = try final_opening(head.bytes)
  name = unicode.trim(head[opening + 1..head.size - 1])
  if looks_blank(name) { none } else { name }
}

// Where the [ is that pairs with the ] at the very end.
fn final_opening(head: [u8]) -> Size? {
  if head.last() != ']' { return none }

  var depth = 0
  for at in reverse 0..head.size {
    if head[at] == ']' { depth += 1 }
    if head[at] == '[' { depth -= 1 }
    if depth == 0 { return at }
  }

  none
}

pub fn dish_in(head: Str) -> Str { asked_in(head) else head }
