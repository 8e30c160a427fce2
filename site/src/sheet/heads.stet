// Which dish a column's head stands for, and which head to write for a dish.
import unicode
import ../rules/party { looks_blank }

const marks = ascii_set("'")

// The dish that a question such as "Would you eat? [Tacos]" asks about, or none for a plain head.
fn asked_in(head: Str) -> Str? {
  opening = try final_opening(head.bytes)
  name = unicode.trim(head[opening + 1..head.size - 1])
  if looks_blank(name) { none } else { name }
}

// Where the [ is that pairs with the ] at the very end.
fn final_opening(head: [u8]) -> Size? {
  if head.last() != ']' { return none }

  var depth = 0
  for at in reverse 0..head.size {
    if head[at] == ']' { depth += 1 }
    if head[at] == '[' { depth -= 1 }
    if depth == 0 { return at }
  }

  none
}

pub fn dish_in(head: Str) -> Str {
  if asked_in(head) is some(name) { return name }
  if head.strip_suffix("'") is some(name) and needs_mark(name) { name } else { head }
}

// A head that's read as this dish, even if the dish's own name would pass for a question.
pub fn head_for(dish: Str) -> Text {
  if needs_mark(dish) { return "{dish}'" }
  if asked_in(dish) is none { dish } else { "[{dish}]" }
}

// A name such as "Dip :] [hot]" is misread both bare and in brackets, so its head ends in a mark. A
// name that looks like such a head needs one too.
fn needs_mark(dish: Str) -> Bool {
  bare = dish.trim_end_chars(marks)
  asked_in(bare) is not none and asked_in("[{bare}]") != bare
}
