// Which dish a column's head stands for, and which head to write for a dish.
import unicode
import ../rules/party { looks_blank }

const marks = ascii_set("'")

// The dish that a question such as "Would you eat? [Tacos]" asks about, or none for a plain head.
fn asked_in(head: Str) -> Str? {
  opening = try final_opening(head.bytes)
  name = unicode.trim(head[opening + 1..head.size - 1])
  if looks_blank(name) { none } else { name }
}

// How many more ]s than [s there are from `at` on.
spec fn unopened(head: [u8], at: Int) -> Int {
  require 0 <= at <= head.size

  head[at..].count(byte => byte == ']') - head[at..].count(byte => byte == '[')
}

// Whether the [ at `opening` pairs with a ] at the very end: the brackets even out there, and no
// sooner.
spec fn opens_last(head: [u8], opening: Int) -> Bool {
  0 <= opening < head.size - 1
    and head[opening] == '['
    and head[head.size - 1] == ']'
    and unopened(head, opening) == 0
    and every at in opening + 1..head.size { unopened(head, at) > 0 }
}

fn final_opening(head: [u8]) -> Size? {
  claim every at in 0..head.size { not opens_last(head, at) or result == at }
  claim if result is some(at) { opens_last(head, at) }

  if head.last() != ']' { return none }

  var depth = 0
  for at in reverse 0..head.size {
    invariant depth == unopened(head, at)

    if head[at] == ']' { depth += 1 }
    if head[at] == '[' { depth -= 1 }
    if depth == 0 {
      // The brackets are uneven after here, and an earlier [ would need them to be uneven here too.
      prove unopened(head, at) == 0
      return at
    }
  }

  none
}

pub fn dish_in(head: Str) -> Str {
  // A question stands for what's in its brackets, whatever comes before them.
  claim every opening in 0..head.size {
    if opens_last(head.bytes, opening) {
      name = unicode.trim(head[opening + 1..head.size - 1])
      result == if looks_blank(name) { head } else { name }
    }
  }

  // Any other head stands for itself, but for a mark at its end.
  claim result == head
    or head == "{result}'"
    or any at in 0..head.size { opens_last(head.bytes, at) }

  if asked_in(head) is some(name) { return name }
  if head.strip_suffix("'") is some(name) and needs_mark(name) { name } else { head }
}

// A head that's read as this dish, even if the dish's own name would pass for a question.
pub fn head_for(dish: Str) -> Text {
  claim dish_in(result) == dish

  if needs_mark(dish) { return "{dish}'" }
  if asked_in(dish) is none { dish } else { "[{dish}]" }
}

// A name such as "Dip :] [hot]" is misread both bare and in brackets, so its head ends in a mark. A
// name that looks like such a head needs one too.
fn needs_mark(dish: Str) -> Bool {
  bare = dish.trim_end_chars(marks)
  asked_in(bare) is not none and asked_in("[{bare}]") != bare
}
