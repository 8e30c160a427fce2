// What a sheet's ticked columns say, whatever party it's pasted on.
import unicode
import ../rules/party { Refusal, checked_name }
import ./cells { Row }
import ./columns { Column, answer_in }

pub type Fault =
  | no_heads
  | broken_quote
  | bad_name(Refusal)
  | second_column(dish: Text)
  | not_an_answer(Text)
  | too_many_dishes(Int)
  | too_many_guests(Int)

// `head` is empty if there's none.
pub data Problem { fault: Fault, row: Int? = none, head: Text = "" }

pub data Signer { name: Text, rows: List<Int> = [] }

// Each key is a name's `name_key`. The dishes and guests are in the sheet's order, as first
// spelled.
pub data Replies {
  dishes: Map<Text, Text> = Map(),
  guests: Map<Text, Signer> = Map(),
  // For a guest and a dish, whether the last answer was "likes".
  answers: Map<(Text, Text), Bool> = Map(),
}

// So the party will store each name just as it's spelled here.
pub spec fn Replies.are_trimmed(self) -> Bool {
  (every _, name in @dishes { unicode.trim(name) == name })
    and every _, signer in @guests { unicode.trim(signer.name) == signer.name }
}

// Whether a ticked cell in one of that guest's rows gives that answer about that dish.
spec fn is_given(
  taste: (Text, Text),
  is_liked: Bool,
  rows: [Row],
  columns: [Column],
  names: Column,
) -> Bool {
  any row in rows {
    unicode.name_key(unicode.trim(row.cell(names.at))) == taste.0 and any column in columns {
      column.is_ticked and column.dish_key == taste.1 and answer_in(row.cell(column.at)) == is_liked
    }
  }
}

// Whatever has a problem is left out of the replies.
pub fn gather(head_row: Row, rows: [Row], columns: [Column]) -> (Replies, List<Problem>) {
  claim result.0.are_trimmed()

  // Each dish is one that a ticked column stands for, and never the question around it.
  claim every key, name in result.0.dishes {
    any column in columns {
      column.is_ticked and column.dish_key == key and name == unicode.trim(column.dish)
    }
  }

  // No answer is made up, as from a blank or from a column that isn't ticked.
  claim if columns.first_where(column => column.kind == :names) is some(names) {
    every taste, is_liked in result.0.answers { is_given(taste, is_liked, rows, columns, names) }
  }

  var replies = Replies {}, problems = List<Problem>()
  ticked = columns.filter(column => column.is_ticked)
  for column in ticked {
    name = checked_name(column.dish, []) catch refusal {
      problems.push(Problem { fault: :bad_name(refusal), row: head_row.number, head: column.head })
      continue
    }

    if replies.dishes.get(column.dish_key) is some(first) {
      problems.push(Problem {
        fault: :second_column(first),
        row: head_row.number,
        head: column.head,
      })
    } else {
      replies.dishes[column.dish_key] = name
    }
  }

  names = columns.first_where(column => column.kind == :names) else panic("a column has the names")
  for row in rows {
    if row.broken_at is some(at) {
      problems.push(Problem { fault: :broken_quote, row: row.number, head: head_row.cell(at) })
      continue
    }

    guest: Text? = replies.sign(row.cell(names.at), row.number) catch refusal {
      problems.push(Problem { fault: :bad_name(refusal), row: row.number, head: names.head })
      none
    }

    for column in ticked {
      cell = row.cell(column.at)
      if cell == "" { continue }
      is_liked = answer_in(cell) else {
        problems.push(Problem { fault: :not_an_answer(cell), row: row.number, head: column.head })
        continue
      }

      if guest is some(key) { replies.answers[(key, column.dish_key)] = is_liked }
    }
  }

  (replies, problems)
}

// Gives a guest one more row, and returns their key.
fn Replies.sign(edit self, typed: Str, row: Int) -> Text {
  name = checked_name(typed, [])
  key = unicode.name_key(name)
  @guests.get_or_insert(key, Signer { name }).rows.push(row)
  key
}
