// All that follows from a pasted text, the host's choices and the party.
import unicode
import ../rules/combo { max_dishes }
import ../rules/party { Party, max_guests }
import ./cells { Row }
import ./columns { Choices, Column, answer_in, is_name_head }
import ./plan { Plan }
import ./replies { Problem, Replies, Signer }

pub data Preview {
  columns: List<Column> = [],
  problems: List<Problem> = [],
  // There's none until the sheet has heads.
  plan: Plan? = none,
  // The guests who have several rows.
  repeated: List<Signer> = [],
  // How many of the sheet's guests are in the party already, and would keep their tastes.
  unchanged: Int = 0,
}

// The plan, if Apply is on.
pub fn Preview.to_apply(self) -> Plan? {
  if @problems.is_empty() and @plan is some(ready) and not ready.is_empty() { ready } else { none }
}

pub fn of_text(text: Str, choices: Choices, party: Party) -> Preview {
  all_rows = cells.read(text)
  head_row = all_rows.first() else return Preview {}
  if head_row.broken_at is not none or is_a_reply(head_row) { return without_heads(all_rows) }

  rows = all_rows[1..]
  found = columns.survey(head_row, rows.filter(row => row.broken_at is none), party.dishes, choices)
  (gathered, problems) = replies.gather(head_row, rows, found)
  drawn_up = plan.draw_up(party, gathered)
  Preview {
    columns: found,
    problems: crowding(drawn_up, party) + problems,
    repeated: gathered.guests.values().filter(signer => signer.rows.size > 1),
    unchanged: count_unchanged(drawn_up, gathered, party),
    plan: drawn_up,
  }
}

fn is_a_reply(row: Row) -> Bool {
  row.cells.any(cell => answer_in(cell) is not none)
    and not row.cells.any(cell => is_name_head(cell))
}

// No cell can be understood, but the quotes can still be checked.
fn without_heads(rows: [Row]) -> Preview {
  var problems = List<Problem>()
  for at, row in rows {
    if row.broken_at is not none {
      problems.push(Problem { fault: :broken_quote, row: row.number })
    } else if at == 0 {
      problems.push(Problem { fault: :no_heads, row: row.number })
    }
  }

  Preview { problems }
}

fn crowding(drawn_up: Plan, party: Party) -> List<Problem> {
  var problems = List<Problem>()
  dishes = party.dishes.size + drawn_up.new_dishes.size
  if dishes > max_dishes { problems.push(Problem { fault: :too_many_dishes(dishes) }) }
  guests = party.guests.size + drawn_up.new_guests.size
  if guests > max_guests { problems.push(Problem { fault: :too_many_guests(guests) }) }
  problems
}

fn count_unchanged(drawn_up: Plan, gathered: Replies, party: Party) -> Int {
  var count = 0
  for at, guest in party.guests {
    is_on_sheet = gathered.guests.has(unicode.name_key(guest.name))
    if is_on_sheet and drawn_up.changes[at].all(change => change is none) { count += 1 }
  }

  count
}
