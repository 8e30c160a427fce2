// Writes a party as the text that a spreadsheet takes from the clipboard.
import csv
import ../rules/party { Party }
import ./heads { head_for }

pub fn write(party: Party) -> Text {
  var text = "Name"
  for dish in party.dishes { text.add("\t{as_cell(head_for(dish.name))}") }
  for guest in party.guests {
    text.add("\n{as_cell(guest.name)}")
    for dish in party.dishes {
      text.add(if guest.likes.has(dish.slot) { "\tyes" } else { "\tno" })
    }
  }

  text
}

// A name is written by itself, since the writer may otherwise quote the rest of its row too.
fn as_cell(name: Str) -> Text {
  // A guest called +1 needs a mark, which only :words gives. But that would mark 007 as well.
  is_signed = name.starts_with("+") or name.starts_with("-")
  var writer =
    csv.Writer.for_people('\t', [if is_signed { :words } else { :general }], line_ending: :lf)
  writer.write_row([name])
  writer.take_text().trim()
}
