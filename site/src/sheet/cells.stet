// Cuts pasted text into rows of cells.
import csv
import unicode
import ../rules/party { looks_blank }

// `number` is the one that a spreadsheet would show beside the row. A row that has a broken quote
// has no cells, and `broken_at` is that quote's column.
pub data Row { number: Int, cells: List<Text> = [], broken_at: Size? = none }

pub fn Row.cell(self, column: Int) -> Str { @cells.get(column) else "" }

// A spreadsheet copies 9" pie with no quotes round it.
const leniency = csv.Leniency { quotes: :allow_bare, trim_around_quotes: true }

// The rows that aren't blank. A broken quote spoils only its own row, unless it never closes.
pub fn read(text: Str) -> List<Row> {
  lines = text.split('\n').list()
  first = lines.first_where(line => not looks_blank(line)) else return []
  separator: csv.Separator = if first.has('\t') { '\t' } else { ',' }
  var reader =
    csv.line_reader_with(csv.Options { separator, leniency, max_row_bytes: Size.largest() })

  var rows = List<Row>(), number = 1
  for line in lines {
    match reader.add_line(line) {
      :row => {
        cells = reader.row.map(cell => tidied(cell))
        if cells.any(cell => cell != "") { rows.push(Row { number, cells }) }
      }
      :invalid(_) => rows.push(broken_row(number, reader.raw_lines(), separator))
      :need_input => {}
    }

    if not reader.is_mid_row() { number += 1 }
  }

  if reader.end() is :invalid(_) { rows.push(broken_row(number, reader.raw_lines(), separator)) }
  rows
}

fn tidied(cell: Str) -> Text {
  if looks_blank(cell) { "" } else { unicode.trim(csv.unescape_formula(unicode.trim(cell))) }
}

// The reader doesn't say which cell it refused, so this counts the sound ones before it.
fn broken_row(number: Int, written: [u8], separator: csv.Separator) -> Row {
  var column: Size = 0, cell = "", is_in_quotes = false
  for piece in written.split(separator) {
    cell.add(piece.utf8_lossy())
    if piece.count(byte => byte == '"') % 2 == 1 { is_in_quotes = not is_in_quotes }
    if is_in_quotes { continue }
    _ = csv.rows(cell, separator) catch _ { break }
    column += 1
    cell.clear()
  }

  Row { number, broken_at: column }
}
