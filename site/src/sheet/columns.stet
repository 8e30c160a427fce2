// What each column of a sheet is for, and whether it's read.
import json { Json }
import unicode
import ../rules/party { Dish }
import ./cells { Row }
import ./heads { dish_in }

// Whether the cell says "likes", or none if it isn't an answer.
pub fn answer_in(cell: Str) -> Bool? {
  match cell.lower_ascii() {
    "yes" | "y" | "x" | "1" | "true" | "✓" => true
    "no" | "n" | "0" | "false" => false
    else => none
  }
}

pub fn is_name_head(cell: Str) -> Bool { unicode.name_key(cell) == "name" }

// A column goes by its whole head, so that a choice doesn't pass to another as the text is edited.
// `twins` counts the earlier columns with that head.
pub data ColumnId is Json { head_key: Text, twins: Int }

pub data Tick is Json { column: ColumnId, is_on: Bool }

// Where the host has overruled the usual reading.
pub data Choices is Json { names: ColumnId? = none, ticks: List<Tick> = [] }

pub fn Choices.tick(edit self, column: ColumnId, is_on: Bool) {
  @ticks.retain(tick => tick.column != column)
  @ticks.push(Tick { column, is_on })
}

pub type Kind =
  | names
  | unused
  | headless
  | on_menu
  | new_dish
  | all_blank
  | not_answers(row: Int, cell: Text)

// `dish` is the name that the head stands for, and `dish_key` is its `name_key`.
pub data Column {
  at: Size,
  id: ColumnId,
  head: Text,
  dish: Text,
  dish_key: Text,
  kind: Kind,
  is_ticked: Bool,
}

pub fn Column.has_box(self) -> Bool { @kind is not :names | :unused | :headless }

// Just one of the columns has the names.
pub fn survey(head_row: Row, rows: [Row], menu: [Dish], choices: Choices) -> List<Column> {
  // Each column stands for the dish in its own head.
  claim result.size >= head_row.cells.size
  claim every at, column in result {
    column.at == at
      and column.head == head_row.cell(at)
      and column.dish == dish_in(column.head)
      and column.dish_key == unicode.name_key(column.dish)
  }

  width = max(head_row.cells.size, rows.map(row => row.cells.size).max() else 0)
  var ids = List<ColumnId>(), counts = Map<Text, Int>()
  for at in 0..width {
    head_key = unicode.name_key(head_row.cell(at))
    edit twins = counts.get_or_insert(head_key, 0)
    ids.push(ColumnId { head_key, twins })
    twins += 1
  }

  usual_names = head_row.cells.find_where(head => is_name_head(head)) else 0
  names_at = ids.find_where(id => choices.names == id) else usual_names
  menu_keys = menu.map(dish => unicode.name_key(dish.name))
  List.filled_by(width, at => {
    (id, head) = (ids[at], head_row.cell(at))
    dish = dish_in(head)
    dish_key = unicode.name_key(dish)
    kind: Kind = if at == names_at {
      :names
    } else if head == "" {
      if rows.all(row => row.cell(at) == "") { :unused } else { :headless }
    } else if menu_keys.has(dish_key) {
      :on_menu
    } else {
      kind_of_new(at, rows)
    }

    usual = Column { at, id, head, dish, dish_key, kind, is_ticked: kind is :on_menu | :new_dish }
    if usual.has_box() and choices.ticks.first_where(tick => tick.column == id) is some(tick) {
      Column { ..usual, is_ticked: tick.is_on }
    } else {
      usual
    }
  })
}

fn kind_of_new(at: Size, rows: [Row]) -> Kind {
  if rows.first_where(row => row.cell(at) != "" and answer_in(row.cell(at)) is none) is some(row) {
    return :not_answers(row.number, row.cell(at))
  }

  if not rows.is_empty() and rows.all(row => row.cell(at) == "") { :all_blank } else { :new_dish }
}
