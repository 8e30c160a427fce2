// Puts a preview into words: its columns, its problems and its plan.
import unicode
import ../pantry
import ../picture/labels
import ../picture/wording
import ../rules/combo { max_dishes }
import ../rules/party { Dish, Party, max_guests }
import ./columns { Column }
import ./plan { Plan }
import ./preview { Preview }
import ./replies { Problem, Signer }

// A cell may be a whole paragraph, and its start is enough to find it by.
const quoted_letters = 30

pub data Section { title: Text, lines: List<Text> }

// A section whose title counts its lines.
fn counted(take lines: List<Text>, one: Str, many: Str) -> Section {
  Section { title: lines.size.with_noun(one, many), lines }
}

pub data Report { new_dishes: Section, new_guests: Section, changes: Section }

pub fn of_plan(drawn_up: Plan, party: Party) -> Report {
  // Each dish has the name that the page would show, so that look-alikes can be told apart.
  dishes = labels.for_dish_names(party.dishes.map(dish => "{dish.name}") + drawn_up.new_dishes)

  var changes = List<Text>()
  for at, guest in party.guests {
    for dish, change in drawn_up.changes[at] {
      is_liked = change else continue
      changes.push("{guest.name} {if is_liked { "now" } else { "no longer" }} likes {dishes[dish]}")
    }
  }

  var new_guests = List<Text>()
  for at, name in drawn_up.new_guests {
    var liked = List<Text>()
    for dish, change in drawn_up.changes[party.guests.size + at] {
      if change == true { liked.push(dishes[dish]) }
    }

    new_guests.push("{name} likes {if liked.is_empty() { "nothing" } else { liked.join(" + ") }}")
  }

  new_dishes = List.filled_by(drawn_up.new_dishes.size, at => {
    "{pantry.emoji_for(drawn_up.new_dishes[at])} {dishes[party.dishes.size + at]}"
  })

  Report {
    new_dishes: counted(new_dishes, "new dish", "new dishes"),
    new_guests: counted(new_guests, "new guest", "new guests"),
    changes: counted(changes, "taste changes", "tastes change"),
  }
}

pub fn of_repeated(signers: [Signer]) -> Section {
  lines = signers.map(signer => {
    rows = signer.rows.map(row => "{row}")
    "{signer.name} has rows {wording.roll_call(rows, rows.size)}"
  })

  Section { title: "Later answers win", lines }
}

pub fn of_unchanged(guests: Int) -> Text {
  "{guests.with_noun("guest on the sheet is", "guests on the sheet are")} unchanged."
}

// The line beside Apply.
pub fn status_of(shown: Preview) -> Text {
  if not shown.problems.is_empty() {
    "Fix {shown.problems.size.with_noun("problem", "problems")} first."
  } else if shown.plan is some(drawn_up) and drawn_up.is_empty() {
    "Nothing would change."
  } else {
    "Nothing changes until you press Apply."
  }
}

pub fn of_problems(problems: [Problem]) -> Section {
  counted(problems.map(problem => describe(problem)), "problem", "problems")
}

fn describe(problem: Problem) -> Text {
  what = match problem.fault {
    :no_heads => "This has answers and no heads. Start with a row that has Name and the dishes."
    :broken_quote => "A quote is broken. A cell that starts with one has to end with one."
    :bad_name(refusal) => refusal.explanation()
    :second_column(dish) => "This is a second column for {dish}. Untick one of them."
    :not_an_answer(cell) => "{quoted(cell)} isn't an answer. Use yes, no or a blank."
    :too_many_dishes(count) => "That would make {count} dishes, and there's room for {max_dishes}."
    :too_many_guests(count) => "That would make {count} guests, and there's room for {max_guests}."
  }

  row = problem.row else return what
  if problem.head == "" { "Row {row}: {what}" } else { "Row {row}, under {problem.head}: {what}" }
}

fn quoted(cell: Str) -> Text { "“{wording.shortened(cell, quoted_letters)}”" }

pub fn title_of(column: Column) -> Text {
  if column.head == "" { return "Column {letters_of(column.at)}" }
  if column.id.twins == 0 { column.head } else { "{column.head} (column {letters_of(column.at)})" }
}

// A spreadsheet's name for a column, from A to Z and then from AA.
fn letters_of(at: Size) -> Text {
  last = "ABCDEFGHIJKLMNOPQRSTUVWXYZ"[at % 26..at % 26 + 1]
  if at < 26 { last } else { "{letters_of(at / 26 - 1)}{last}" }
}

expect [0, 25, 26, 701, 702].map(at => letters_of(at)) == ["A", "Z", "AA", "ZZ", "AAA"]

// What becomes of a column, and why.
pub fn note_on(column: Column, menu: [Dish]) -> Text {
  if column.dish == column.head { return standing_of(column) }
  "Stands for {dish_of(column, menu)}. {standing_of(column)}"
}

// A dish that's on the menu has the name that the page shows for it.
fn dish_of(column: Column, menu: [Dish]) -> Text {
  at = menu.find_where(dish => unicode.name_key(dish.name) == column.dish_key)
    else return column.dish
  labels.for_dishes(menu)[at].name
}

fn standing_of(column: Column) -> Text {
  if column.is_ticked {
    return if column.kind == :on_menu { "On the menu." } else { "A new dish." }
  }

  match column.kind {
    :not_answers(row, cell) => "Left out, since {quoted(cell)} in row {row} isn't an answer."
    :headless => "Left out, since it has no head."
    :all_blank => "Left out, since all its cells are blank."
    else => "Left out, since you unticked it."
  }
}
