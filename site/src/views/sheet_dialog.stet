// Where the host pastes a sheet, chooses its columns, and sees what Apply would do.
import unicode
import widgets/dialog
import ../picture/labels
import ../picture/wording
import ../rules/combo { max_dishes }
import ../rules/party { Dish, max_guests }
import ../sheet/columns { Column }
import ../sheet/plan { Plan }
import ../sheet/preview { Preview }
import ../sheet/replies { Problem }
import ../sheet/report
import ../state/pasting
import ../state/potluck
import ../state/refusals { complain, explain }

// A cell may be a whole paragraph, and its start is enough to find it by.
const quoted_letters = 30

pub view SheetDialog() {
  live shown = preview.of_text(pasting.text, pasting.choices, potluck.party)
  live ready = @shown.to_apply()

  <dialog.Dialog class="paste" aria-label="Paste a sheet" on.close={pasting.close()}>
    <h2>"Paste a sheet"</h2>
    <div class="halves">
      <div class="source">
        <label>
          "Your sheet, with its heads"
          <textarea
            id="sheet"
            autofocus
            wrap="off"
            spellcheck="false"
            placeholder="Name,Tacos,Curry\nDee,yes,no"
            value={pasting.text}
            on.input={pasting.set_text(value)}
          ></textarea>
        </label>
        if not @shown.columns.is_empty() { <Columns all={@shown.columns}/> }
      </div>
      <section class="outcome" aria-label="Preview" tabindex="0">
        <Lines
          class="problems danger"
          title={@shown.problems.size.with_noun("problem", "problems")}
          lines={@shown.problems.map(problem => describe(problem))}
        />
        if @shown.plan is some(drawn_up) {
          <Changes shown={@shown} drawn_up={drawn_up}/>
        } else if @shown.problems.is_empty() {
          <p class="muted">
            "Copy the cells from your spreadsheet, with a column of names and one for each dish. "
            "Yes, y, x, 1, true and ✓ mean “likes”. No, n, 0 and false mean “doesn't”. "
            "A blank keeps the taste that's recorded."
          </p>
        }
      </section>
    </div>
    <footer>
      <p role="status">
        if not @shown.problems.is_empty() {
          "Fix {@shown.problems.size.with_noun("problem", "problems")} first."
        } else if @ready is none and @shown.plan is not none {
          "Nothing would change."
        } else {
          "Nothing changes until you press Apply."
        }
      </p>
      <button on.click={pasting.close()}>"Close"</button>
      <button
        class="primary"
        disabled={@ready is none}
        on.click={pasting.apply(@ready else return) catch refusal { complain(refusal) }}
      >
        "Apply"
      </button>
    </footer>
  </dialog.Dialog>
}

view Columns(all: [Column]) {
  <label>
    "Names are in"
    <select
      value={all.find_where(column => column.kind == :names) else 0}
      on.change={pasting.choose_names(all[value].id)}
    >
      for column in all key column.at {
        if column.kind != :unused { <option value={column.at}>{title_of(column)}</option> }
      }
    </select>
  </label>
  <ul class="ticks" aria-label="Columns to read">
    for column in all key column.at {
      if column.has_box() {
        <li>
          <label>
            <input
              type="checkbox"
              checked={column.is_ticked}
              on.change={pasting.tick(column.id, checked)}
            />
            <span>
              <b>{title_of(column)}</b>
              " "
              <small>
                if column.dish != column.head {
                  "Stands for {dish_of(column, potluck.party.dishes)}. "
                }
                {standing_of(column)}
              </small>
            </span>
          </label>
        </li>
      } else if column.kind == :headless {
        <li><b>{title_of(column)}</b>" "<small>"Left out, since it has no head."</small></li>
      }
    }
  </ul>
}

view Changes(shown: Preview, drawn_up: Plan) {
  live words = report.of_plan(drawn_up, potluck.party)

  <Lines
    class="dishes-added"
    title={@words.new_dishes.size.with_noun("new dish", "new dishes")}
    lines={@words.new_dishes}
  />
  <Lines
    class="guests-added"
    title={@words.new_guests.size.with_noun("new guest", "new guests")}
    lines={@words.new_guests}
  />
  <Lines
    class="tastes-changed"
    title={@words.changes.size.with_noun("taste changes", "tastes change")}
    lines={@words.changes}
  />
  <Lines
    class="repeated"
    title="Later answers win"
    lines={shown.repeated.map(signer => {
      "{signer.name} has rows {wording.roll_call(signer.rows.map(row => "{row}"), signer.rows.size)}"
    })}
  />
  <p class="unchanged muted">
    "{shown.unchanged.with_noun("guest on the sheet is", "guests on the sheet are")} unchanged."
  </p>
}

view Lines(title: Str, lines: [Text], ...div) {
  if lines.is_empty() { return }

  <div ...>
    <h3>{title}</h3>
    <ul>
      for at, line in lines key at { <li>{line}</li> }
    </ul>
  </div>
}

// A spreadsheet's name for a column, from A to Z and then from AA.
fn letters_of(at: Size) -> Text {
  last = "ABCDEFGHIJKLMNOPQRSTUVWXYZ"[at % 26..at % 26 + 1]
  if at < 26 { last } else { "{letters_of(at / 26 - 1)}{last}" }
}

expect [0, 25, 26, 701, 702].map(at => letters_of(at)) == ["A", "Z", "AA", "ZZ", "AAA"]

fn title_of(column: Column) -> Text {
  if column.head == "" { return "Column {letters_of(column.at)}" }
  if column.id.twins == 0 { column.head } else { "{column.head} (column {letters_of(column.at)})" }
}

// A dish that's on the menu has the name that the page shows for it.
fn dish_of(column: Column, menu: [Dish]) -> Text {
  at = menu.find_where(dish => unicode.name_key(dish.name) == column.dish_key)
    else return column.dish
  labels.for_dishes(menu)[at].name
}

fn standing_of(column: Column) -> Text {
  if column.is_ticked {
    return if column.kind == :on_menu { "On the menu." } else { "A new dish." }
  }

  match column.kind {
    :not_answers(row, cell) => "Left out, since {quoted(cell)} in row {row} isn't an answer."
    :all_blank => "Left out, since all its cells are blank."
    else => "Left out, since you unticked it."
  }
}

fn quoted(cell: Str) -> Text { "“{wording.shortened(cell, quoted_letters)}”" }

fn describe(problem: Problem) -> Text {
  what = match problem.fault {
    :no_heads => "This has answers and no heads. Start with a row that has Name and the dishes."
    :broken_quote => "A quote is broken. A cell that starts with one has to end with one."
    :bad_name(refusal) => explain(refusal)
    :second_column(dish) => "This is a second column for {dish}. Untick one of them."
    :not_an_answer(cell) => "{quoted(cell)} isn't an answer. Use yes, no or a blank."
    :too_many_dishes(count) => "That would make {count} dishes, and there's room for {max_dishes}."
    :too_many_guests(count) => "That would make {count} guests, and there's room for {max_guests}."
  }

  row = problem.row else return what
  if problem.head == "" { "Row {row}: {what}" } else { "Row {row}, under {problem.head}: {what}" }
}
