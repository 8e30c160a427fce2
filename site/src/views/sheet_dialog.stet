// Where the host pastes a sheet, chooses its columns, and sees what Apply would do. The preview's
// words come from sheet/report.stet.
import widgets/dialog
import ../sheet/columns { Column }
import ../sheet/plan { Plan }
import ../sheet/preview { Preview }
import ../sheet/report { Section }
import ../state/pasting
import ../state/potluck
import ../state/refusals { complain }

pub view SheetDialog() {
  live shown = preview.of_text(pasting.text, pasting.choices, potluck.party)
  live ready = @shown.to_apply()

  <dialog.Dialog class="paste" aria-label="Paste a sheet" on.close={pasting.close()}>
    <h2>"Paste a sheet"</h2>
    <div class="halves">
      <div class="source">
        <label>
          "Your sheet, with its heads"
          <textarea
            id="sheet"
            autofocus
            wrap="off"
            spellcheck="false"
            placeholder="Name,Tacos,Curry\nDee,yes,no"
            value={pasting.text}
            on.input={pasting.set_text(value)}
          ></textarea>
        </label>
        if not @shown.columns.is_empty() { <Columns all={@shown.columns}/> }
      </div>
      <section class="outcome" aria-label="Preview" tabindex="0">
        <Lines class="problems danger" section={report.of_problems(@shown.problems)}/>
        if @shown.plan is some(drawn_up) {
          <Changes shown={@shown} drawn_up={drawn_up}/>
        } else if @shown.problems.is_empty() {
          <p class="muted">
            "Copy the cells from your spreadsheet, with a column of names and one for each dish. "
            "Yes, y, x, 1, true and ✓ mean “likes”. No, n, 0 and false mean “doesn't”. "
            "A blank keeps the taste that's recorded."
          </p>
        }
      </section>
    </div>
    <footer>
      <p role="status">{report.status_of(@shown)}</p>
      <button on.click={pasting.close()}>"Close"</button>
      <button
        class="primary"
        disabled={@ready is none}
        on.click={pasting.apply(@ready else return) catch refusal { complain(refusal) }}
      >
        "Apply"
      </button>
    </footer>
  </dialog.Dialog>
}

view Columns(all: [Column]) {
  <label>
    "Names are in"
    <select
      value={all.find_where(column => column.kind == :names) else 0}
      on.change={pasting.choose_names(all[value].id)}
    >
      for column in all key column.at {
        if column.kind != :unused {
          <option value={column.at}>{report.title_of(column)}</option>
        }
      }
    </select>
  </label>
  <ul class="ticks" aria-label="Columns to read">
    for column in all key column.at {
      if column.has_box() {
        <li>
          <label>
            <input
              type="checkbox"
              checked={column.is_ticked}
              on.change={pasting.tick(column.id, checked)}
            />
            <span><ColumnWords column={column}/></span>
          </label>
        </li>
      } else if column.kind == :headless {
        <li><ColumnWords column={column}/></li>
      }
    }
  </ul>
}

view ColumnWords(column: Column) {
  <b>{report.title_of(column)}</b>
  " "
  <small>{report.note_on(column, potluck.party.dishes)}</small>
}

view Changes(shown: Preview, drawn_up: Plan) {
  live words = report.of_plan(drawn_up, potluck.party)

  <Lines class="dishes-added" section={@words.new_dishes}/>
  <Lines class="guests-added" section={@words.new_guests}/>
  <Lines class="tastes-changed" section={@words.changes}/>
  <Lines class="repeated" section={report.of_repeated(shown.repeated)}/>
  <p class="unchanged muted">{report.of_unchanged(shown.unchanged)}</p>
}

view Lines(section: Section, ...div) {
  if section.lines.is_empty() { return }

  <div ...>
    <h3>{section.title}</h3>
    <ul>
      for at, line in section.lines key at { <li>{line}</li> }
    </ul>
  </div>
}
