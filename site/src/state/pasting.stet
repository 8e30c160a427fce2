// The sheet that's been pasted, and not yet applied.
import json { Json }
import storage
import ../sheet/columns { Choices, ColumnId }
import ../sheet/plan { Plan }
import ./editing

data Draft is Json { text: Text = "", choices: Choices = Choices {}, is_open: Bool = false }

// This outlasts a reload or a look at the table.
live draft = storage.slot("sheet", Draft {}, area: :tab, shows_notice: false)

pub live text = @draft.value.text
pub live choices = @draft.value.choices
pub live is_open = @draft.value.is_open

pub fn open() { @draft.set(Draft { ..@draft.value, is_open: true }) }
pub fn close() { @draft.set(Draft { ..@draft.value, is_open: false }) }

pub fn open_with(sheet: Str) { @draft.set(Draft { text: sheet, is_open: true }) }

pub fn set_text(typed: Str) {
  kept = if typed.is_blank() { Choices {} } else { copy @choices }
  @draft.set(Draft { ..@draft.value, text: typed, choices: kept })
}

pub fn choose_names(column: ColumnId) {
  @draft.set(Draft { ..@draft.value, choices: Choices { ..@choices, names: column } })
}

pub fn tick(column: ColumnId, is_on: Bool) {
  var next = copy @draft.value
  next.choices.tick(column, is_on)
  @draft.set(next)
}

// If the party has changed unseen, the sheet stays open, with the preview that it now has.
pub fn apply(previewed: Plan) {
  if editing.apply(previewed) { @draft.set(Draft {}) }
}
