// Takes the party from one step to the next, saving each, and back again for Undo. These functions
// act at once, so a control goes through editing.stet, which first sees that it may.
import extra/undo
import ../rules/party { Party }
import ./pointing
import ./saving

// `replacements` counts the samples and links that led to this party. An id stands for the same
// guest in two steps only if they agree on it.
data Step { party: Party, replacements: Int }

var steps = undo.History<Step>.new(max_steps: 200)
pub var replacements = 0

live step = Step { party: saving.party, replacements: @replacements }
pub live can_undo = @steps.can_undo()
pub live can_redo = @steps.can_redo()

fn go_to(next: Step) {
  if next.replacements != @replacements { pointing.clear() }
  @replacements = next.replacements
  saving.save(next.party)
  pointing.follow_edit()
}

// Makes a change as one step to undo. A change that fails partway leaves nothing behind.
pub fn change<E>(make_change: fn(edit Party) fails E) fails E {
  var changed = copy @step
  @steps.change(edit changed, it => make_change(edit it.party))
  if changed != @step { go_to(changed) }
}

pub fn replace_party(next: Party) {
  @steps.record(@step)
  go_to(Step { party: next, replacements: @replacements + 1 })
}

pub fn step_back() {
  var earlier = copy @step
  if @steps.undo(edit earlier) { go_to(earlier) }
}

pub fn step_forward() {
  var later = copy @step
  if @steps.redo(edit later) { go_to(later) }
}

pub fn forget() { @steps.clear() }
