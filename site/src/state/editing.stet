// All that the host can do to the party, but for a rename. Each of these comes after any rename
// that its click has ended, and this is the one file that sees to that.
//
// An edit goes one way: from here to renaming.stet, from either to history.stet, and from there to
// saving.stet.
import ../name_list
import ../pantry
import ../rules/combo { Combo, Slot }
import ../rules/party { Party, Refusal }
import ../sheet/plan { Plan }
import ./history
import ./pointing
import ./renaming
import ./saving

// The party for a click that only reads it, as a copy does.
pub fn settled_party() -> Party {
  renaming.finish()
  saving.party
}

// Every edit starts here. Returns false if it has to be dropped, because another tab has changed
// the party.
fn begin() -> Bool {
  renaming.finish() and saving.catch_up(saving.party) == :go_ahead
}

// Returns false if the change was dropped.
fn change<E>(make_change: fn(edit Party) fails E) -> ignorable Bool fails E {
  if not begin() { return false }

  history.change(make_change)
  true
}

pub fn undo() {
  if begin() { history.step_back() }
}

pub fn redo() {
  if begin() { history.step_forward() }
}

// Returns the party that gave way, if one did.
pub fn replace_party(next: Party) -> Party? {
  if not begin() { return none }

  pointing.clear()
  if next == saving.party { return none }
  was = copy saving.party
  history.replace_party(next)
  was
}

pub fn serve(chosen: Combo) { change(it => it.serve(chosen)) }
pub fn set_served(slot: Slot, is_on: Bool) { serve(saving.party.served.setting(slot, is_on)) }

// Adds everyone in a list, or nobody if any name is refused.
pub fn add_guests(list: Str, likes: Combo) -> Bool {
  names = name_list.names_in(list)
  if names.is_empty() { fail Refusal.blank }
  change(it => for name in names { it.add_guest(name, likes) })
}

pub fn apply(previewed: Plan) -> Bool { change(it => it = previewed.applied_to(it)) }

pub fn move_guest(id: Int, place: Combo) { change(it => it.move_guest(id, place)) }
pub fn remove_guest(id: Int) { change(it => it.remove_guest(id)) }

pub fn set_like(id: Int, slot: Slot, is_liked: Bool) {
  change(it => it.set_like(id, slot, is_liked))
}

pub fn add_dish(name: Str) -> Bool { change(it => it.add_dish(name, pantry.emoji_for(name))) }
pub fn set_emoji(slot: Slot, emoji: Str) { change(it => it.set_emoji(slot, emoji)) }
pub fn remove_dish(slot: Slot) { change(it => it.remove_dish(slot)) }
