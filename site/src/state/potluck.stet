// The party, and all that follows from it. Other files change it only through the functions here.
import json
import storage
import extra/undo
import widgets/toasts
import ../layout/propose
import ../pantry
import ../picture/labels
import ../picture/tabletop
import ../rules/combo { Combo, Slot }
import ../rules/groups { count_combos }
import ../rules/pairs { rank_pairs }
import ../rules/party { Party, Refusal, looks_blank }
import ../rules/seating
import ../samples
import ../sheet/plan { Plan }
import ./dragging
import ./pointing
import ./renaming

// `replacements` counts the samples and links that led to this party. An id stands for the same
// guest in two steps only if they agree on it.
data Step { party: Party, replacements: Int }

var history = undo.History<Step>.new(max_steps: 200)
pub var replacements = 0
var is_notice_dismissed = false

// A save that was edited by hand may leave no ids for new guests. It's numbered afresh here, and
// not when they run out, so that no edit changes the id of a guest who's picked or being renamed.
fn read_saved(text: Str) -> Party? {
  claim if result is some(opened) {
    every guest in opened.guests { guest.id <= Int.max_value() / 2 }
  }

  saved = try json.try_decode<Party>(text)
  if saved.guests.all(guest => guest.id <= Int.max_value() / 2) {
    saved
  } else {
    saved.renumbered()
  }
}

fn hear_other_tab() {
  // Undoing past another tab's change would erase it.
  @history.clear()
  @is_notice_dismissed = false
  dragging.cancel()
  pointing.follow_other_tab()
}

live store = storage.slot(
  "party",
  samples.block_party(),
  from_text: read_saved,
  on.outside_change: hear_other_tab(),
)

pub live party = @store.value

// These have the names to show. The names that were typed are in `party.dishes`.
pub live dishes = labels.for_dishes(@party.dishes)

pub live guests = @party.guests
pub live guest_names = @guests.map(guest => "{guest.name}")
pub live served = @party.served
pub live menu = @party.menu()
pub live is_table_empty = @guests.is_empty() and @served.is_empty()
pub live ranking = rank_pairs(@dishes, @guests)

// The layout is the slow part, and depends only on these counts, so a new name doesn't redo it.
pub live counts = count_combos(@guests, @served)
live proposal = propose.propose(@counts, @served)

pub live platters = tabletop.served_platters(@proposal.platters, @served)
pub live sittings = seating.seat_guests(@guests, @served, @proposal)
pub live apparent_counts = propose.apparent_counts(@platters, @counts)
pub live accuracy = propose.accuracy(@platters, @counts)

live step = Step { party: @party, replacements: @replacements }
pub live can_undo = @history.can_undo()
pub live can_redo = @history.can_redo()

// Whether to say that the sample is standing in for a saved party that can't be read.
pub live has_notice = @store.is_unreadable and not @is_notice_dismissed

pub fn dismiss_notice() { @is_notice_dismissed = true }

// A tab that was asleep hasn't heard what the others saved meanwhile, so this looks before an edit.
// An edit that was aimed at an older party is dropped, since its ids may now be other people's.
pub fn is_latest(take seen: Party) -> Bool {
  @store.read_again()
  if @party == seen { return true }

  toasts.show("The potluck was changed in another tab. This is the latest, so please try again.")
  false
}

// Every edit starts here, so it comes after any rename that its click has ended.
fn catch_up() -> Bool { renaming.finish() and is_latest(@party) }

fn go_to(next: Step) {
  if next.replacements != @replacements { pointing.clear() }
  @replacements = next.replacements
  @store.set(next.party)
  dismiss_notice()
  pointing.follow_edit()
}

// Makes a change as one step to undo. A change that fails partway leaves nothing behind. Returns
// false if it was dropped.
fn change<E>(make_change: fn(edit Party) fails E) -> ignorable Bool fails E {
  if not catch_up() { return false }

  var changed = copy @step
  @history.change(edit changed, it => make_change(edit it.party))
  if changed != @step { go_to(changed) }
  true
}

pub fn step_back() {
  if not catch_up() { return }

  var earlier = copy @step
  if @history.undo(edit earlier) { go_to(earlier) }
}

pub fn step_forward() {
  if not catch_up() { return }

  var later = copy @step
  if @history.redo(edit later) { go_to(later) }
}

// A party that's waiting for the host to agree to it, because it would replace their own work.
pub var offered: Party? = none

// The last of their own that the host agreed to replace in this tab. It's kept apart from the
// history, which forgets its oldest steps, and all of them when another tab saves.
pub var replaced: Party? = none

pub fn offer(next: Party) {
  renaming.finish()
  @store.read_again()
  @offered = next
  if next == @party or samples.is_disposable(@party) { accept_offer() }
}

pub fn accept_offer() {
  next = replace(edit @offered, none) else return
  if not catch_up() { return }

  pointing.clear()
  if next == @party { return }
  if not samples.is_disposable(@party) { @replaced = @party }
  @history.record(@step)
  go_to(Step { party: next, replacements: @replacements + 1 })
}

pub fn decline_offer() { @offered = none }

pub fn serve(chosen: Combo) { change(it => it.serve(chosen)) }
pub fn set_served(slot: Slot, is_on: Bool) { serve(@served.setting(slot, is_on)) }

// The names in a list that's separated by commas or lines.
pub fn names_in(list: Str) -> List<Text> {
  list.replace("\n", ",")
    .split(',')
    .list()
    .filter(name => not looks_blank(name))
    .map(name => "{name}")
}

// Adds everyone in a list, or nobody if any name is refused.
pub fn add_guests(list: Str, likes: Combo) -> Bool {
  names = names_in(list)
  if names.is_empty() { fail Refusal.blank }
  change(it => for name in names { it.add_guest(name, likes) })
}

pub fn apply(previewed: Plan) -> Bool { change(it => it = previewed.applied_to(it)) }

pub fn rename_guest(id: Int, name: Str) { change(it => it.rename_guest(id, name)) }
pub fn move_guest(id: Int, place: Combo) { change(it => it.move_guest(id, place)) }
pub fn remove_guest(id: Int) { change(it => it.remove_guest(id)) }

pub fn set_like(id: Int, slot: Slot, is_liked: Bool) {
  change(it => it.set_like(id, slot, is_liked))
}

pub fn add_dish(name: Str) -> Bool { change(it => it.add_dish(name, pantry.emoji_for(name))) }
pub fn rename_dish(slot: Slot, name: Str) { change(it => it.rename_dish(slot, name)) }
pub fn set_emoji(slot: Slot, emoji: Str) { change(it => it.set_emoji(slot, emoji)) }
pub fn remove_dish(slot: Slot) { change(it => it.remove_dish(slot)) }
