// Keeps the party in this browser, where other tabs may change it too.
import json
import storage
import widgets/toasts
import ../rules/party { Party }
import ../samples
import ./dragging
import ./history
import ./pointing

var is_notice_dismissed = false

// A save that was edited by hand may leave no ids for new guests. It's numbered afresh here, and
// not when they run out, so that no edit changes the id of a guest who's picked or being renamed.
fn read_saved(text: Str) -> Party? {
  claim if result is some(opened) {
    every guest in opened.guests { guest.id <= Int.max_value() / 2 }
  }

  saved = try json.try_decode<Party>(text)
  if saved.guests.all(guest => guest.id <= Int.max_value() / 2) {
    saved
  } else {
    saved.renumbered()
  }
}

fn hear_other_tab() {
  // Undoing past another tab's change would erase it.
  history.forget()
  @is_notice_dismissed = false
  dragging.cancel()
  pointing.follow_other_tab()
}

live store = storage.slot(
  "party",
  samples.block_party(),
  from_text: read_saved,
  on.outside_change: hear_other_tab(),
)

pub live party = @store.value

// Whether to say that the sample is standing in for a saved party that can't be read.
pub live has_notice = @store.is_unreadable and not @is_notice_dismissed

pub fn dismiss_notice() { @is_notice_dismissed = true }

pub fn save(next: Party) {
  @store.set(next)
  dismiss_notice()
}

// A tab that was asleep hasn't heard what the others saved meanwhile.
pub fn reread() { @store.read_again() }

pub type Verdict = go_ahead | try_again

// Rereads the save before an edit that was aimed at `seen`, and tells the host if it has changed.
// The edit is then to be dropped, since its ids may now be other people's.
pub fn catch_up(take seen: Party) -> Verdict {
  reread()
  if @party == seen { return :go_ahead }

  toasts.show("The potluck was changed in another tab. This is the latest, so please try again.")
  :try_again
}
