// Puts a sample or a link's party in place of this one, and asks first if that would lose the
// host's own work.
import ../rules/party { Party }
import ../samples
import ./editing
import ./saving

// A party that's waiting for the host to agree to it, because it would replace their own work.
pub var offered: Party? = none

// The last of their own that the host agreed to replace in this tab. It's kept apart from the
// history, which forgets its oldest steps, and all of them when another tab saves.
pub var replaced: Party? = none

pub fn offer(next: Party) {
  saving.reread()
  current = editing.settled_party()
  @offered = next
  if next == current or samples.is_disposable(current) { accept_offer() }
}

pub fn accept_offer() {
  next = replace(edit @offered, none) else return
  was = editing.replace_party(next) else return
  if not samples.is_disposable(was) { @replaced = was }
}

pub fn decline_offer() { @offered = none }
