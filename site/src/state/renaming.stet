// Gives guests and dishes their new names. A field is left as the pointer goes down, and a new name
// can move or remove what's under it, so a rename waits until that press has had its click.
import ../rules/combo { Slot }
import ../rules/party { Party }
import ./history
import ./refusals { complain }
import ./saving

pub type Named = guest(id: Int) | dish(slot: Slot)

// `party` is the one in which the name was typed.
data Rename { named: Named, name: Text, party: Party }

var waiting: Rename? = none

pub live is_waiting = @waiting is not none

pub fn waiting_name(named: Named) -> Text? {
  if @waiting is some(it) and it.named == named { copy it.name } else { none }
}

// This follows `mousedown`, since that's what moves the focus. A tap sends one too.
pub action follow_press() {
  restart if running

  await Window.wait_for(["mouseup", "pointerup", "dragend", "contextmenu", "blur"])

  // The click comes straight after those.
  await sleep(0ms)
  finish()
}

task finish_on_leaving {
  run while @is_waiting

  await Window.wait_for(["pagehide"])
  finish()
}

pub fn rename(named: Named, name: Str) {
  finish()
  @waiting = Rename { named, name, party: saving.party }
  if not follow_press.running { finish() }
}

// Returns false if the rename was dropped, because another tab has changed the party.
pub fn finish() -> ignorable Bool {
  Rename { named, name, party } = replace(edit @waiting, none) else return true
  if saving.catch_up(party) == :try_again { return false }

  history.change(it => match named {
    :guest(id) => it.rename_guest(id, name)
    :dish(slot) => it.rename_dish(slot, name)
  }) catch refusal {
    complain(refusal)
  }

  true
}
