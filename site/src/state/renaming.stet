// Gives guests and dishes their new names. A field is left as the pointer goes down, and a new name
// can move or remove what's under it, so a rename waits until that press has had its click.
import ../rules/combo { Slot }
import ../rules/party { Party }
import ./history
import ./refusals { complain }
import ./saving

pub type Named = guest(id: Int) | dish(slot: Slot)

// A rename is typed until its field is left, and then waits to be finished. `seen` is the party as
// it was when the field was left.
type Stage = typing | waiting(seen: Party)

data Rename { named: Named, name: Text, stage: Stage = :typing }

fn Rename.is_typed_for(self, named: Named) -> Bool { @named == named and @stage is :typing }

// The oldest comes first. Only one waits at a time, but the next may be typed meanwhile.
var unfinished: List<Rename> = []

pub live is_waiting = @unfinished.any(rename => rename.stage is :waiting(_))

// What a field shows in place of the name that's recorded.
pub fn unfinished_name(named: Named) -> Text? {
  @unfinished.last_where(rename => rename.named == named)?.name
}

pub fn type_name(named: Named, name: Str) {
  call_off(named)
  @unfinished.push(Rename { named, name })
}

// It's too late for this once the field has been left.
pub fn call_off(named: Named) { @unfinished.retain(rename => not rename.is_typed_for(named)) }

pub fn leave_field(named: Named) {
  at = @unfinished.find_where(rename => rename.is_typed_for(named)) else return
  typed = @unfinished.remove(at)

  // Any earlier rename has to give up its turn to wait.
  finish()
  @unfinished.push(Rename { ..typed, stage: :waiting(saving.party) })
  if not follow_press.running { finish() }
}

// Ends a rename without waiting for any press, as Enter does.
pub fn submit(named: Named) {
  leave_field(named)
  finish()
}

// This follows `mousedown`, since that's what moves the focus. A tap sends one too.
pub action follow_press() {
  restart if running

  await Window.wait_for(["mouseup", "pointerup", "dragend", "contextmenu", "blur"])

  // The click comes straight after those.
  await sleep(0ms)
  finish()
}

// A field hears no blur when its page is reloaded or closed.
task finish_on_leaving {
  run while not @unfinished.is_empty()

  await Window.wait_for(["pagehide"])
  for rename in copy @unfinished { submit(rename.named) }
}

// Records the rename that's waiting, if there is one. Returns false if it was dropped, because
// another tab has changed the party.
pub fn finish() -> ignorable Bool {
  at = @unfinished.find_where(rename => rename.stage is :waiting(_)) else return true
  Rename { named, name, stage } = @unfinished.remove(at)
  if stage is :waiting(seen) and saving.catch_up(seen) == :try_again { return false }

  history.change(it => match named {
    :guest(id) => it.rename_guest(id, name)
    :dish(slot) => it.rename_dish(slot, name)
  }) catch refusal {
    complain(refusal)
  }

  true
}
