// What the pointer is on, and which guest has been picked.
import ../rules/combo { Combo }
import ../rules/party { Guest }
import ./display
import ./dragging
import ./potluck

// The guests to light up: those of one combination, or the fans of any of some dishes.
pub type Spotlight = exactly(Combo) | any_of(Combo)

var pointed: Spotlight? = none
var picked_id: Int? = none

// While a guest is carried, the light is on where they would land.
pub live spotlight: Spotlight? = if dragging.carried_id is none {
  @pointed
} else {
  dragging.target.map(combo => Spotlight.exactly(combo))
}

pub live picked = potluck.guests.first_where(guest => guest.id == @picked_id)

// Whatever was under the pointer may have gone, in which case it never hears the pointer leave.
task forget_spotlight {
  restart on potluck.counts, display.shows_bars

  @pointed = none
}

// A later guest may be given the id of one who has been removed.
task forget_removed_guest {
  run while @picked is none

  @picked_id = none
}

pub fn point_at(target: Spotlight) { @pointed = target }

// A finger leaves as soon as it lifts, so what it has tapped stays lit until the next tap.
pub fn leave(pointer: PointerEvent) {
  if not pointer.touch { @pointed = none }
}

pub fn toggle_pick(id: Int) {
  @picked_id = if @picked_id == id { none } else { id }
}

pub fn clear() { (@pointed, @picked_id) = (none, none) }

pub fn Spotlight.shines_on(self, guest: Guest, served: Combo) -> Bool {
  match self {
    :exactly(combo) => guest.likes.among(served) == combo
    :any_of(dishes) => not guest.likes.among(dishes).is_empty()
  }
}
