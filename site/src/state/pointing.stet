// What the pointer is on, and which guest has been picked.
import ../rules/combo { Combo }
import ../rules/party { Guest, Party }
import ./display
import ./dragging
import ./potluck

// The guests to light up: those of one combination, or the fans of any of some dishes.
pub type Spotlight = exactly(Combo) | any_of(Combo)

// An id alone could be anyone's, so this has the party in which it was last known to be the
// guest's.
data Pick { id: Int, party: Party }

var pointed: Spotlight? = none
var pick: Pick? = none

// While a guest is carried, the light is on where they would land.
pub live spotlight: Spotlight? = if dragging.carried_id is none {
  @pointed
} else {
  dragging.target.map(combo => Spotlight.exactly(combo))
}

pub live picked = potluck.guests.first_where(guest => guest.id == @pick?.id)

// Whatever was under the pointer may have gone, in which case it never hears the pointer leave.
task forget_spotlight {
  restart on potluck.counts, display.shows_bars

  @pointed = none
}

pub fn point_at(target: Spotlight) { @pointed = target }

// A finger leaves as soon as it lifts, so what it has tapped stays lit until the next tap.
pub fn leave(pointer: PointerEvent) {
  if not pointer.touch { @pointed = none }
}

// A guest who has gone isn't remembered, since a later one may be given their id.
pub fn pick_guest(id: Int) {
  @pick = if potluck.party.guest(id) is none { none } else { Pick { id, party: potluck.party } }
}

pub fn toggle_pick(id: Int) {
  if @pick?.id == id { @pick = none } else { pick_guest(id) }
}

pub fn follow_edit() {
  if @pick?.id is some(id) { pick_guest(id) }
}

// Another tab doesn't say whether it edited the party or replaced it. But the only edit that
// changes both the menu and who's coming is a sheet, which adds to their ends. A new name may be a
// new guest.
pub fn follow_other_tab() {
  Pick { id, party: was } = copy (@pick else return)
  now = copy potluck.party
  is_edit = was.dishes == now.dishes
    or was.guests.map(guest => guest.name) == now.guests.map(guest => guest.name)
    or is_start_of(was, now)
    or is_start_of(now, was)
  if is_edit and was.guest(id)?.name == now.guest(id)?.name { pick_guest(id) } else { @pick = none }
}

fn is_start_of(smaller: Party, larger: Party) -> Bool {
  (dishes, guests) = (smaller.dishes.size, smaller.guests.size)
  dishes <= larger.dishes.size
    and guests <= larger.guests.size
    and larger.dishes[..dishes] == smaller.dishes
    and larger.guests[..guests].map(guest => guest.name) == smaller.guests.map(guest => guest.name)
}

pub fn clear() { (@pointed, @pick) = (none, none) }

pub fn Spotlight.shines_on(self, guest: Guest, served: Combo) -> Bool {
  match self {
    :exactly(combo) => guest.likes.among(served) == combo
    :any_of(dishes) => not guest.likes.among(dishes).is_empty()
  }
}
