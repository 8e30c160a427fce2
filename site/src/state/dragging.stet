// Carrying a guest to another place in the picture, which changes what they like.
import browser
import ../layout/vector { Vector }
import ../rules/combo { Combo }
import ./display
import ./pointing
import ./potluck
import ./renaming

// A press that moves less than this many pixels is a click.
const wobble = 6.0

// `pressed_at` is in the window's pixels. `carried_to` is in the picture's units, once it has
// moved.
data Grip {
  guest_id: Int,
  pointer_id: Int,
  pressed_at: Vector,
  carried_to: Vector? = none,
  is_over_picture: Bool = false,
}

var grip: Grip? = none

pub live carried_id = if @grip?.carried_to is none { none } else { @grip?.guest_id }
pub live position = @grip?.carried_to

// The combination that the guest would have if they were dropped now.
pub live target: Combo? = if @grip is some(held) and held.is_over_picture {
  display.combo_at(try held.carried_to)
} else {
  none
}

live tastes = potluck.guests.map(guest => (guest.id, guest.likes))

// The picture can change under a held guest, by a key.
task let_go_on_change {
  restart on @tastes, potluck.served, potluck.replacements, display.shows_bars

  cancel()
}

fn in_window(pointer: PointerEvent) -> Vector {
  Vector { x: pointer.client_x, y: pointer.client_y }
}

// The caption or a toast may lie over the picture, and part of it may be outside the window.
fn is_over_picture(pointer: PointerEvent) -> Bool {
  document.element_from_point(pointer.client_x, pointer.client_y)?.closest("#stage") is not none
}

pub fn grab(guest_id: Int, pointer: PointerEvent) {
  if pointer.button != 0 { return }
  @grip = Grip { guest_id, pointer_id: pointer.id, pressed_at: in_window(pointer) }
}

// The event has to be the stage's own, so that it's measured from the picture's corner.
pub fn carry(pointer: PointerEvent) {
  held = copy (@grip else return)
  if pointer.id != held.pointer_id { return }
  if held.carried_to is none and held.pressed_at.distance_to(in_window(pointer)) < wobble { return }

  point = Vector { x: pointer.x, y: pointer.y } * (display.frame.width / pointer.width)
  @grip = Grip { ..held, carried_to: point, is_over_picture: is_over_picture(pointer) }
  look_again(pointer)
}

// Naming the place may have made the caption tall enough to hide it.
action look_again(pointer: PointerEvent) {
  restart if running

  await next_draw()
  if not is_over_picture(pointer) and edit @grip is some(held) { held.is_over_picture = false }
}

pub fn release(pointer: PointerEvent) {
  held = copy (@grip else return)
  if pointer.id != held.pointer_id { return }

  if held.carried_to is none {
    // A click that ended a rename wasn't meant to close the card.
    if renaming.is_waiting {
      pointing.pick_guest(held.guest_id)
    } else {
      pointing.toggle_pick(held.guest_id)
    }
  } else if is_over_picture(pointer) and copy @target is some(combo) {
    potluck.move_guest(held.guest_id, combo)
  }

  cancel()
}

pub fn cancel() { @grip = none }
