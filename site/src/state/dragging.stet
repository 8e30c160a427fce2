// Carrying a guest to another place in the picture, which changes what they like.
import browser
import ../layout/vector { Vector }
import ../rules/combo { Combo }
import ./display
import ./editing
import ./history
import ./pointing
import ./potluck
import ./renaming

// A swipe can look just like a drag, so a finger has to rest on a face for this long to lift it.
const rest_ms = 333

// A press that moves less than `wobble` pixels has stayed where it was.
table Hand       | wobble: F64 {
  mouse          | 6.0
  resting_finger | 10.0
  lifting_finger | 10.0
}

// `pressed_at` is in the window's pixels. `carried_to` is in the picture's units, once it has
// moved.
data Grip {
  guest_id: Int,
  pointer_id: Int,
  hand: Hand,
  pressed_at: Vector,
  pressed_ms: F64,
  carried_to: Vector? = none,
  is_over_picture: Bool = false,
}

var grip: Grip? = none

// The guest who has just been pressed and let go in the same place.
var tapped_id: Int? = none

pub live lifted_id = if @grip?.hand == :lifting_finger { @grip?.guest_id } else { none }

pub live carried_id = if @grip?.carried_to is none { none } else { @grip?.guest_id }
pub live position = @grip?.carried_to

// The combination that the guest would have if they were dropped now.
pub live target: Combo? = if @grip is some(held) and held.is_over_picture {
  display.combo_at(try held.carried_to)
} else {
  none
}

live tastes = potluck.guests.map(guest => (guest.id, guest.likes))

// The picture can change under a held guest, by a key.
task let_go_on_change {
  restart on @tastes, potluck.served, history.replacements, display.shows_bars

  cancel()
}

task lift_after_resting {
  run while @grip?.hand == :resting_finger

  await sleep(Duration.from_ms(rest_ms))

  // A busy page may have moves that are waiting to be heard, as they are just before a frame.
  _ = await Window.next_frame()
  if edit @grip is some(held) { held.hand = :lifting_finger }
}

// A touch is heard after its `pointerdown`, so this also undoes a second finger's own grab.
task let_go_on_second_finger {
  window.on_touchstart(
    touch => if touch.touches.size > 1 { cancel() },
    capture: true,
    passive: true,
  )
}

fn in_window(pointer: PointerEvent) -> Vector {
  Vector { x: pointer.client_x, y: pointer.client_y }
}

// The caption or a toast may lie over the picture, and part of it may be outside the window.
fn is_over_picture(pointer: PointerEvent) -> Bool {
  document.element_from_point(pointer.client_x, pointer.client_y)?.closest("#stage") is not none
}

pub fn grab(guest_id: Int, pointer: PointerEvent) {
  if pointer.button != 0 { return }

  // On a touch screen, a pen scrolls as a finger does.
  can_scroll = pointer.touch or (pointer.pen and display.has_touch_screen)
  hand = if can_scroll { Hand.resting_finger } else { :mouse }
  @grip = Grip {
    guest_id,
    pointer_id: pointer.id,
    hand,
    pressed_at: in_window(pointer),
    pressed_ms: pointer.time_stamp,
  }
}

// The event has to be the stage's own, so that it's measured from the picture's corner.
pub fn carry(pointer: PointerEvent) {
  held = copy (@grip else return)
  if pointer.id != held.pointer_id { return }

  moved = held.pressed_at.distance_to(in_window(pointer))
  if held.carried_to is none and moved < held.hand.wobble { return }

  // A move that's heard late is still a swipe, if it was made too soon.
  is_too_soon = held.hand == :lifting_finger and pointer.time_stamp - held.pressed_ms < F64(rest_ms)
  if held.hand == :resting_finger or is_too_soon {
    cancel()
    return
  }

  point = Vector { x: pointer.x, y: pointer.y } * (display.frame.width / pointer.width)
  @grip = Grip { ..held, carried_to: point, is_over_picture: is_over_picture(pointer) }
  look_again(pointer)
}

// Naming the place may have made the caption tall enough to hide it.
action look_again(pointer: PointerEvent) {
  restart if running

  await next_draw()
  if not is_over_picture(pointer) and edit @grip is some(held) { held.is_over_picture = false }
}

pub fn release(pointer: PointerEvent) {
  @tapped_id = none
  held = copy (@grip else return)
  if pointer.id != held.pointer_id { return }

  if held.carried_to is none {
    @tapped_id = held.guest_id
  } else if is_over_picture(pointer) and copy @target is some(combo) {
    editing.move_guest(held.guest_id, combo)
  }

  cancel()
}

// The card waits for the click. If it opened as a finger let go, it could take that click itself.
pub fn click() {
  id = replace(edit @tapped_id, none) else return

  // A click that ended a rename wasn't meant to close the card.
  if renaming.is_waiting { pointing.pick_guest(id) } else { pointing.toggle_pick(id) }
}

pub fn cancel() { @grip = none }
