// Pressing on a guest's face. A tap opens their card, and carrying them to another place in the
// picture changes what they like.
import browser
import ../layout/vector { Vector }
import ../rules/combo { Combo }
import ./display
import ./editing
import ./history
import ./pointing
import ./potluck
import ./renaming

// A swipe can look just like a drag, so a finger has to rest on a face for this long to lift it.
const rest_ms = 333

// A press that moves less than `wobble` pixels has stayed where it was.
table Device | wobble: F64 | first_stage: Stage {
  mouse      | 6.0         | :held
  finger     | 10.0        | :resting
}

type Stage =
  // A finger is down, but it's still the browser's to scroll with.
  | resting
  // The guest will follow the next move.
  | held
  // `to` is in the picture's units. It's hidden if the host sees something else there.
  | carried(to: Vector, is_hidden: Bool)
  // It was let go where it began. The card waits for the click, which it could otherwise take
  // itself by opening under a finger.
  | tapped

// `began_at` is in the window's pixels.
data Press {
  guest_id: Int,
  pointer_id: Int,
  device: Device,
  began_at: Vector,
  began_ms: F64,
  stage: Stage,
}

type Happening = rested | moved(PointerEvent) | let_go(PointerEvent) | clicked | called_off

var press: Press? = none

// How a press becomes a tap, a swipe, a move or nothing. The first arm that fits is taken.
fn follow(happening: Happening) {
  now = copy (@press else return)
  match (now.stage, happening) {
    // A tap. Its click may never come, in which case the next press mustn't stand in for it.
    (:tapped, :clicked) => finish_tap(now.guest_id)
    (:tapped, :let_go(_)) => end()
    (:tapped, _) => {}

    // Nothing.
    (_, :called_off) => end()
    (_, :moved(pointer) | :let_go(pointer)) if pointer.id != now.pointer_id => {}

    // It stays where it began.
    (:resting, :rested) => go_to(:held)
    (:resting | :held, :moved(pointer)) if now.is_wobble(pointer) => {}
    (:resting | :held, :let_go(_)) => go_to(:tapped)

    // A swipe, which is left to the browser.
    (:resting, :moved(_)) => end()
    (_, :moved(pointer)) if now.is_too_soon(pointer) => end()

    // A move.
    (_, :moved(pointer)) => carry_to(pointer)
    (:carried(_, _), :let_go(pointer)) => finish_move(now.guest_id, pointer)

    else => {}
  }
}

fn go_to(stage: Stage) {
  if edit @press is some(now) { now.stage = stage }
}

fn end() { @press = none }

fn Press.is_wobble(self, pointer: PointerEvent) -> Bool {
  @began_at.distance_to(in_window(pointer)) < @device.wobble
}

// A finger's move that's heard late is still a swipe, if it was made before the rest was up.
fn Press.is_too_soon(self, pointer: PointerEvent) -> Bool {
  @device == :finger and pointer.time_stamp - @began_ms < F64(rest_ms)
}

fn in_window(pointer: PointerEvent) -> Vector {
  Vector { x: pointer.client_x, y: pointer.client_y }
}

fn finish_tap(guest_id: Int) {
  end()

  // A click that ended a rename wasn't meant to close the card.
  if renaming.is_waiting { pointing.pick_guest(guest_id) } else { pointing.toggle_pick(guest_id) }
}

action carry_to(pointer: PointerEvent) {
  restart if running

  point = Vector { x: pointer.x, y: pointer.y } * (display.frame.width / pointer.width)
  go_to(:carried(point, false))
  look_under(pointer)

  // Naming the place may have made the caption tall enough to hide it.
  await next_draw()
  look_under(pointer)
}

fn finish_move(guest_id: Int, pointer: PointerEvent) {
  look_under(pointer)
  if copy @target is some(combo) { editing.move_guest(guest_id, combo) }
  end()
}

// The caption or a toast may lie over the picture, and part of it may be outside the window. A
// place that has once been hidden stays so until the pointer moves.
fn look_under(pointer: PointerEvent) {
  on_top = document.element_from_point(pointer.client_x, pointer.client_y)
  if on_top?.closest("#stage") is none and @position is some(to) { go_to(:carried(to, true)) }
}

// The guest whom a finger has lifted, whether or not it has carried them yet.
pub live lifted_id: Int? = match @press {
  some(Press { guest_id, device: :finger, stage: :held | :carried(_, _), .. }) => guest_id
  else => none
}

pub live position: Vector? = if @press?.stage is some(:carried(to, _)) { to } else { none }
pub live carried_id = if @position is none { none } else { @press?.guest_id }

// The combination that the guest would have if they were dropped now.
pub live target: Combo? = if @press?.stage is some(:carried(to, false)) {
  display.combo_at(to)
} else {
  none
}

pub fn grab(guest_id: Int, pointer: PointerEvent) {
  if pointer.button != 0 { return }

  // On a touch screen, a pen scrolls as a finger does.
  can_scroll = pointer.touch or (pointer.pen and display.has_touch_screen)
  device = if can_scroll { Device.finger } else { :mouse }
  @press = Press {
    guest_id,
    pointer_id: pointer.id,
    device,
    began_at: in_window(pointer),
    began_ms: pointer.time_stamp,
    stage: device.first_stage,
  }
}

// The event has to be the stage's own, so that it's measured from the picture's corner.
pub fn carry(pointer: PointerEvent) { follow(:moved(pointer)) }

pub fn release(pointer: PointerEvent) { follow(:let_go(pointer)) }
pub fn click() { follow(:clicked) }
pub fn cancel() { follow(:called_off) }

task lift_after_resting {
  run while @press?.stage == :resting

  await sleep(Duration.from_ms(rest_ms))

  // A busy page may have moves that are waiting to be heard, as they are just before a frame.
  _ = await Window.next_frame()
  follow(:rested)
}

live tastes = potluck.guests.map(guest => (guest.id, guest.likes))

// The picture can change under a held guest, by a key.
task let_go_on_change {
  restart on @tastes, potluck.served, history.replacements, display.shows_bars

  cancel()
}

// A touch is heard after its `pointerdown`, so this also undoes a second finger's own grab.
task let_go_on_second_finger {
  window.on_touchstart(
    touch => if touch.touches.size > 1 { cancel() },
    capture: true,
    passive: true,
  )
}
