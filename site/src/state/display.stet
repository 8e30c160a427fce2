// How the party is being looked at. None of this is saved.
import ../layout/vector { Vector }
import ../picture/chart { unfold }
import ../picture/labels
import ../picture/scene { narrow_frame, wide_frame }
import ../picture/tabletop { lay_table }
import ../picture/tags { place_tags }
import ../picture/wording
import ../rules/combo { Combo }
import ./potluck

const narrow_below = 640

var window_width = Window.size().0

task follow_window {
  loop {
    await Window.wait_for(["resize"])
    @window_width = Window.size().0
  }
}

pub var has_touch_screen = Window.matches_media("(any-pointer: coarse)")
pub var shows_bars = false

pub live frame = if @window_width >= narrow_below { wide_frame } else { narrow_frame }
pub live top = lay_table(potluck.platters, potluck.sittings, potluck.dishes, @frame)
pub live tags = place_tags(@top.cast, potluck.dishes, @top.cloth)

pub live chart = unfold(
  potluck.sittings,
  wording.dishes_in(potluck.served, potluck.dishes),
  potluck.apparent_counts,
  @frame,
)

pub live cast = if @shows_bars { @chart.cast } else { @top.cast }

pub live faces = labels.for_faces(potluck.guest_names)

// A tag isn't the place that lies under it, which is mostly outside its own platter.
pub fn combo_at(point: Vector) -> Combo? {
  if @shows_bars { return @chart.combo_at(point, @frame) }
  if @tags.any(tag => tag.covers(point)) { none } else { @top.combo_at(point) }
}

pub fn toggle_bars() { @shows_bars = not @shows_bars }
