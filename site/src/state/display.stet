// How the party is being looked at. None of this is saved.
import ../picture/scene { narrow_frame, wide_frame }
import ../picture/tabletop { lay_table }
import ./potluck

const narrow_below = 640

var window_width = Window.size().0

task follow_window {
  loop {
    await Window.wait_for(["resize"])
    @window_width = Window.size().0
  }
}

pub live frame = if @window_width < narrow_below { narrow_frame } else { wide_frame }
pub live top = lay_table(potluck.platters, potluck.sittings, potluck.dishes, @frame)
pub live cast = @top.cast
