// Unfolds the table into bars. Each platter shrinks to head a column, each combination gets a row,
// and its guests line up to make its bar.
import ../layout/regions { Platter }
import ../layout/vector { Vector }
import ../rules/combo { Combo }
import ../rules/groups { Group, times_in }
import ../rules/party { Dish, Guest }
import ../rules/seating { Sitting }
import ./lettering { Line }
import ./scene { Box, Cast, Frame, Token }

const header_height = 70.0
const stair_height = 17.0
const edge = 14.0
const longest_step = 130.0

pub data Bar {
  group: Group,
  box: Box,
  is_aside: Bool,
  // Where the bar would end if it went by its region's area, and not by its count.
  apparent_end: F64,
}

// A column's head. `name_at` is the middle of its name's baseline.
pub data Head { dish: Dish, platter: Platter, name: Line, name_at: Vector }

// The first bar's row has its corner at `start` and `top`, and each guest adds `step` to a bar.
pub data Chart { cast: Cast, heads: List<Head>, bars: List<Bar>, start: F64, top: F64, step: F64 }

// `apparent` has the number of guests that each combination's area suggests.
pub fn unfold(sittings: [Sitting], served: [Dish], apparent: [F64], frame: Frame) -> Chart {
  // Each group has one bar, and each of its guests has one face.
  claim result.bars.map(bar => bar.group) == sittings.map(sitting => sitting.group)
  claim every guest: Guest {
    scene.faces_of(guest, result.cast.tokens) == sittings.sum(sitting => sitting.seats_for(guest))
  }

  (column_width, notes_width) = if frame.is_wide() { (56.0, 130.0) } else { (26.0, 44.0) }
  (heads, top) = column_heads(served, column_width, frame)
  start = 2.0 * edge + column_width * F64(heads.size)

  most =
    sittings.map(sitting => max(F64(sitting.spots.size), apparent[sitting.group.combo.bits])).max()
  step = min(longest_step, (frame.width - start - notes_width) / (most else 1.0))
  room = frame.height - top - edge
  pitch = (room / F64(max(1, sittings.size))).clamp(34.0, 60.0)

  bars = List.filled_by(sittings.size, row => {
    group = sittings[row].group
    y = top + pitch * F64(row)
    Bar {
      group,
      box: Box { x: start, y: y + 2.0, width: step * F64(group.guests.size), height: pitch - 7.0 },
      is_aside: sittings[row].side_plate is not none,
      apparent_end: start + step * apparent[group.combo.bits],
    }
  })

  height = max(frame.height, top + pitch * F64(bars.size) + edge)
  var tokens = List<Token>()
  for row, bar in bars {
    invariant every guest: Guest {
      scene.faces_of(guest, tokens) == sittings[..row].sum(sitting => sitting.seats_for(guest))
    }

    tokens.append(line_up(bar, step))
  }

  cast = Cast {
    height,
    platters: heads.map(head => head.platter),
    tokens: scene.in_guest_order(tokens),
  }

  Chart { cast, heads, bars, start, top, step }
}

// The combination of the row that a point is in.
pub fn Chart.combo_at(self, point: Vector, frame: Frame) -> Combo? {
  @bars.first_where(bar => Box { ..bar.box, x: 0.0, width: frame.width }.has(point))?.group.combo
}

// The heads, and the height that they take. The names go under the platters if they all fit their
// columns, and otherwise above them like stairs, each on a line of its own.
fn column_heads(served: [Dish], column_width: F64, frame: Frame) -> (List<Head>, F64) {
  dishes = served.sorted_by(dish => dish.slot)
  has_stairs = dishes.any(dish => 10.5 * lettering.ems(dish.name) > column_width - 2.5)
  stairs = if has_stairs { stair_height * F64(dishes.size) } else { 0.0 }
  radius = min(18.0, column_width / 2.0 - 2.0)

  heads = List.filled_by(dishes.size, at => {
    (dish, x) = (dishes[at], edge + column_width * (F64(at) + 0.5))
    name = lettering.fit(dish.name, if has_stairs { 12.0 } else { 10.5 }, frame.width - edge - x)
    name_at = if has_stairs {
      Vector { x: x + 5.0 + name.width / 2.0, y: 22.0 + stair_height * F64(at) }
    } else {
      Vector { x, y: 64.0 }
    }

    platter = Platter { slot: dish.slot, center: Vector { x, y: stairs + 32.0 }, radius }
    Head { dish, platter, name, name_at }
  })

  (heads, if has_stairs { stairs + 38.0 + radius } else { header_height })
}

// Each guest stands at the start of their own step of the bar.
fn line_up(bar: Bar, step: F64) -> List<Token> {
  claim every guest: Guest {
    scene.faces_of(guest, result) == times_in(bar.group.guests, guest)
  }

  cell = min(step, bar.box.height)
  List.filled_by(bar.group.guests.size, at => Token {
    guest: bar.group.guests[at],
    combo: bar.group.combo,
    at: Vector { x: bar.box.x + step * F64(at) + cell / 2.0, y: bar.box.middle().y },
    radius: 0.47 * cell,
  })
}
