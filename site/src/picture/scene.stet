// The parts of the picture, in the units of its viewBox.
import ../layout/regions { Platter }
import ../layout/vector { Vector }
import ../rules/combo { Combo }
import ../rules/geometry { Point, seat_radius }
import ../rules/party { Guest }
import ../rules/seating { Sitting }

// The room that the picture has. It grows downward if it needs more.
pub data Frame { width: F64, height: F64 }

pub fn Frame.is_wide(self) -> Bool { @width > @height }

pub const wide_frame = Frame { width: 860.0, height: 570.0 }
pub const narrow_frame = Frame { width: 400.0, height: 400.0 }

pub data Box { x: F64, y: F64, width: F64, height: F64 }

pub fn Box.middle(self) -> Vector { Vector { x: @x + @width / 2.0, y: @y + @height / 2.0 } }

pub fn Box.has(self, point: Vector) -> Bool {
  @x <= point.x <= @x + @width and @y <= point.y <= @y + @height
}

// One guest's face.
pub data Token { guest: Guest, combo: Combo, at: Vector, radius: F64 }

// The things that glide from one picture to the next.
pub data Cast { height: F64, platters: List<Platter>, tokens: List<Token> }

pub spec fn faces_of(guest: Guest, tokens: [Token]) -> Int {
  tokens.count(token => token.guest == guest)
}

// A point of the seating rules, in seat radii.
pub fn in_seats(point: Point) -> Vector {
  Vector { x: F64(point.x), y: F64(point.y) } * (1.0 / F64(seat_radius))
}

// A sitting's guests, drawn with the radius `scale`, and with the rules' origin at `origin`.
pub fn tokens_of(sitting: Sitting, origin: Vector, scale: F64) -> List<Token> {
  claim every guest: Guest { faces_of(guest, result) == sitting.seats_for(guest) }

  List.filled_by(sitting.group.guests.size, at => Token {
    guest: sitting.group.guests[at],
    combo: sitting.group.combo,
    at: origin + in_seats(sitting.spots[at]) * scale,
    radius: scale,
  })
}

// An element that's moved in the document doesn't glide, so the tokens always keep one order.
pub fn in_guest_order(tokens: [Token]) -> List<Token> { tokens.sorted_by(token => token.guest.id) }
