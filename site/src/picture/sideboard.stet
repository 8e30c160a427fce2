// Sets out the side plates in rows, each with its label beneath it.
import math
import ../layout/vector { Vector }
import ../rules/geometry { seat_radius }
import ../rules/groups { Group }
import ../rules/party { Dish, Guest }
import ../rules/seating { Sitting }
import ./lettering { Line }
import ./scene { Box, Token }
import ./wording

pub const line_height = 15.0

const padding = 10.0
const heading_height = 28.0

// How far a plate reaches beyond its guests, in seat radii.
const lip = 0.4

pub data SidePlate {
  group: Group,
  center: Vector,
  radius: F64,
  label: List<Line>,
  tokens: List<Token>,
}

pub data Sideboard { box: Box, plates: List<SidePlate> }

pub spec fn faces_on(guest: Guest, plates: [SidePlate]) -> Int {
  plates.sum(plate => scene.faces_of(guest, plate.tokens))
}

pub spec fn seats_aside(guest: Guest, sittings: [Sitting]) -> Int {
  sittings.sum(sitting => if sitting.side_plate is none { 0 } else { sitting.seats_for(guest) })
}

// Fills `space` with the sittings that have side plates, and makes it taller if they need that.
pub fn set_out(sittings: [Sitting], dishes: [Dish], space: Box, scale: F64) -> Sideboard {
  claim every guest: Guest {
    faces_on(guest, result.plates) == seats_aside(guest, sittings)
  }

  inner_width = space.width - 2.0 * padding
  var plates = List<SidePlate>()
  for at, sitting in sittings {
    invariant every guest: Guest {
      faces_on(guest, plates) == seats_aside(guest, sittings[..at])
    }

    if plate_for(sitting, dishes, scale, inner_width) is some(plate) { plates.push(plate) }
  }

  rows = in_rows(plates, inner_width)
  needed = heading_height + math.sum(rows.map(row => row_height(row))) + padding
  gap = max(0.0, space.height - needed) / F64(rows.size + 1)

  var placed = List<SidePlate>(), y = space.y + heading_height + gap
  for down, row in rows {
    invariant every guest: Guest {
      faces_on(guest, placed) == rows[..down].sum(done => faces_on(guest, done))
    }

    var x = space.middle().x - row_width(row) / 2.0
    for across, plate in row {
      invariant every guest: Guest {
        faces_on(guest, placed)
          == rows[..down].sum(done => faces_on(guest, done)) + faces_on(guest, row[..across])
      }

      placed.push(plate.moved_to(Vector {
        x: x + plate.width() / 2.0,
        y: y + padding + largest_radius(row),
      }))

      x += plate.width()
    }

    y += row_height(row) + gap
  }

  Sideboard { box: Box { ..space, height: max(space.height, needed) }, plates: placed }
}

// A plate at the origin. One that would be too large is shrunk, along with its guests.
fn plate_for(sitting: Sitting, dishes: [Dish], scale: F64, room: F64) -> SidePlate? {
  radius = F64((try sitting.side_plate).radius) / F64(seat_radius) + lip
  own_scale = min(scale, (min(room, 400.0) / 2.0 - padding) / radius)
  SidePlate {
    group: sitting.group,
    center: Vector {},
    radius: radius * own_scale,
    label: wording.combo_lines(sitting.group.combo, dishes, 16)
      .map(text => lettering.fit(text, 12.5, room - 2.0 * padding)),
    tokens: scene.tokens_of(sitting, Vector {}, own_scale),
  }
}

fn SidePlate.moved_to(self, center: Vector) -> SidePlate {
  claim every guest: Guest {
    scene.faces_of(guest, result.tokens) == scene.faces_of(guest, @tokens)
  }

  SidePlate {
    ..self,
    center,
    tokens: @tokens.map(token => Token { ..token, at: token.at + center }),
  }
}

pub fn SidePlate.width(self) -> F64 { max(2.0 * @radius, lettering.widest(@label)) + 2.0 * padding }

fn in_rows(plates: [SidePlate], width: F64) -> List<List<SidePlate>> {
  claim every guest: Guest {
    result.sum(row => faces_on(guest, row)) == faces_on(guest, plates)
  }

  var rows = List<List<SidePlate>>()
  for plate in plates {
    if rows.last() is some(row) and row_width(row) + plate.width() <= width {
      rows[rows.size - 1].push(plate)
    } else {
      rows.push([plate])
    }
  }

  rows
}

fn row_width(row: [SidePlate]) -> F64 { math.sum(row.map(plate => plate.width())) }

fn largest_radius(row: [SidePlate]) -> F64 { row.map(plate => plate.radius).max() else 0.0 }

fn row_height(row: [SidePlate]) -> F64 {
  lines = row.map(plate => plate.label.size).max() else 0
  2.0 * (largest_radius(row) + padding) + line_height * F64(lines)
}
