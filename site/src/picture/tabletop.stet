// Scales the seating to fit the frame, with the platters in the middle and the side plates by them.
import ../layout/regions { Platter }
import ../layout/vector { Vector }
import ../rules/combo { Combo }
import ../rules/geometry { Circle, seat_radius }
import ../rules/party { Dish, Guest }
import ../rules/seating { Sitting }
import ./scene { Box, Cast, Frame, Token }
import ./sideboard { Sideboard }

const largest_token = 36.0
const column_width = 176.0

// The room that's kept round the platters for their labels.
const margin = Vector { x: 16.0, y: 32.0 }

pub data Tabletop { cast: Cast, cloth: Box, sideboard: Sideboard? }

// The platters that the seating rules went by, in seat radii.
pub fn served_platters(circles: [Circle], served: Combo) -> List<Platter> {
  served.slots().map(slot => Platter {
    slot,
    center: scene.in_seats(circles[slot].center),
    radius: F64(circles[slot].radius) / F64(seat_radius),
  })
}

pub fn lay_table(
  platters: [Platter],
  sittings: [Sitting],
  dishes: [Dish],
  frame: Frame,
) -> Tabletop {
  // Each guest has one face, whether they're among the platters or on the side.
  claim every guest: Guest {
    scene.faces_of(guest, result.cast.tokens) == sittings.sum(sitting => sitting.seats_for(guest))
  }

  (cloth, board) = divide(platters, sittings, dishes, frame)
  scale = scale_to_fit(platters, cloth)
  origin = cloth.middle() - regions.bounds_of(platters).middle() * scale

  var tokens = List<Token>()
  for at, sitting in sittings {
    invariant every guest: Guest {
      scene.faces_of(guest, tokens) + sideboard.seats_aside(guest, sittings[..at])
        == sittings[..at].sum(done => done.seats_for(guest))
    }

    if sitting.side_plate is none { tokens.append(scene.tokens_of(sitting, origin, scale)) }
  }

  var height = cloth.height
  if board is some(shelf) {
    spec on_cloth = tokens
    for at, plate in shelf.plates {
      invariant every guest: Guest {
        scene.faces_of(guest, tokens)
          == scene.faces_of(guest, on_cloth) + sideboard.faces_on(guest, shelf.plates[..at])
      }

      tokens.extend(plate.tokens)
    }

    height = shelf.box.y + shelf.box.height
  }

  drawn = platters.map(platter => Platter {
    slot: platter.slot,
    center: origin + platter.center * scale,
    radius: platter.radius * scale,
  })

  cast = Cast { height, platters: drawn, tokens: scene.in_guest_order(tokens) }
  Tabletop { cast, cloth, sideboard: board }
}

// The combination that a point stands for. The bare cloth is for guests who like nothing.
pub fn Tabletop.combo_at(self, point: Vector) -> Combo? {
  if @cloth.has(point) { return regions.combo_at(@cast.platters, point) }
  plates = (try @sideboard).plates
  plates.first_where(plate => plate.center.distance_to(point) <= plate.radius)?.group.combo
}

// Shares the frame out. The side plates go in a column beside the platters if they fit there, and
// otherwise in rows below.
fn divide(
  platters: [Platter],
  sittings: [Sitting],
  dishes: [Dish],
  frame: Frame,
) -> (Box, Sideboard?) {
  claim every guest: Guest {
    sideboard.seats_aside(guest, sittings)
      == if result.1 is some(board) { sideboard.faces_on(guest, board.plates) } else { 0 }
  }

  whole = Box { x: 0.0, y: 0.0, width: frame.width, height: frame.height }
  if sittings.all(sitting => sitting.side_plate is none) { return (whole, none) }
  if platters.is_empty() {
    return (Box { ..whole, height: 0.0 }, sideboard.set_out(sittings, dishes, whole, largest_token))
  }

  if frame.is_wide() {
    cloth = Box { ..whole, width: frame.width - column_width }
    column = Box { ..whole, x: cloth.width, width: column_width }
    scale = scale_to_fit(platters, cloth)
    beside = sideboard.set_out(sittings, dishes, column, scale)
    is_roomy = beside.plates.all(plate => {
      plate.width() <= column_width and plate.tokens.all(token => token.radius >= 0.6 * scale)
    })

    if is_roomy and beside.box.height <= frame.height { return (cloth, beside) }
  }

  below = Box { ..whole, y: frame.height, height: 0.0 }
  (whole, sideboard.set_out(sittings, dishes, below, scale_to_fit(platters, whole)))
}

fn scale_to_fit(platters: [Platter], cloth: Box) -> F64 {
  if platters.is_empty() { return largest_token }

  size = regions.bounds_of(platters).size()
  across = (cloth.width - 2.0 * margin.x) / size.x
  down = (cloth.height - 2.0 * margin.y) / size.y
  min(largest_token, min(across, down))
}
