// Circles in whole numbers, so that "inside" and "outside" are exact and no rounding can blur them.

// A guest takes up a disc of this radius.
pub const seat_radius = 100

// The largest party needs less than a hundredth of this.
pub const reach = 1_000_000

pub type Coordinate = Int where -reach <= it <= reach
pub type Radius = Int where 0 <= it <= 4 * reach

pub data Point { x: Coordinate = 0, y: Coordinate = 0 }
pub data Circle { center: Point = Point {}, radius: Radius = 0 }

// The nearest point to a position that's given in seat radii.
pub fn point_at(x: F64, y: F64) -> Point {
  Point {
    x: (x * F64(seat_radius)).round().to_int_clamped(-reach, reach),
    y: (y * F64(seat_radius)).round().to_int_clamped(-reach, reach),
  }
}

fn square(n: Int) -> Int { n * n }

pub fn distance_squared(a: Point, b: Point) -> Int { square(a.x - b.x) + square(a.y - b.y) }

// Whether all of a guest at `spot` is inside the circle.
pub fn Circle.holds(self, spot: Point) -> Bool {
  @radius >= seat_radius and distance_squared(@center, spot) <= square(@radius - seat_radius)
}

// Whether all of a guest at `spot` is outside the circle.
pub fn Circle.avoids(self, spot: Point) -> Bool {
  distance_squared(@center, spot) >= square(@radius + seat_radius)
}

// `holds` and `avoids` mean what they say: no point of a guest's disc is on the wrong side of the
// rim.
pub proof fn no_part_strays(circle: Circle, spot: Point, part: Point) {
  require distance_squared(spot, part) <= square(seat_radius)
  claim if circle.holds(spot) {
    distance_squared(circle.center, part) <= square(circle.radius)
  }

  claim if circle.avoids(spot) {
    distance_squared(circle.center, part) >= square(circle.radius)
  }

  (center, radius) = (circle.center, circle.radius)
  if circle.holds(spot) {
    triangle(center, spot, part, radius - seat_radius, seat_radius)
  }

  if distance_squared(center, part) < square(radius) {
    triangle(center, part, spot, radius, seat_radius)
  }
}

// Nor are they too strict, which would send guests to side plates for nothing: a guest who just
// touches the rim, or is any further from it, is inside or outside.
pub proof fn no_room_is_wasted(circle: Circle, spot: Point) {
  spec (across, down) = (spot.x - circle.center.x, spot.y - circle.center.y)
  spec (inner, outer) = (circle.radius - seat_radius, circle.radius + seat_radius)
  claim if inner >= 0 and across * across + down * down <= inner * inner { circle.holds(spot) }
  claim if across * across + down * down >= outer * outer { circle.avoids(spot) }
}

// The triangle inequality, for a trip whose two legs are at most `first` and `second` long.
proof fn triangle(from: Point, via: Point, to: Point, first: Int, second: Int) {
  require first >= 0 and distance_squared(from, via) <= first * first
  require second >= 0 and distance_squared(via, to) <= second * second
  claim distance_squared(from, to) - distance_squared(from, via)
    <= 2 * first * second + second * second

  cauchy_schwarz(via.x - from.x, via.y - from.y, to.x - via.x, to.y - via.y, first, second)
}

proof fn cauchy_schwarz(ax: Int, ay: Int, bx: Int, by: Int, a: Int, b: Int) {
  require a >= 0 and ax * ax + ay * ay <= a * a
  require b >= 0 and bx * bx + by * by <= b * b
  claim ax * bx + ay * by <= a * b

  // By Lagrange's identity, the squares of these two add up to the product of the squared lengths.
  (dot, cross) = (ax * bx + ay * by, ax * by - ay * bx)
  bound_root(dot, cross, ax * ax + ay * ay, bx * bx + by * by, a, b)
}

proof fn bound_root(root: Int, rest: Int, p: Int, q: Int, a: Int, b: Int) {
  require root * root + rest * rest == p * q
  require a >= 0 and b >= 0 and 0 <= p <= a * a and 0 <= q <= b * b
  claim root <= a * b

  prove p * q <= (a * a) * (b * b)
}

// Whether guests at these two spots have room not to overlap.
pub fn are_apart(a: Point, b: Point) -> Bool {
  claim result
    == ((a.x - b.x) * (a.x - b.x) + (a.y - b.y) * (a.y - b.y) >= 4 * seat_radius * seat_radius)

  distance_squared(a, b) >= square(2 * seat_radius)
}

// Guests on opposite sides of a rim can't overlap.
pub proof fn rim_keeps_apart(circle: Circle, inner: Point, outer: Point) {
  claim if circle.holds(inner) and circle.avoids(outer) {
    are_apart(inner, outer) and are_apart(outer, inner)
  }

  if circle.holds(inner) and not are_apart(inner, outer) {
    (x, y) = (inner.x - circle.center.x, inner.y - circle.center.y)
    cauchy_schwarz(
      x,
      y,
      outer.x - inner.x,
      outer.y - inner.y,
      circle.radius - seat_radius,
      2 * seat_radius,
    )
  }
}

// A circle round the origin that's just large enough for guests at all of these spots.
pub fn circle_around(spots: [Point]) -> Circle {
  claim every spot in spots { result.holds(spot) }

  var farthest = 0
  for spot in spots { farthest = max(farthest, distance_squared(Point {}, spot)) }
  Circle { radius: farthest.isqrt() + 1 + seat_radius }
}

test "a guest on the rim is neither inside nor outside" {
  circle = Circle { center: Point { x: 10, y: 20 }, radius: 600 }
  expect circle.holds(Point { x: 310, y: 420 }) and not circle.holds(Point { x: 310, y: 421 })
  expect circle.avoids(Point { x: 430, y: 580 }) and not circle.avoids(Point { x: 430, y: 579 })
  expect not Circle { radius: 99 }.holds(Point {})
}

expect are_apart(Point {}, Point { x: 120, y: -160 })
expect not are_apart(Point {}, Point { x: 120, y: -159 })
