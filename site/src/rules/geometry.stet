// Circles in whole numbers, so that "inside" and "outside" are exact and no rounding can blur them.

// A guest takes up a disc of this radius.
pub const seat_radius = 100

// The largest party needs less than a hundredth of this.
pub const reach = 1_000_000

pub type Coordinate = Int where -reach <= it <= reach
pub type Radius = Int where 0 <= it <= 4 * reach

pub data Point { x: Coordinate = 0, y: Coordinate = 0 }
pub data Circle { center: Point = Point {}, radius: Radius = 0 }

// The nearest point to a position that's given in seat radii.
pub fn point_at(x: F64, y: F64) -> Point {
  Point {
    x: (x * F64(seat_radius)).round().to_int_clamped(-reach, reach),
    y: (y * F64(seat_radius)).round().to_int_clamped(-reach, reach),
  }
}

fn square(n: Int) -> Int { n * n }

pub fn distance_squared(a: Point, b: Point) -> Int { square(a.x - b.x) + square(a.y - b.y) }

// Whether all of a guest at `spot` is inside the circle.
pub fn Circle.holds(self, spot: Point) -> Bool {
  @radius >= seat_radius and distance_squared(@center, spot) <= square(@radius - seat_radius)
}

// Whether all of a guest at `spot` is outside the circle.
pub fn Circle.avoids(self, spot: Point) -> Bool {
  distance_squared(@center, spot) >= square(@radius + seat_radius)
}

// Whether guests at these two spots have room not to overlap.
pub fn are_apart(a: Point, b: Point) -> Bool { distance_squared(a, b) >= square(2 * seat_radius) }

// A circle round the origin that's just large enough for guests at all of these spots.
pub fn circle_around(spots: [Point]) -> Circle {
  claim every spot in spots { result.holds(spot) }

  var farthest = 0
  for spot in spots { farthest = max(farthest, distance_squared(Point {}, spot)) }
  Circle { radius: farthest.isqrt() + 1 + seat_radius }
}

test "a guest on the rim is neither inside nor outside" {
  circle = Circle { center: Point { x: 10, y: 20 }, radius: 600 }
  expect circle.holds(Point { x: 310, y: 420 }) and not circle.holds(Point { x: 310, y: 421 })
  expect circle.avoids(Point { x: 430, y: 580 }) and not circle.avoids(Point { x: 430, y: 579 })
  expect not Circle { radius: 99 }.holds(Point {})
}

expect are_apart(Point {}, Point { x: 120, y: -160 })
expect not are_apart(Point {}, Point { x: 120, y: -159 })
