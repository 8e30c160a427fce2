fn platter(slot: Slot, x: F64, y: F64, radius: F64) -> Platter {
  Platter { slot, center: Vector { x, y }, radius }
}

test "two circles through each other's centers share the textbook lens" {
  areas = region_areas([platter(0, 3.0, 4.0, 1.0), platter(2, 4.0, 4.0, 1.0)])
  lens = 2.0 * pi / 3.0 - (3.0).sqrt() / 2.0
  expect areas[5].is_near(lens, 1e-9)
  expect areas[1].is_near(pi - lens, 1e-9) and areas[4].is_near(pi - lens, 1e-9)
}

test "circles that are the same, nested or apart" {
  areas = region_areas([
    platter(0, 0.0, 0.0, 2.0),
    platter(1, 0.0, 0.0, 2.0),
    platter(2, 1.0, 0.0, 1.0),
    platter(3, 9.0, 0.0, 1.0),
  ])

  expect areas[3].is_near(3.0 * pi, 1e-9) and areas[7].is_near(pi, 1e-9)
  expect areas[8].is_near(pi, 1e-9) and areas.count(area => area.abs() > 1e-9) == 3
}

type Step = Int where 0 <= it <= 10

test "areas agree with counting the points of a fine grid" (circles: [(Step, Step, Step); 4]) {
  var platters = List<Platter>()
  for slot, (x, y, size) in circles {
    platters.push(platter(slot, 3.0 + F64(x) * 0.4, 3.0 + F64(y) * 0.4, 0.5 + F64(size) * 0.25))
  }

  var counted = [0.0; combo_count]
  for row in 0..100 {
    for column in 0..100 {
      point = Vector { x: F64(column) * 0.1 + 0.03, y: F64(row) * 0.1 + 0.06 }
      counted[combo_at(platters, point).bits] += 0.01
    }
  }

  areas = region_areas(platters)
  for bits in 1..combo_count { expect (areas[bits] - counted[bits]).abs() < 0.25 }
}
