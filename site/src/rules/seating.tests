import ./combo { combo_of }

const both = combo_of([0, 1])

// Two platters that overlap between x = -200 and x = 200.
fn propose(combo: Combo, spots: List<Point>) -> Proposal {
  var proposal = Proposal { platters: [Circle {}; max_dishes], spots: [List<Point>(); combo_count] }
  proposal.platters[0] = Circle { center: Point { x: -400 }, radius: 600 }
  proposal.platters[1] = Circle { center: Point { x: 400 }, radius: 600 }
  proposal.spots[combo.bits] = spots
  proposal
}

fn are_set_aside(likes: Combo, spots: List<Point>) -> Bool {
  guests = [Guest { id: 1, name: "Ana", likes }, Guest { id: 2, name: "Bo", likes }]
  seat_guests(guests, both, propose(likes, spots))[0].side_plate is not none
}

test "a group gets the seats that were proposed if they tell the truth" {
  expect not are_set_aside(both, [Point { y: -100 }, Point { y: 100 }])
  expect not are_set_aside(combo_of([0]), [Point { x: -300 }, Point { x: -900 }])
}

test "a group gets a side plate if a seat is on a rim, in the wrong region, shared or missing" {
  expect are_set_aside(combo_of([0]), [Point { x: -299 }, Point { x: -900 }])
  expect are_set_aside(both, [Point {}, Point { x: -500 }])
  expect are_set_aside(both, [Point { y: -99 }, Point { y: 100 }])
  expect are_set_aside(both, [Point {}])
}

test "guests who like nothing that's served always get a plate of their own" {
  expect are_set_aside(Combo {}, [Point { y: 2000 }, Point { y: 3000 }])
}

test "nobody overlaps on a side plate" {
  spots = plate_spots(each(1..=200))
  for at, spot in spots {
    expect spots[..at].all(other => geometry.are_apart(other, spot))
  }
}
