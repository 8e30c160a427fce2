import ../parties { counts_of }

// The largest gap between a region's area and its number of guests.
fn worst_gap(sizes: [Size]) -> F64 {
  counts = counts_of(sizes)
  areas = regions.region_areas(fit_platters(counts)[0])
  var worst = 0.0
  for bits in 1..combo_count {
    worst = max(worst, (areas[bits] / share - F64(counts[bits])).abs())
  }

  worst
}

test "two platters can always be exact, whether they cross, nest, coincide or stay apart" {
  expect worst_gap([0, each(0, 1, 7, 20), each(0, 1, 12), each(0, 1, 5, 20)]) < 0.2
}

test "a chain of three platters is exact" { expect worst_gap([0, 6, 5, 2, 8, 0, 3, 0]) < 0.2 }

test "a dish with no fans gets no platter here" {
  expect fit_platters(counts_of([9, 0, 4]))[0].map(platter => platter.slot) == [1]
}
