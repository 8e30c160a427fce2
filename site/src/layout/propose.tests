import random
import ../parties { counts_of, crowd }
import ../picture/tabletop
import ../rules/groups

// How many guests who like something are left without a seat that the rules would accept.
fn unseated(counts: Counts, dishes: Int) -> Int {
  served = Combo { bits: (1 << dishes) - 1 }
  proposal = propose(counts, served)
  var missing = 0
  for bits in 1..combo_count {
    spots = proposal.spots[bits]
    expect seating.are_good_seats(spots, Combo { bits }, served, proposal.platters)
    missing += counts[bits] - spots.size
  }

  missing
}

test "three dishes need no side plate, whichever combinations are liked" {
  set_time_limit(120s)
  liked = each(0..128)
  size = each(1, 4)
  expect unseated(counts_of(List.filled_by(8, bits => ((liked << 1 >> bits) & 1) * size)), 3) == 0
}

test "three dishes need no side plate, even if some groups dwarf the others" {
  set_time_limit(120s)
  var dice = random.new(each(0..300))
  sizes: List<Size> = [0, 0, 1, 1, 2, 5, 28]
  counts = counts_of(List.filled_by(8, _ => sizes[dice.below(sizes.size)]))
  expect unseated(counts, 3) == 0
}

test "four circles make 13 regions at most, so of all 15 combinations, just two are set aside" {
  expect unseated(counts_of(List.filled(16, 2)), 4) == 4
}

test "the largest party fits on one platter, or on five that coincide" {
  expect unseated(counts_of([0, 200]), 1) == 0
  expect unseated(counts_of(List.filled(31, 0) + [200]), 5) == 0
}

test "equal platters for three guests and one look like two each, and so are three quarters right" {
  platters = [
    Platter { slot: 0, center: Vector {}, radius: 2.0 },
    Platter { slot: 1, center: Vector { x: 9.0 }, radius: 2.0 },
  ]

  counts = counts_of([5, 3, 1])
  expect apparent_counts(platters, counts)[..4].map(count => count.round_to(6))
    == [0.0, 2.0, 2.0, 0.0]
  expect accuracy(platters, counts).is_near(0.75, 1e-9)
}

// The platters that the host finally sees, once the guests have jostled them.
fn final_platters(counts: Counts, dishes: Int) -> List<Platter> {
  served = Combo { bits: (1 << dishes) - 1 }
  tabletop.served_platters(propose(counts, served).platters, served)
}

test "two dishes with the same fans come out as true as one, beside a dish with more" {
  counts = counts_of([0, 0, 6, 0, 0, 4, 0, 1])
  [tacos, curry, salad] = final_platters(counts, 3) else panic("three dishes are served")
  expect accuracy([tacos, curry, salad], counts) > 0.99 and unseated(counts, 3) == 0
  expect (curry.area() / tacos.area()).is_near(7.0 / 5.0, 0.02) and salad.area() == tacos.area()
}

type GroupSize = Size where it <= 6
type FirstThree = Int where 0 <= it < 3

test "a dish with the same fans as another gets the same platter, and moves nothing" (
  sizes: [GroupSize; 8],
  original: FirstThree,
) {
  set_time_limit(120s)
  var without = counts_of(sizes)
  without[1 << original] += 1

  var with_twin = counts_of([])
  for bits in 0..8 {
    with_twin[Combo { bits }.setting(3, Combo { bits }.has(original)).bits] = without[bits]
  }

  platters = final_platters(without, 3)
  expect final_platters(with_twin, 4) == platters + [Platter { ..platters[original], slot: 3 }]
  expect unseated(with_twin, 4) == 0
}

// The guests bend the rims a little, so dishes with 11 and 12 fans may come out the same size.
fn expect_sizes_to_follow_fans(platters: [Platter], counts: Counts) {
  for one in platters {
    for other in platters {
      (more, fewer) = (fit.fans_of(one.slot, counts), fit.fans_of(other.slot, counts))
      if more > fewer and 5 * more >= 6 * fewer { expect one.radius > other.radius }
    }
  }
}

test "two dishes end up true, unless a crescent has to be widened to seat someone" {
  set_time_limit(120s)
  (first, second, both) = (each(0, 1, 3, 20), each(0, 1, 2, 8), each(0, 1, 6, 30))
  counts = counts_of([0, first, second, both])
  platters = final_platters(counts, 2)
  expect_sizes_to_follow_fans(platters, counts)

  has_thin_crescent = [first, second].any(only => only > 0 and (only < 3 or 2 * only < both))
  loved = platters.filter(platter => fit.fans_of(platter.slot, counts) > 0)
  expect accuracy(loved, counts) > if has_thin_crescent { 0.8 } else { 0.98 }
}

// A party that some circles are known to show, since it's counted off their regions.
fn party_from_circles(dishes: Int, seed: Int) -> Counts {
  var dice = random.new(seed)
  circles = List.filled_by(dishes, slot => Platter {
    slot,
    center: Vector { x: 18.0 * dice.float(), y: 18.0 * dice.float() },
    radius: 4.0 + 5.0 * dice.float(),
  })

  counts_of(
    regions.region_areas(circles).map(area => (area / fit.share).round().to_int_clamped(0, 200))
  )
}

test "parties that circles can show end up nearly true, with hardly anyone set aside" {
  set_time_limit(120s)
  (dishes, least, average, most_aside) =
    each((3, 0.9, 0.98, 0), (4, 0.9, 0.97, 2), (5, 0.8, 0.96, 0))
  var total = 0.0, aside = 0
  for seed in 0..60 {
    counts = party_from_circles(dishes, seed)
    platters = final_platters(counts, dishes)
    expect accuracy(platters, counts) > least
    expect_sizes_to_follow_fans(platters, counts)
    total += accuracy(platters, counts)
    aside += unseated(counts, dishes)
  }

  expect total / 60.0 > average and aside <= most_aside
}

test "a dish that's off by itself doesn't cost anyone at the other three their seat" {
  var counts = counts_of([])
  (counts[0b0011], counts[0b0101]) = (150, 1)
  expect unseated(counts, 3) == 0
  counts[0b1000] = 10
  expect unseated(counts, 4) == 0
}

// Some of these combinations, with numbers of guests that have nothing to do with any areas.
fn uneven_party(take combos: List<Int>, tastes: Size, edit dice: random.Rng) -> Counts {
  sizes: List<Size> = [1, 1, 1, 2, 3, 5, 12, 40, 90]
  dice.shuffle(edit combos)
  combos.truncate(tastes)

  var counts = counts_of([])
  for bits in combos {
    size = sizes[dice.below(sizes.size)]
    if counts.sum() + size <= 200 { counts[bits] = size }
  }

  counts
}

// A circle can go round any choice from three huddles in a triangle.
test "three tastes need no side plate, however many dishes there are" {
  set_time_limit(120s)
  var dice = random.new(each(0..400))
  expect unseated(uneven_party(List.filled_by(31, at => at + 1), 3, edit dice), 5) == 0
}

test "where circles are known to have a region for every taste, a side plate is rare" {
  set_time_limit(120s)
  dishes = each(4, 5)
  var with_side_plates = 0
  for seed in 0..150 {
    var dice = random.new(seed)
    shown = party_from_circles(dishes, seed)
    possible = List.filled_by(31, at => at + 1).filter(bits => shown[bits] > 0)
    counts = uneven_party(possible, 4 + dice.below(10), edit dice)
    if unseated(counts, dishes) > 0 { with_side_plates += 1 }
  }

  expect with_side_plates <= 3
}

test "squeezing guests in leaves the areas of ordinary five-dish parties mostly right" {
  set_time_limit(120s)
  var accuracies = List<F64>()
  for seed in 0..200 {
    var dice = random.new(seed)
    popularity = List.filled_by(5, _ => dice.float())
    party = crowd(4 + dice.below(40), popularity, edit dice)
    counts = groups.count_combos(party.guests, party.served)
    loved = final_platters(counts, 5).filter(platter => fit.fans_of(platter.slot, counts) > 0)
    accuracies.push(accuracy(loved, counts))
  }

  expect math.sum(accuracies) / 200.0 > 0.72 and accuracies.count(share => share < 0.5) <= 10
}
