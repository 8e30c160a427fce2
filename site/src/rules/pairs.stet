// Which two dishes to serve, if there can be only two. A pair pleases whoever likes either of them.
import ./party { Dish, Guest }

pub data Pair {
  first: Dish,
  second: Dish,
  // Where the two are listed on the menu, which needn't follow their slots.
  places: (Size, Size),
  pleased: Size,
  // How many like both. It settles ties, since those guests get a choice.
  delighted: Size,
}

spec fn pleased_by(one: Dish, other: Dish, guests: [Guest]) -> Int {
  guests.count(guest => guest.likes.has(one.slot) or guest.likes.has(other.slot))
}

spec fn delighted_by(one: Dish, other: Dish, guests: [Guest]) -> Int {
  guests.count(guest => guest.likes.has(one.slot) and guest.likes.has(other.slot))
}

// Two different dishes from the menu, in its order, with their true counts.
spec fn is_true_pair(pair: Pair, dishes: [Dish], guests: [Guest]) -> Bool {
  (i, j) = pair.places
  i < j < dishes.size
    and pair.first == dishes[i]
    and pair.second == dishes[j]
    and pair.pleased == pleased_by(pair.first, pair.second, guests)
    and pair.delighted == delighted_by(pair.first, pair.second, guests)
}

spec fn times_listed(pairs: [Pair], i: Int, j: Int) -> Int {
  pairs.count(pair => pair.places.0 == i and pair.places.1 == j)
}

spec fn outranks(one: Pair, other: Pair) -> Bool {
  if one.pleased != other.pleased { return one.pleased > other.pleased }
  if one.delighted != other.delighted { return one.delighted > other.delighted }
  if one.places.0 != other.places.0 { return one.places.0 < other.places.0 }
  one.places.1 < other.places.1
}

pub fn Pair.pleases(self, guest: Guest) -> Bool {
  claim Int(result) == pleased_by(@first, @second, [guest])

  guest.likes.has(@first.slot) or guest.likes.has(@second.slot)
}

fn rate(dishes: [Dish], i: Size, j: Size, guests: [Guest]) -> Pair {
  (first, second) = (dishes[i], dishes[j])
  pleased = guests.count(guest => guest.likes.has(first.slot) or guest.likes.has(second.slot))
  delighted = guests.count(guest => guest.likes.has(first.slot) and guest.likes.has(second.slot))
  Pair { first, second, places: (i, j), pleased, delighted }
}

// How far `rank_pairs` has got: it has each pair that comes before (i, j) once, and no others.
spec fn has_pairs_before(pairs: [Pair], i: Int, j: Int) -> Bool {
  (every b in 0..j {
    every a in 0..b { times_listed(pairs, a, b) == 1 }
  })
    and (every a in 0..i { times_listed(pairs, a, j) == 1 })
    and (every pair in pairs {
      pair.places.1 < j or (pair.places.1 == j and pair.places.0 < i)
    })
    and every later in 0..pairs.size {
      every earlier in 0..later { pairs[earlier].places != pairs[later].places }
    }
}

// Lists every pair of dishes. The one to recommend comes first.
pub fn rank_pairs(dishes: [Dish], guests: [Guest]) -> List<Pair> {
  claim result.is_empty() == (dishes.size < 2)
  claim every pair in result { is_true_pair(pair, dishes, guests) }

  // Every two dishes are listed, and just once.
  claim every j in 0..dishes.size {
    every i in 0..j { times_listed(result, i, j) == 1 }
  }

  // No two pairs could change places, so these claims leave just one possible list.
  claim every later in 0..result.size {
    every earlier in 0..later { outranks(result[earlier], result[later]) }
  }

  // No two dishes on the menu please more guests than the recommended pair does.
  claim every j in 0..dishes.size {
    every i in 0..j {
      result[0].pleased >= pleased_by(dishes[i], dishes[j], guests)
    }
  }

  var pairs = List<Pair>()
  for j in 0..dishes.size {
    invariant has_pairs_before(pairs, 0, j)

    for i in 0..j {
      invariant has_pairs_before(pairs, i, j)

      pairs.push(rate(dishes, i, j, guests))
    }
  }

  pairs.sort_by(pair => (-pair.pleased, -pair.delighted, pair.places))
  pairs
}
