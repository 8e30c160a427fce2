// Which two dishes to serve, if there can be only two. A pair pleases whoever likes either of them.
import ./party { Dish, Guest }

pub data Pair {
  first: Dish,
  second: Dish,
  pleased: Size,
  // How many like both. It settles ties, since those guests get a choice.
  delighted: Size,
}

spec fn pleased_by(one: Dish, other: Dish, guests: [Guest]) -> Int {
  guests.count(guest => guest.likes.has(one.slot) or guest.likes.has(other.slot))
}

pub fn Pair.pleases(self, guest: Guest) -> Bool {
  guest.likes.has(@first.slot) or guest.likes.has(@second.slot)
}

fn rate(first: Dish, second: Dish, guests: [Guest]) -> Pair {
  pleased = guests.count(guest => guest.likes.has(first.slot) or guest.likes.has(second.slot))
  delighted = guests.count(guest => guest.likes.has(first.slot) and guest.likes.has(second.slot))
  Pair { first, second, pleased, delighted }
}

// Lists every pair of dishes. The one to recommend comes first.
pub fn rank_pairs(dishes: [Dish], guests: [Guest]) -> List<Pair> {
  claim result.is_empty() == (dishes.size < 2)

  // Each pair is two different dishes from the menu, with its true count.
  claim every pair in result {
    pair.pleased == pleased_by(pair.first, pair.second, guests) and any j in 0..dishes.size {
      any i in 0..j { pair.first == dishes[i] and pair.second == dishes[j] }
    }
  }

  // No two dishes on the menu please more guests than the recommended pair does.
  claim every j in 0..dishes.size {
    every i in 0..j {
      result[0].pleased >= pleased_by(dishes[i], dishes[j], guests)
    }
  }

  var pairs = List<Pair>()
  for j, second in dishes {
    invariant every b in 0..j {
      every a in 0..b { pairs.has(rate(dishes[a], dishes[b], guests)) }
    }

    for i in 0..j {
      invariant every b in 0..j {
        every a in 0..b { pairs.has(rate(dishes[a], dishes[b], guests)) }
      }

      invariant every a in 0..i { pairs.has(rate(dishes[a], second, guests)) }

      pairs.push(rate(dishes[i], second, guests))
    }
  }

  pairs.sort_by(pair => (-pair.pleased, -pair.delighted))
  pairs
}
