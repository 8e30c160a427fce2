// The page with parties that are larger and more awkward than the samples.
import random
import test_tabs { css, open_tab }
import ./helpers { expect_truthful, load, open_still_tab }
import ./rules/combo { Combo }
import ./rules/party { Party }
import ./samples

with test_tabs

const dishes: List<(Str, Str)> = [
  ("🥘", "Grandmother's famous casserole"),
  ("🍜", "麻辣担担面"),
  ("🥗", "Three-bean salad with mint"),
  ("🐟", "Eel"),
  ("🍰", "Upside-down pineapple cake"),
]

// Each guest likes each dish with the chance, in percent, that's given for it.
fn crowd(size: Int, chances: [Int], seed: Int) -> Party {
  var party = samples.party_of(dishes, []), dice = random.new(seed)
  for number in 1..=size {
    var likes = Combo {}
    for slot in 0..5 { likes = likes.setting(slot, dice.below(100) < chances[slot]) }
    party.add_guest("G{number}", likes)
  }

  party
}

fn expect_truthful_at_both_widths(party: Party) {
  tab = open_still_tab()
  load(tab, party)
  expect_truthful(tab, party)
  expect not tab.overflows_horizontally(css("html"))
  tab.resize(360, 740)
  expect_truthful(tab, party)
  expect not tab.overflows_horizontally(css("html"))
}

test "the largest party, with every taste, is drawn truthfully" {
  set_time_limit(120s)
  expect_truthful_at_both_widths(crowd(200, [50, 50, 50, 50, 50], 1))
}

test "so are dishes that everybody likes, that nobody likes, and that hardly anybody likes" {
  set_time_limit(120s)
  chances = each([100, 100, 0, 0, 40], [0, 0, 0, 0, 0], [3, 3, 3, 0, 3])
  expect_truthful_at_both_widths(crowd(60, chances, 2))
}

test "so are small parties" {
  set_time_limit(120s)
  size = each(1, 5, 12, 30)
  expect_truthful_at_both_widths(crowd(size, [70, 50, 40, 30, 20], size))
}

test "random clicking and typing never breaks the page" {
  set_time_limit(120s)
  open_tab("/").run_random_steps(60)
}
