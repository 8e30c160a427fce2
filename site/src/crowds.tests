// The page with parties that are larger and more awkward than the samples.
import random
import test_tabs { css, open_tab }
import ./helpers { expect_truthful, load, open_still_tab }
import ./parties { crowd }

with test_tabs

const dishes: List<(Str, Str)> = [
  ("🥘", "Grandmother's famous casserole"),
  ("🍜", "麻辣担担面"),
  ("🥗", "Three-bean salad with mint"),
  ("🐟", "Eel"),
  ("🍰", "Upside-down pineapple cake"),
]

fn expect_truthful_at_both_widths(size: Int, chances: [F64], seed: Int) {
  var dice = random.new(seed)
  party = crowd(size, chances, edit dice, dishes: dishes, first: 1)
  tab = open_still_tab()
  load(tab, party)
  expect_truthful(tab, party)
  expect not tab.overflows_horizontally(css("html"))
  tab.resize(360, 740)
  expect_truthful(tab, party)
  expect not tab.overflows_horizontally(css("html"))
}

test "the largest party, with every taste, is drawn truthfully" {
  set_time_limit(120s)
  expect_truthful_at_both_widths(200, [0.5; 5], 1)
}

test "dishes that everybody, nobody or hardly anybody likes are drawn truthfully" {
  set_time_limit(120s)
  chances = each([1.0, 1.0, 0.0, 0.0, 0.4], [0.0; 5], [0.03, 0.03, 0.03, 0.0, 0.03])
  expect_truthful_at_both_widths(60, chances, 2)
}

test "small parties are drawn truthfully" {
  set_time_limit(120s)
  size = each(1, 5, 12, 30)
  expect_truthful_at_both_widths(size, [0.7, 0.5, 0.4, 0.3, 0.2], size)
}

test "random clicking and typing never breaks the page" {
  set_time_limit(120s)
  open_tab("/").run_random_steps(60)
}
