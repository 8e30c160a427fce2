import test_tabs { css, open_tab }
import ../helpers { choose_potluck, expect_truthful, open_still_tab, side_labels }
import ../samples

with test_tabs

test "a potluck can be built from an empty table" {
  tab = open_tab("/")
  choose_potluck(tab, "Start with an empty table")
  expect tab.is_visible("An empty table, waiting for dishes.")
    and tab.is_visible("Nobody's here yet.")
  for dish in ["Soup", "Bread", "Cake"] {
    tab.type("New dish", dish)
    tab.click("Add dish")
  }

  tab.click("Guests (0)")
  tab.type("New guests", "Ana, Bo")
  tab.click("Add guest")
  expect tab.is_visible("Nobody likes what's on the table.")
  tab.click("Best pair")
  expect tab.is_visible("Once someone likes a dish, the best pair will show here.")

  tab.click("Guests (2)")
  for box in ["Ana likes Soup", "Ana likes Bread", "Bo likes Cake"] { tab.click(box) }
  tab.click("Best pair")
  expect side_labels(tab).is_empty() and tab.texts(css(".recommendation h2")) == ["Soup + Cake"]
  expect tab.texts(css(".verdict"))
    == ["Pleases 2 of 2 guests. It ties with 1 other pair. Nobody goes hungry."]
}

test "the other samples are seated truthfully, and the impossible one says why" {
  tab = open_still_tab()
  choose_potluck(tab, "Sample: a picky family")
  expect_truthful(tab, samples.family_dinner())
  expect side_labels(tab).is_empty()

  choose_potluck(tab, "Sample: too much for circles")
  expect_truthful(tab, samples.one_of_each())
  tab.hover(css("h1"))
  expect tab.has_text(
    css(".caption [role=status]"),
    "They have no room for 2 guests. No 4 circles can make more than 13 regions, and there are 15 tastes.",
  )
}
