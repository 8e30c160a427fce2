import test_tabs { css, open_tab }
import ../helpers { load, side_labels }
import ../samples

with test_tabs

test "the best pair is recommended, and every pair is ranked by whom it pleases" {
  tab = open_tab("/")
  expect tab.texts(css(".recommendation h2")) == ["Tacos + Salad"]
  expect tab.texts(css(".verdict")) == [
    "Pleases 20 of 26 guests. No other pair does as well. It misses Priya, Gus, Yuki, Cleo, Jin and Max.",
  ]

  (names, totals) = (tab.texts(css(".pair-name")), tab.texts(css(".rival b")))
  expect List.filled_by(names.size, at => "{names[at]} {totals[at]}") == [
    "Tacos + Salad 20",
    "Curry + Salad 17",
    "Tacos + Pie 17",
    "Curry + Pie 17",
    "Tacos + Curry 16",
    "Tacos + Dumplings 16",
    "Salad + Dumplings 16",
    "Curry + Dumplings 15",
    "Salad + Pie 12",
    "Dumplings + Pie 12",
  ]
}

test "a pair's meter has a part for the first dish only, for both, and for the second only" {
  tab = open_tab("/")
  whole = tab.bounding_box(css("li:nth-child(5) .meter")).width
  parts = tab.bounding_boxes(css("li:nth-child(5) .meter span"))
  expect parts.map(part => (26.0 * part.width / whole).round()) == [5.0, 7.0, 4.0]
}

test "serving a pair leaves just the guests that it misses, and doesn't change the advice" {
  tab = open_tab("/")
  tab.click("Serve just these two")
  expect tab.texts(css(".tag")) == ["🌮 Tacos", "🥗 Salad"]
  expect side_labels(tab) == ["6 None of these"]
  tab.click("Serve everything")
  expect tab.count(css(".platter")) == 5

  tab.click("Serve just Salad + Pie, which pleases 12")
  expect side_labels(tab) == ["14 None of these"]
  expect tab.texts(css(".recommendation h2")) == ["Tacos + Salad"]
}

test "a tie goes by the menu's order, in which a dish that's added again comes last" {
  dishes = [("🌮", "Tacos"), ("🍛", "Curry"), ("🥗", "Salad"), ("🥟", "Dumplings")]
  tab = open_tab("/")
  load(tab, samples.party_of(dishes, [
    ("Al", [0, 1]),
    ("Bo", [2, 3]),
    ("Cy", [0, 2]),
    ("Di", [1, 3]),
  ]))
  expect tab.texts(css(".recommendation h2")) == ["Tacos + Dumplings"]
  expect tab.texts(css(".verdict"))
    == ["Pleases 4 of 4 guests. It ties with 1 other pair. Nobody goes hungry."]

  tab.click("Menu (4)")
  tab.click("Remove Tacos")
  tab.type("New dish", "Tacos")
  tab.click("Add dish")
  tab.click("Guests (4)")
  for name in ["Al", "Cy"] { tab.click("{name} likes Tacos") }
  tab.click("Best pair")
  expect tab.texts(css(".pair-name"))[..2] == ["Curry + Salad", "Dumplings + Tacos"]
}
