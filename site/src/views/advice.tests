import test_tabs { css, open_tab }
import ../helpers { side_labels }

with test_tabs

test "the best pair is recommended, and every pair is ranked by whom it pleases" {
  tab = open_tab("/")
  expect tab.texts(css(".recommendation h2")) == ["Tacos + Salad"]
  expect tab.texts(css(".verdict")) == [
    "Pleases 20 of 26 guests. No other pair does as well. It misses Priya, Gus, Yuki, Cleo, Jin and Max.",
  ]

  (names, totals) = (tab.texts(css(".pair-name")), tab.texts(css(".rival b")))
  expect List.filled_by(names.size, at => "{names[at]} {totals[at]}") == [
    "Tacos + Salad 20",
    "Curry + Salad 17",
    "Tacos + Pie 17",
    "Curry + Pie 17",
    "Tacos + Curry 16",
    "Tacos + Dumplings 16",
    "Salad + Dumplings 16",
    "Curry + Dumplings 15",
    "Salad + Pie 12",
    "Dumplings + Pie 12",
  ]
}

test "a pair's meter has a part for the first dish only, for both, and for the second only" {
  tab = open_tab("/")
  whole = tab.bounding_box(css("li:nth-child(5) .meter")).width
  parts = tab.bounding_boxes(css("li:nth-child(5) .meter span"))
  expect parts.map(part => (26.0 * part.width / whole).round()) == [5.0, 7.0, 4.0]
}

test "serving a pair leaves just the guests that it misses, and doesn't change the advice" {
  tab = open_tab("/")
  tab.click("Serve just these two")
  expect tab.texts(css(".tag")) == ["🌮 Tacos", "🥗 Salad"]
  expect side_labels(tab) == ["6 None of these"]
  tab.click("Serve everything")
  expect tab.count(css(".platter")) == 5

  tab.click("Serve just Salad + Pie, which pleases 12")
  expect side_labels(tab) == ["14 None of these"]
  expect tab.texts(css(".recommendation h2")) == ["Tacos + Salad"]
}
