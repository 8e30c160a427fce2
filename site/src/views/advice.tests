import colors { Color }
import palette { Scheme }
import test_tabs { css, open_tab }
import ../helpers { load, side_labels }
import ../samples

with test_tabs

test "the best pair is recommended, and every pair is ranked by whom it pleases" {
  tab = open_tab("/")
  expect tab.texts(css(".recommendation h2")) == ["Tacos + Salad"]
  expect tab.texts(css(".verdict")) == [
    "Pleases 20 of 26 guests. No other pair does as well. It misses Priya, Gus, Yuki, Cleo, Jin and Max.",
  ]

  (names, totals) = (tab.texts(css(".pair-name")), tab.texts(css(".rival b")))
  expect List.filled_by(names.size, at => "{names[at]} {totals[at]}") == [
    "Tacos + Salad 20",
    "Curry + Salad 17",
    "Tacos + Pie 17",
    "Curry + Pie 17",
    "Tacos + Curry 16",
    "Tacos + Dumplings 16",
    "Salad + Dumplings 16",
    "Curry + Dumplings 15",
    "Salad + Pie 12",
    "Dumplings + Pie 12",
  ]
}

test "a pair's meter has a part for the first dish only, for both, and for the second only" {
  tab = open_tab("/")
  whole = tab.bounding_box(css("li:nth-child(5) .meter")).width
  parts = tab.bounding_boxes(css("li:nth-child(5) .meter span"))
  expect parts.map(part => (26.0 * part.width / whole).round()) == [5.0, 7.0, 4.0]
}

test "serving a pair leaves just the guests that it misses, and doesn't change the advice" {
  tab = open_tab("/")
  tab.click("Serve just these two")
  expect tab.texts(css(".tag")) == ["🌮 Tacos", "🥗 Salad"]
  expect side_labels(tab) == ["6 None of these"]
  tab.click("Serve everything")
  expect tab.count(css(".platter")) == 5

  tab.click("Serve just Salad + Pie, which pleases 12")
  expect side_labels(tab) == ["14 None of these"]
  expect tab.texts(css(".recommendation h2")) == ["Tacos + Salad"]
}

test "a tie goes by the menu's order, in which a dish that's added again comes last" {
  dishes = [("🌮", "Tacos"), ("🍛", "Curry"), ("🥗", "Salad"), ("🥟", "Dumplings")]
  tab = open_tab("/")
  load(tab, samples.party_of(dishes, [
    ("Al", [0, 1]),
    ("Bo", [2, 3]),
    ("Cy", [0, 2]),
    ("Di", [1, 3]),
  ]))
  expect tab.texts(css(".recommendation h2")) == ["Tacos + Dumplings"]
  expect tab.texts(css(".verdict"))
    == ["Pleases 4 of 4 guests. It ties with 1 other pair. Nobody goes hungry."]

  tab.click("Menu (4)")
  tab.click("Remove Tacos")
  tab.type("New dish", "Tacos")
  tab.click("Add dish")
  tab.click("Guests (4)")
  for name in ["Al", "Cy"] { tab.click("{name} likes Tacos") }
  tab.click("Best pair")
  expect tab.texts(css(".pair-name"))[..2] == ["Curry + Salad", "Dumplings + Tacos"]
}

// A test can't read a color off the page, so these are taken from the style sheets.
const page_styles: [u8] = embed "../../style.css"
const own_styles: [u8] = embed "advice.css"

fn color_after(styles: [u8], marker: Str, scheme: Scheme) -> Color? {
  sheet = try styles.utf8()
  (light, dark) = (try sheet.cut_text("{marker} light-dark(").1).cut(')').0.cut(',')
  colors.parse(if scheme == :light { light } else { (try dark).trim() })
}

test "in either mode, the part for both stands out from the empty part and from the panel" {
  scheme = each(Scheme.all)
  both = color_after(own_styles, ".both \{ background:", scheme) else panic("it has no color")
  panel = color_after(page_styles, "--panel:", scheme) else panic("the panel has no color")
  empty = palette.Palette(colors.rgb(0xb4, 0x43, 0x2b), gray: :warm).color(:muted, scheme)
  expect palette.contrast(both, empty) > 3.0 and palette.contrast(both, panel) > 3.0
}

test "the legend shows the color for both, and doesn't call it dark" {
  tab = open_tab("/")
  expect tab.is_visible(css("h3 .both"))
  expect tab.texts(css("h3 small")) == ["by guests who like either. is both."]
}
