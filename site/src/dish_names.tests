// Whether each dish's name can be read and told from the others, as Chromium draws it.
import test_tabs { BrowserTab, css }
import unicode
import ./helpers { enter, is_inside, load, open_still_tab }
import ./parties { buffet, chicken_menu, widest_menu }

with test_tabs

fn open_buffet(menu: [Text], width: Int) -> BrowserTab {
  tab = open_still_tab()
  load(tab, buffet(menu))
  tab.resize(width, 800)
  tab
}

fn count_different(tab: BrowserTab, selector: Str) -> Int { Set.of(tab.texts(css(selector))).size }

test "two dishes whose names begin alike read differently everywhere" {
  set_time_limit(120s)
  tab = open_buffet(chicken_menu, each(1280, 390))
  expect count_different(tab, ".tag") == 5 and count_different(tab, ".dish-switch b") == 5
  expect count_different(tab, ".pair-name") == 10
  expect not tab.overflows_horizontally(css(".dish-switch b, .pair-name, .pair-name *"))
  tab.click("Unfold into bars")
  expect count_different(tab, ".column-name .name") == 5
}

test "a name in wide capitals stays in its tag, and clear of the next head" {
  set_time_limit(120s)
  tab = open_buffet(chicken_menu, each(1280, 390))
  tab.click("Menu (5)")
  for name in ["MAMMA MIA WOW MEATBALLS", "W".repeat(30)] {
    enter(tab, css("li.dish-4 input"), name)
    expect_tags_fit(tab)
    tab.click("Unfold into bars")
    expect_apart(tab, ".column-name .name")
    tab.click("Fold into platters")
  }
}

fn expect_apart(tab: BrowserTab, selector: Str) {
  (boxes, stage) = (tab.bounding_boxes(css(selector)), tab.bounding_box(css("#stage")))
  for at, box in boxes {
    expect is_inside(box, stage) and not boxes[..at].any(other => other.overlaps(box))
  }
}

fn expect_tags_fit(tab: BrowserTab) {
  for slot in 0..5 {
    tag = tab.bounding_box(css(".tag.dish-{slot} rect"))
    expect tab.bounding_boxes(css(".tag.dish-{slot} text")).all(text => is_inside(text, tag))
  }

  expect_apart(tab, ".tag rect")
}

// Menus, each with how its names should read.
const awkward_menus: List<List<(Text, Text)>> = [
  as_typed(chicken_menu),
  as_typed(widest_menu),
  as_typed(["Guacamole", "MEATBALLS", "Mushrooms", "Hamburger", "CHICKEN TIKKA MASALA WITH RICE"]),
  as_typed(["麻辣担担面".repeat(6), "🌮".repeat(30), "﷽".repeat(9), "i".repeat(30), "Щи и шашлык"]),
  [
    ("Rice", "Rice"),
    ("Ri\u{200b}ce", "Rice #2"),
    ("Red beans", "Red beans"),
    ("Red  beans", "Red beans #2"),
    ("Rice + Red beans", "“Rice + Red beans”"),
  ],
]

fn as_typed(menu: [Text]) -> List<(Text, Text)> { menu.map(name => (name, name)) }

// A line may break anywhere, so spaces don't count.
fn unspaced(text: Str) -> Text { unicode.words(text).join("") }

fn shown(tab: BrowserTab, selector: Str) -> List<Text> {
  tab.texts(css(selector)).map(text => unspaced(text))
}

test "every place that names a dish has all of its name, in its own room" {
  set_time_limit(120s)
  menu = each(awkward_menus)
  tab = open_buffet(menu.map(dish => dish.0), 1280)
  names = menu.map(dish => unspaced(dish.1))
  for width in [1280, 700, 390] {
    tab.resize(width, 800)
    for slot, tag in shown(tab, ".tag") { expect tag.ends_with(names[slot]) }
    expect_tags_fit(tab)
    for at in 1..=tab.count(css(".side-plate:not(.bare)")) {
      plate = ":nth-child({at} of .side-plate:not(.bare))"
      slots = [0, 1, 2, 3, 4].filter(slot => tab.count(css("{plate} .dish-{slot}")) > 0)
      expect shown(tab, "{plate} .caption").join("") == slots.map(slot => names[slot]).join("+")
    }

    expect_apart(tab, ".side-plate")
    expect shown(tab, ".dish-switch b") == names
    for at, name in names {
      for later in names[at + 1..] { expect shown(tab, ".pair-name").has("{name}+{later}") }
    }

    expect not tab.overflows_horizontally(
      css("html, .dish-switch, .dish-switch b, .pair-name, .pair-name *")
    )

    // A short name has one line.
    for at, box in tab.bounding_boxes(css(".dish-switch b")) {
      expect names[at].size > 9 or menu[at].1.has(' ') or box.height < 20.0
    }

    tab.click("Unfold into bars")
    expect shown(tab, ".column-name .name") == names
    expect_apart(tab, ".column-name .name, .glaze, .legend, .length")
    tab.click("Fold into platters")
  }
}
