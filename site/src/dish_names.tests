// Whether each dish's name can be read and told from the others, as Chromium draws it.
import test_tabs { BrowserTab, css }
import ./helpers { buffet, chicken_menu, is_inside, load, open_still_tab }

with test_tabs

fn open_buffet(menu: [Text], width: Int) -> BrowserTab {
  tab = open_still_tab()
  load(tab, buffet(menu))
  tab.resize(width, 800)
  tab
}

fn count_different(tab: BrowserTab, selector: Str) -> Int { Set.of(tab.texts(css(selector))).size }

test "two dishes whose names begin alike read differently everywhere" {
  set_time_limit(120s)
  tab = open_buffet(chicken_menu, each(1280, 390))
  expect count_different(tab, ".tag") == 5 and count_different(tab, ".dish-switch b") == 5
  expect count_different(tab, ".pair-name") == 10
  expect not tab.overflows_horizontally(css(".dish-switch b, .pair-name, .pair-name *"))
  tab.click("Unfold into bars")
  expect count_different(tab, ".column-name .name") == 5
}

test "a name in wide capitals stays in its tag, and clear of the next head" {
  set_time_limit(120s)
  tab = open_buffet(chicken_menu, each(1280, 390))
  tab.click("Menu (5)")
  for name in ["MAMMA MIA WOW MEATBALLS", "W".repeat(30)] {
    tab.type(css("li.dish-4 input"), name)
    tab.press("enter")
    expect_tags_fit(tab)
    tab.click("Unfold into bars")
    expect_apart(tab, ".column-name .name")
    tab.click("Fold into platters")
  }
}

fn expect_apart(tab: BrowserTab, selector: Str) {
  (boxes, stage) = (tab.bounding_boxes(css(selector)), tab.bounding_box(css("#stage")))
  for at, box in boxes {
    expect is_inside(box, stage) and not boxes[..at].any(other => other.overlaps(box))
  }
}

fn expect_tags_fit(tab: BrowserTab) {
  for slot in 0..5 {
    tag = tab.bounding_box(css(".tag.dish-{slot} rect"))
    expect tab.bounding_boxes(css(".tag.dish-{slot} text")).all(text => is_inside(text, tag))
  }

  expect_apart(tab, ".tag rect")
}
