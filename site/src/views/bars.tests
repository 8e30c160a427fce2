import test_tabs { BrowserTab, css, open_tab }
import ../helpers { discs, expect_truthful, open_still_tab }
import ../samples

with test_tabs

fn bar_labels(tab: BrowserTab) -> List<Text> {
  List.filled_by(tab.count(css(".bar")), at => tab.name_of(css(".bar:nth-of-type({at + 1})")))
}

test "the bars give the exact count of each combination, and follow the switches" {
  tab = open_tab("/")
  tab.click("Unfold into bars")
  expect tab.count(css(".bar")) == 14
  expect tab.texts(css(".bar:nth-of-type(5) .name")) == ["Isla", "Noor"]
  expect tab.texts(css(".note")) == ["none of these", "on a side plate"]
  for dish in ["Dumplings", "Pie"] { tab.click("Serve {dish}") }
  expect bar_labels(tab) == [
    "Tacos + Curry: 7",
    "None of these: 5",
    "Salad: 5",
    "Tacos: 4",
    "Curry + Salad: 3",
    "Curry: 1",
    "Tacos + Salad: 1",
  ]

  expect tab.texts(css(".total tspan:first-child")) == ["7", "5", "5", "4", "3", "1", "1"]
  expect tab.count(css(".bar:nth-of-type(5) .liked")) == 2
  expect tab.count(css(".bar:nth-of-type(5) .liked:is(.dish-1, .dish-2)")) == 2
}

test "each bar is as long as its count and holds that many faces, and they all fold back" {
  tab = open_still_tab()
  tab.click("Unfold into bars")
  counts = [4, 3, 3, 3, 2, 2, 2, 1, 1, 1, 1, 1, 1, 1]
  (bars, faces) = (tab.bounding_boxes(css(".length")), discs(tab, ".guest .skin"))
  expect bars.size == counts.size and faces.size == 26
  for at, bar in bars {
    expect (bar.width - bars[0].width * F64(counts[at]) / 4.0).abs() < 1.5
    expect counts[at] == faces.count(face => {
      bar.x < face.x < bar.x + bar.width and bar.y < face.y < bar.y + bar.height
    })
  }

  tab.click("Fold into platters")
  expect_truthful(tab, samples.block_party())
}

test "where the areas are true, the line under each bar is as long as the bar" {
  tab = open_still_tab()
  for dish in ["Salad", "Dumplings", "Pie"] { tab.click("Serve {dish}") }
  tab.click("Unfold into bars")
  bars = tab.bounding_boxes(css(".bar:not(.bare) .length"))
  marks = tab.bounding_boxes(css(".bar .mark"))
  expect bars.size == 3
  for at, bar in bars { expect (marks[at].width - bar.width).abs() < 12.0 }
}
