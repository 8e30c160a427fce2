import test_tabs { BrowserTab, css, open_tab }
import ../helpers { Disc, discs, load, open_still_tab }
import ../samples

with test_tabs

fn invite(tab: BrowserTab, names: [Text]) {
  var party = samples.party_of([("🥧", "Pie")], [])
  for name in names { party.add_guest(name, Combo { bits: 1 }) }
  load(tab, party)
}

fn faces(tab: BrowserTab) -> List<Text> { tab.texts(css(".guest text")) }

test "guests whose names begin alike have different faces, for as long as they'd clash" {
  tab = open_tab("/")
  invite(tab, [
    "Christina", "Christopher", "Christine", "Maria Garcia", "Maria Gomez", "Marianne Green", "Sam",
    "Bartholomew", "Ana Silva",
  ])
  nine = faces(tab)
  expect nine
    == ["Chr…ina", "Chr…her", "Chr…ine", "Mar Gar", "Mar Gom", "Mar Gre", "Sam", "Barth…", "Ana S"]

  tab.click("Unfold into bars")
  expect faces(tab) == nine
  tab.reload()
  expect faces(tab) == nine

  tab.click("Guests (9)")
  for name in ["Christopher", "Christine"] { tab.click("Remove {name}") }
  expect faces(tab)[0] == "Chris…"
  for _ in 0..2 { tab.click("Undo") }
  expect faces(tab) == nine
}

test "names that differ only in their spaces have faces that differ" {
  tab = open_tab("/")
  invite(tab, ["Al B", "Al  B"])
  expect faces(tab) == ["Al B", "Al B #2"]
}

test "names that begin alike read differently beside the faces in the bars" {
  tab = open_tab("/")
  invite(tab, ["Christopher Lee", "Christopher Ray", "Bartholomew Cubbins"])
  tab.click("Unfold into bars")
  expect tab.texts(css(".bar .name")) == ["Chr Lee", "Chr Ray", "Bartholo…"]
}

fn expect_texts_inside(tab: BrowserTab) {
  skins = discs(tab, ".guest .skin")
  for at, box in tab.bounding_boxes(css(".guest text")) {
    for x in [box.x, box.x + box.width] {
      for y in [box.y, box.y + box.height] { expect skins[at].contains(Disc { x, y, radius: 0.0 }) }
    }
  }
}

test "two hundred guests with one beginning have two hundred texts, each inside its face" {
  set_time_limit(120s)
  tab = open_still_tab()
  invite(tab, List.filled_by(200, at => "Guest number {at + 1}"))
  expect faces(tab) == List.filled_by(200, at => "Gue {at + 1}")
  expect_texts_inside(tab)
}

test "the widest letters stay inside a face, and inside their guest's step of a bar" {
  set_time_limit(120s)
  letter = each("W", "m", "李", "🌮", "﷽")
  tab = open_still_tab()
  invite(tab, [1, 4, 6, 29, 30].map(count => letter.repeat(count)) + ["\u{200b}{letter.repeat(4)}"])
  expect_texts_inside(tab)

  tab.click("Unfold into bars")
  bar = tab.bounding_box(css(".length"))
  for at, name in tab.bounding_boxes(css(".bar .name")) {
    expect name.x + name.width <= bar.x + bar.width * F64(at + 1) / 6.0
  }
}

test "Cyrillic and Greek faces that would differ only in case are told apart, as are Latin twins" {
  tab = open_tab("/")
  tab.click("Guests (26)")
  tab.type("New guests", "Владимир, владислав, Κωνσταντίνος, κωνσταντίνα, Ульяна Ким, ульяна Кац")
  tab.click("Add guest")
  expect faces(tab)[26..] == ["Вла…мир", "вла…лав", "Κων…νος", "κων…ίνα", "Уль Ким", "уль Кац"]

  tab.type("New guests", "\u{410}na")
  tab.click("Add guest")
  expect faces(tab)[0] == "Ana" and faces(tab)[32] == "\u{410}na #2"
}
