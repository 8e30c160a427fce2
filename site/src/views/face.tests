import test_tabs { BrowserTab, css, open_tab }
import ../helpers { load }
import ../samples

with test_tabs

fn invite(tab: BrowserTab, names: [Text]) {
  var party = samples.party_of([("🥧", "Pie")], [])
  for name in names { party.add_guest(name, Combo { bits: 1 }) }
  load(tab, party)
}

fn faces(tab: BrowserTab) -> List<Text> { tab.texts(css(".guest text")) }

test "guests whose names begin alike have different faces, for as long as they'd clash" {
  tab = open_tab("/")
  invite(tab, [
    "Christina", "Christopher", "Christine", "Maria Garcia", "Maria Gomez", "Marianne Green", "Sam",
    "Bartholomew", "Ana Silva",
  ])
  nine = faces(tab)
  expect nine
    == ["Chr…ina", "Chr…her", "Chr…ine", "Mar Gar", "Mar Gom", "Mar Gre", "Sam", "Barth…", "Ana S"]

  tab.click("Unfold into bars")
  expect faces(tab) == nine
  tab.reload()
  expect faces(tab) == nine

  tab.click("Guests (9)")
  for name in ["Christopher", "Christine"] { tab.click("Remove {name}") }
  expect faces(tab)[0] == "Chris…"
  for _ in 0..2 { tab.click("Undo") }
  expect faces(tab) == nine
}

test "names that differ only in their spaces have faces that differ" {
  tab = open_tab("/")
  invite(tab, ["Al B", "Al  B"])
  expect faces(tab) == ["Al B", "Al B #2"]
}

test "the names beside the faces in the bars differ too" {
  tab = open_tab("/")
  invite(tab, ["Christopher Lee", "Christopher Ray", "Bartholomew Cubbins"])
  tab.click("Unfold into bars")
  expect tab.texts(css(".bar .name")) == ["Chr Lee", "Chr Ray", "Bartholo…"]
}
