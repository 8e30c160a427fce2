import csv
import json
import test_tabs { BoundingBox, BrowserTab, css, in_row, open_tab }
import ../helpers {
  choose_potluck, face_of, is_inside, label_of, labels_of, load, open_still_tab, side_labels,
}
import ../pantry
import ../rules/combo { Combo }
import ../rules/party { Party }
import ../samples

with test_tabs

const field = "Your sheet, with its heads"

fn retype(tab: BrowserTab, text: Str) {
  tab.type(field, "")
  tab.paste(field, text)
}

fn paste_sheet(tab: BrowserTab, text: Str) {
  tab.click(css("#paste-sheet"))
  retype(tab, text)
}

fn open_empty_table() -> BrowserTab {
  tab = open_tab("/")
  load(tab, Party())
  tab
}

fn box_of(head: Str) -> Text { in_row(head, css("input")) }

// The lines in one part of the preview, or in all of it.
fn lines(tab: BrowserTab, part: Str = "") -> List<Text> { tab.texts(css(".outcome {part} li")) }

fn ticked(tab: BrowserTab) -> List<Text> { tab.texts(css(".ticks li:has(:checked) b")) }

fn unchanged(tab: BrowserTab) -> Text { tab.texts(css(".unchanged")).join("") }

test "the example in README.md runs as shown" {
  tab = open_tab("/")
  choose_potluck(tab, "Start with an empty table")
  paste_sheet(tab, """
    Name,Tacos,Curry,Pie
    Al,yes,yes,no
    Bo,yes,yes,no
    Cy,yes,no,no
    Di,no,no,yes
    Ed,no,no,no
    """)
  tab.click("Apply")
  expect tab.texts(css(".dish-switch b")) == ["Tacos", "Curry", "Pie"]
  expect tab.texts(css(".dish-switch small")) == ["3 fans", "2 fans", "1 fan"]
  expect side_labels(tab) == ["1 None of these"]
  expect labels_of(tab, ["Al", "Bo", "Cy", "Di", "Ed"])
    == ["Al: Tacos + Curry", "Bo: Tacos + Curry", "Cy: Tacos", "Di: Pie", "Ed: None of these"]

  tab.click("Best pair")
  expect tab.texts(css(".recommendation h2")) == ["Tacos + Pie"]
  expect tab.texts(css(".verdict"))
    == ["Pleases 4 of 5 guests. No other pair does as well. It misses Ed."]
}

const sign_ups = """
  Timestamp,Name,Tacos,Curry,Salad,Notes,Bringing
  1/8 9:00,Dee,Yes,no,x,,
  1/8 9:05,"Smith, John",0,TRUE,,"Late,
  sorry",

  1/8 9:30,Flo,n,✓,y
  1/9 8:00,dee,no,1,,,
  1/9 8:10,Gil,y,,,,
  """

fn expect_signed_up(tab: BrowserTab) {
  expect tab.count(css(".guest")) == 4
  expect labels_of(tab, ["Dee", "Smith, John", "Flo", "Gil"])
    == ["Dee: Curry + Salad", "Smith, John: Curry", "Flo: Curry + Salad", "Gil: Tacos"]
}

test "a sign-up sheet fills an empty table, and one Undo empties it" {
  tab = open_empty_table()
  paste_sheet(tab, sign_ups)
  expect tab.texts(css(".ticks li")) == [
    "Timestamp Left out, since “1/8 9:00” in row 2 isn't an answer.",
    "Tacos A new dish.",
    "Curry A new dish.",
    "Salad A new dish.",
    "Notes Left out, since “Late, sorry” in row 3 isn't an answer.",
    "Bringing Left out, since all its cells are blank.",
  ]
  expect ticked(tab) == ["Tacos", "Curry", "Salad"]
  expect tab.texts(css(".outcome h3")) == ["3 new dishes", "4 new guests", "Later answers win"]
  expect lines(tab, ".dishes-added") == ["🌮 Tacos", "🍛 Curry", "🥗 Salad"]
  expect lines(tab, ".guests-added") == [
    "Dee likes Curry + Salad",
    "Smith, John likes Curry",
    "Flo likes Curry + Salad",
    "Gil likes Tacos",
  ]
  expect lines(tab, ".repeated") == ["Dee has rows 2 and 6"] and tab.count(css(".guest")) == 0

  tab.click("Apply")
  expect_signed_up(tab)
  expect tab.texts(css(".tag")) == ["🌮 Tacos", "🍛 Curry", "🥗 Salad"]
  tab.click("Best pair")
  expect tab.texts(css(".recommendation h2")) == ["Tacos + Curry"]
  expect tab.texts(css(".verdict b")) == ["Pleases 4 of 4 guests."]
  tab.click("Undo")
  expect tab.is_visible("Guests (0)") and tab.is_visible("Menu (0)") and tab.is_disabled("Undo")
}

test "another column can be chosen for the names, and a blank one for a dish" {
  tab = open_empty_table()
  paste_sheet(tab, sign_ups.replace("Name", "Who"))
  expect lines(tab, ".guests-added")[0] == "1/8 9:00 likes Tacos + Salad"
  tab.type("Names are in", "Who")
  has_fourth = each(false, true)
  if has_fourth { tab.click(box_of("Bringing")) }
  tab.click("Apply")
  expect_signed_up(tab)
  expect tab.texts(css(".dish-switch small")).join(", ")
    == if has_fourth { "1 fan, 3 fans, 2 fans, 0 fans" } else { "1 fan, 3 fans, 2 fans" }
}

const late_replies = "Name\tpie\tTACOS\nana\tyes\t\nTheo\t\tno\nGus\tyes\tno\nVera\tx\t"

fn expect_late_preview(tab: BrowserTab) {
  expect tab.texts(css(".outcome h3")) == ["1 new guest", "2 tastes change"]
  expect lines(tab) == ["Vera likes Pie", "Ana now likes Pie", "Theo no longer likes Tacos"]
  expect unchanged(tab) == "1 guest on the sheet is unchanged."
}

test "late replies change just what they answer, even of a dish that's off, and only once" {
  tab = open_still_tab()
  tab.click("Serve Pie")
  tab.click(face_of("Ana"))
  paste_sheet(tab, late_replies)
  expect_late_preview(tab)
  tab.click("Apply")

  expect tab.is_visible("Guests (27)") and not tab.is_checked("Serve Pie")
  expect tab.texts(css(".dish-switch small"))
    == ["11 fans", "11 fans", "9 fans", "8 fans", "8 fans"]
  expect side_labels(tab).has("4 None of these")
  for face in labels_of(tab, ["Theo", "Gus", "Max", "Vera"]) {
    expect face.ends_with("None of these")
  }

  expect tab.is_visible("Serve just Tacos + Salad, which pleases 19")
  expect tab.is_visible("Ana likes")
  expect tab.texts(css(".guest-card .like:has(:checked) .dish-name")) == ["Tacos", "Pie"]

  tab.click("Paste a sheet")
  expect tab.value(field) == "" and tab.is_disabled("Apply")
  retype(tab, late_replies)
  expect lines(tab) == [] and unchanged(tab) == "4 guests on the sheet are unchanged."
  expect tab.is_disabled("Apply") and tab.is_visible("Nothing would change.")
}

test "problems are listed and stop Apply, and the text and ticks outlast a reload" {
  sound = "Name,Tacos,Curry\nVera,yes,no\n\nWalt,maybe,yes"
  text = "{sound}\n,yes,no\n{"W".repeat(31)},no,no"
  tab = open_tab("/")
  paste_sheet(tab, text)
  expect lines(tab, ".problems") == [
    "Row 4, under Tacos: “maybe” isn't an answer. Use yes, no or a blank.",
    "Row 5, under Name: A name can't be blank.",
    "Row 6, under Name: A name can have up to 30 letters.",
  ]
  expect tab.is_disabled("Apply") and tab.is_visible("Fix 3 problems first.")
  tab.reload()
  expect tab.value(field) == text and tab.count(css(".guest")) == 26

  retype(tab, sound)
  tab.click(box_of("Tacos"))
  tab.click("Close")
  tab.reload()
  tab.click("Paste a sheet")
  expect tab.texts(css(".ticks small")) == ["Left out, since you unticked it.", "On the menu."]
  expect lines(tab) == ["Vera likes nothing", "Walt likes Curry"]
  tab.click("Apply")
  expect labels_of(tab, ["Vera", "Walt"]) == ["Vera: None of these", "Walt: Curry"]
}

test "a second column for a dish, a broken quote and missing heads are each a problem" {
  tab = open_tab("/")
  tab.click("Paste a sheet")
  for (text, problem) in [
    ("Name,Tacos,tacos\nAna,yes,no", "Row 1, under tacos: This is a second column for Tacos."),
    ("Name,Tacos\n\"Vera,yes", "Row 2, under Name: A quote is broken."),
    ("Dee,yes,no\nFlo,no,yes", "Row 1: This has answers and no heads."),
  ] {
    retype(tab, text)
    expect lines(tab, ".problems").size == 1 and lines(tab)[0].starts_with(problem)
    expect tab.is_disabled("Apply")
  }
}

test "a headless or repeated column goes by its letter, and emptying the text forgets its tick" {
  text = "Name,Pie,,pie\nMax,yes,hi,no"
  problem = "Row 1, under pie: This is a second column for Pie. Untick one of them."
  tab = open_tab("/")
  paste_sheet(tab, text)
  expect tab.texts(css(".ticks li")) == [
    "Pie On the menu.",
    "Column C Left out, since it has no head.",
    "pie (column D) On the menu.",
  ]
  expect lines(tab, ".problems") == [problem]

  tab.click(box_of("pie (column D)"))
  expect lines(tab) == ["Max now likes Pie"] and tab.is_enabled("Apply")
  retype(tab, text)
  expect lines(tab, ".problems") == [problem] and tab.is_disabled("Apply")
}

test "a sixth dish stops Apply until it's unticked" {
  tab = open_tab("/")
  paste_sheet(tab, "Name,Soup,Pie\nMax,yes,yes")
  expect lines(tab, ".problems") == ["That would make 6 dishes, and there's room for 5."]
  expect tab.is_disabled("Apply")
  tab.click(box_of("Soup"))
  tab.click("Apply")
  expect label_of(tab, "Max") == "Max: Pie" and tab.is_visible("Menu (5)")
}

test "a form's questions become the dishes in their brackets" {
  eat = "Which of these would you eat?"
  tab = open_empty_table()
  paste_sheet(tab, """
    Timestamp,Name,{eat} [Tacos],{eat} [ Curry ],{eat} [Pie]
    1/9 9:00,Dee,Yes,No,Yes
    1/9 9:05,Flo,No,Yes,
    1/9 9:10,Gil,No,No,Yes
    """)
  expect tab.texts(css(".ticks li")) == [
    "Timestamp Left out, since “1/9 9:00” in row 2 isn't an answer.",
    "{eat} [Tacos] Stands for Tacos. A new dish.",
    "{eat} [ Curry ] Stands for Curry. A new dish.",
    "{eat} [Pie] Stands for Pie. A new dish.",
  ]
  expect ticked(tab) == ["{eat} [Tacos]", "{eat} [ Curry ]", "{eat} [Pie]"]
  expect lines(tab) == [
    "🌮 Tacos",
    "🍛 Curry",
    "🥧 Pie",
    "Dee likes Tacos + Pie",
    "Flo likes Curry",
    "Gil likes Pie",
  ]

  tab.click("Apply")
  tab.click("Best pair")
  expect tab.texts(css(".recommendation h2")) == ["Curry + Pie"]
  expect tab.texts(css(".verdict b")) == ["Pleases 3 of 3 guests."]
}

test "a question and a plain head share a sheet, and a dish that's off stays off" {
  tab = open_tab("/")
  tab.click("Serve Pie")
  paste_sheet(tab, "Name,Would you eat? [pie],Tacos\nAna,yes,\nTheo,,no")
  expect ticked(tab) == ["Would you eat? [pie]", "Tacos"]
  expect tab.texts(css(".ticks small")) == ["Stands for Pie. On the menu.", "On the menu."]
  expect lines(tab) == ["Ana now likes Pie", "Theo no longer likes Tacos"]
  tab.click("Apply")
  expect tab.texts(css(".dish-switch small"))
    == ["11 fans", "11 fans", "9 fans", "8 fans", "7 fans"]
  expect not tab.is_checked("Serve Pie")
}

test "two questions about one dish are a problem, and a tick follows its question" {
  (eat, bring) = ("Would you eat? [Salad]", "Can you bring? [Salad]")
  tab = open_tab("/")
  tab.click("Paste a sheet")
  for second in ["Salad", bring] {
    retype(tab, "Name,{eat},{second}\nMax,yes,no")
    expect lines(tab, ".problems")
      == ["Row 1, under {second}: This is a second column for Salad. Untick one of them."]
    expect tab.is_disabled("Apply")
  }

  tab.click(box_of(bring))
  tab.type(field, "Name,{bring},{eat}\nMax,no,yes")
  if each(false, true) { tab.reload() }
  expect ticked(tab) == [eat] and lines(tab) == ["Max now likes Salad"]
  expect tab.texts(css(".ticks li"))[0]
    == "{bring} Stands for Salad. Left out, since you unticked it."
  tab.click("Apply")
  expect label_of(tab, "Max") == "Max: Salad"
    and tab.texts(css(".dish-switch small"))[2] == "10 fans"
}

test "only a final pair of brackets with a name in it makes a question" {
  tab = open_empty_table()
  paste_sheet(tab, "Name,Mains [hot] [Curry],[Pie],Soup [],Rice [fried] bowl,Dip]\nDee,y,y,y,y,y")
  expect lines(tab, ".dishes-added")
    == ["🍛 Curry", "🥧 Pie", "🍲 Soup []", "🍚 Rice [fried] bowl", "🍽️ Dip]"]
  tab.click("Apply")
  expect label_of(tab, "Dee") == "Dee: Curry + Pie + Soup [] + Rice [fried] bowl + Dip]"
}

test "a question's dish is held to 30 letters" {
  wide = "W".repeat(30)
  tab = open_empty_table()
  paste_sheet(tab, "Name,Would you eat? [{wide}W]\nDee,yes")
  expect lines(tab, ".problems")
    == ["Row 1, under Would you eat? [{wide}W]: A name can have up to 30 letters."]
  expect tab.is_disabled("Apply")
  retype(tab, "Name,Would you eat? [{wide}]\nDee,yes")
  tab.click("Apply")
  expect label_of(tab, "Dee") == "Dee: {wide}"
}

test "a question can be of any length, and its tick box fits a phone" {
  head = "{each("W".repeat(200), "Would you ".repeat(20))}[Tacos]"
  tab = open_still_tab()
  load(tab, Party())
  tab.resize(390, 800)
  paste_sheet(tab, "Name,{head}\nDee,yes")
  expect tab.texts(css(".ticks li")) == ["{head} Stands for Tacos. A new dish."]
  expect_all_in_reach(tab, 390)
  expect is_inside(tab.bounding_box(css(".ticks span")), tab.bounding_box(css(".halves")))
  tab.click("Apply")
  expect label_of(tab, "Dee") == "Dee: Tacos"
}

test "a maybe is a problem under a dish on the menu, and leaves a new one out" {
  tab = open_tab("/")
  paste_sheet(tab, "Name,Would you eat? [Tacos]\nMax,maybe")
  expect ticked(tab) == ["Would you eat? [Tacos]"]
  expect lines(tab, ".problems")
    == ["Row 2, under Would you eat? [Tacos]: “maybe” isn't an answer. Use yes, no or a blank."]

  tab.type(field, "Name,Would you eat? [Soup]\nMax,maybe")
  expect ticked(tab) == [] and lines(tab) == []
  expect tab.texts(css(".ticks small"))
    == ["Stands for Soup. Left out, since “maybe” in row 2 isn't an answer."]
  expect tab.is_disabled("Apply") and tab.is_visible("Nothing would change.")
}

test "a tick box tells look-alike dishes apart, as the page does" {
  tab = open_tab("/")
  load(tab, party_named(["Ice cream", "Icecream"], []))
  paste_sheet(tab, "Name,Eat? [icecream]")
  expect tab.texts(css(".ticks small")) == ["Stands for Icecream #2. On the menu."]
}

fn pie_fans(count: Int) -> Text {
  "Name,Pie\nAna,yes{List.filled_by(count, at => "\nGuest {at + 1},yes").join("")}"
}

fn expect_all_in_reach(tab: BrowserTab, width: Int) {
  expect not tab.overflows_horizontally(css("html, dialog, .halves, .source, .outcome"))
  window = BoundingBox { x: 0.0, y: 0.0, width: F64(width), height: 800.0 }
  expect is_inside(tab.bounding_box(css("dialog")), window)
  expect is_inside(tab.bounding_box("Apply"), tab.bounding_box(css("dialog")))
}

test "a sheet can fill the table and no more, and its preview fits a laptop and a phone" {
  set_time_limit(120s)
  width = each(1280, 390)
  tab = open_still_tab()
  tab.resize(width, 800)
  paste_sheet(tab, pie_fans(175))
  expect lines(tab, ".problems") == ["That would make 201 guests, and there's room for 200."]
  expect tab.is_disabled("Apply")

  retype(tab, pie_fans(174))
  expect lines(tab, ".guests-added") == List.filled_by(174, at => "Guest {at + 1} likes Pie")
  expect_all_in_reach(tab, width)
  tab.scroll_by(css(".outcome li", text: "Guest 1 likes Pie"), 0.0, 20_000.0)
  expect is_inside(tab.bounding_box(css(".unchanged")), tab.bounding_box(css(".halves")))

  tab.click("Apply")
  expect tab.is_visible("Guests (200)") and tab.texts(css(".dish-switch small"))[4] == "181 fans"
  tab.click("Undo")
  expect tab.is_visible("Guests (26)") and tab.is_disabled("Undo")
}

test "long heads, names and cells wrap" {
  wide = "W".repeat(30)
  tab = open_still_tab()
  paste_sheet(tab, "{wide.repeat(9)},{wide},{wide.repeat(4)},Pie\n{wide},y,y,{wide.repeat(9)}")
  for width in [1280, 390, 320] {
    tab.resize(width, 800)
    expect_all_in_reach(tab, width)
  }
}

test "a sheet can be pasted, applied and copied by keyboard" {
  tab = open_still_tab()
  tab.press_in("Paste a sheet", "enter")
  expect tab.is_focused(field)
  tab.paste(field, "Name,Soup,Pie\nMax,yes,yes")
  tab.press("escape")
  expect tab.count(css("dialog")) == 0 and tab.is_focused("Paste a sheet")

  for key in ["enter", "tab", "tab", "space", "tab", "tab", "tab", "tab", "enter"] {
    tab.press(key)
  }

  expect label_of(tab, "Max") == "Max: Pie" and tab.is_focused("Paste a sheet")
  for key in ["tab", "enter"] { tab.press(key) }
  expect (tab.copied() else "").ends_with("\nMax\tno\tno\tno\tno\tyes")
}

fn copied_sheet(tab: BrowserTab) -> Text {
  tab.click("Copy sheet")
  tab.copied() else panic("nothing was copied")
}

test "the block party's own sheet leaves all 26 unchanged" {
  tab = open_tab("/")
  tab.click("Serve Curry")
  paste_sheet(tab, copied_sheet(tab))
  expect unchanged(tab) == "26 guests on the sheet are unchanged." and tab.is_disabled("Apply")
}

fn party_named(dishes: List<Text>, guests: List<Text>) -> Party {
  var party = Party()
  for name in dishes { party.add_dish(name, pantry.emoji_for(name)) }
  for at, name in guests { party.add_guest(name, Combo { bits: at * 7 % 16 }) }
  party
}

test "awkward names come back from a copied sheet, as do a menu alone and a guest alone" {
  set_time_limit(120s)
  dishes: List<Text> = ["Name", "Ice cream", "Icecream", `Mac, "cheese"`, "X"]
  guests: List<Text> = [
    "=1+1",
    "'=1+1",
    "+1 for Sam",
    `"Bo"`,
    "Name",
    "yes",
    "Al B",
    "Al  B",
    "A\tB",
  ]
  party =
    each(party_named(dishes, guests), party_named(dishes, []), party_named([], ["Smith, John"]))
  tab = open_still_tab()
  load(tab, party)
  text = copied_sheet(tab)
  expect not text.contains("#2")
  expect csv.rows(text, '\t')
    .all(row => not row.any(cell => cell.starts_with("=") or cell.starts_with("+")))

  paste_sheet(tab, text)
  expect tab.is_disabled("Apply") and tab.is_visible("Nothing would change.")
  load(tab, Party())
  expect lines(tab, ".dishes-added").any(line => line.ends_with("Icecream #2"))
    != party.dishes.is_empty()
  tab.click("Apply")
  expect tab.stored(:local, "party") == json.encode(party)
}

test "dishes whose names end in brackets come back from a copied sheet" {
  party = party_named(["Rice [fried]", "fried", "Dip :] [hot]", "[Pie]"], ["Al [1]", "Bo", "Cy"])
  tab = open_tab("/")
  load(tab, party)
  text = copied_sheet(tab)
  expect text.starts_with("Name\t\"[Rice [fried]]\"\tfried\tDip :] [hot]'\t\"[[Pie]]\"\nAl [1]\t")
  paste_sheet(tab, text)
  expect tab.is_visible("Nothing would change.")
  load(tab, Party())
  tab.click("Apply")
  expect tab.stored(:local, "party") == json.encode(party)
}

test "the preview follows another tab's edit" {
  (tab, other) = (open_tab("/"), open_tab("/"))
  paste_sheet(tab, "Name,Curry\nAna,yes")
  expect lines(tab) == ["Ana now likes Curry"]
  other.click("Guests (26)")
  other.type("Find a guest", "Ana")
  other.click("Remove Ana")
  expect lines(tab) == ["Ana likes Curry"] and tab.texts(css(".outcome h3")) == ["1 new guest"]
  expect other.count(css("dialog")) == 0
}

test "in a tab that slept, Apply only shows the new preview, and the next Apply does that" {
  tab = open_still_tab(has_touch: true)
  tab.resize(each(1280, 390), 800)
  paste_sheet(tab, "Name,Curry\nAna,yes")
  var newer = samples.block_party()
  newer.remove_guest(1)
  tab.store(:local, "party", json.encode(newer), is_heard: false)
  expect lines(tab) == ["Ana now likes Curry"]

  tab.tap("Apply")
  expect tab.stored(:local, "party") == json.encode(newer)
  expect tab.value(field) == "Name,Curry\nAna,yes" and lines(tab) == ["Ana likes Curry"]
  expect tab.has_text(css(".toast"), "changed in another tab")
  expect not tab.bounding_box(css(".toast")).overlaps(tab.bounding_box("Apply"))
  tab.tap("Apply")
  expect label_of(tab, "Ana") == "Ana: Curry" and tab.is_visible("Guests (26)")
}

test "only an empty table offers to take a sheet, and a finger can fill it" {
  tab = open_still_tab(has_touch: true)
  tab.resize(each(1280, 390), 800)
  offer = css(".cloth button", text: "Paste a sheet")
  expect tab.count(offer) == 0
  load(tab, Party())
  if each(false, true) { tab.click("Unfold into bars") }
  expect is_inside(tab.bounding_box(offer), tab.bounding_box(css(".cloth")))
  expect not tab.bounding_box(offer).overlaps(tab.bounding_box(css(".invitation")))

  tab.tap(offer)
  tab.paste(field, sign_ups)
  tab.tap("Apply")
  expect_signed_up(tab)
  expect tab.count(offer) == 0
}

test "a sheet in the form for new guests opens the same preview, and adds nobody by itself" {
  tab = open_tab("/")
  paste_sheet(tab, "Name,Pie")
  tab.click(box_of("Pie"))
  tab.click("Close")

  tab.click("Guests (26)")
  tab.click("New guests like Salad")
  tab.paste("New guests", late_replies)
  if each(false, true) { tab.click("Add guest") } else { tab.press("enter") }
  expect tab.value(field) == late_replies
  expect_late_preview(tab)
  tab.click("Close")
  expect tab.is_visible("Guests (26)") and tab.is_disabled("Undo") and tab.value("New guests") == ""
}

test "a tab has to be between two words to make the form's text a sheet" {
  tab = open_tab("/")
  tab.click("Guests (26)")
  tab.paste("New guests", "\tAda\t\nBea Li,\tCal\t\u{200b}")
  tab.click("Add guest")
  expect tab.is_visible("Guests (29)") and tab.count(css("dialog")) == 0

  tab.paste("New guests", "Dee\tyes\tno")
  tab.click("Add guest")
  expect tab.count(css(".guest")) == 29 and lines(tab)[0].contains("no heads")
}
