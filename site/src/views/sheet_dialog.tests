import test_tabs { BrowserTab, css, in_row, open_tab }
import ../helpers { face_of, load, open_still_tab, side_labels }
import ../rules/party { Party }

with test_tabs

const field = "Your sheet, with its heads"

fn retype(tab: BrowserTab, text: Str) {
  tab.type(field, "")
  tab.paste(field, text)
}

fn paste_sheet(tab: BrowserTab, text: Str) {
  tab.click(css("#paste-sheet"))
  retype(tab, text)
}

fn open_empty_table() -> BrowserTab {
  tab = open_tab("/")
  load(tab, Party())
  tab
}

fn box_of(head: Str) -> Text { in_row(head, css("input")) }

// The lines in one part of the preview, or in all of it.
fn lines(tab: BrowserTab, part: Str = "") -> List<Text> { tab.texts(css(".outcome {part} li")) }

fn unchanged(tab: BrowserTab) -> Text { tab.texts(css(".unchanged")).join("") }

fn seated(tab: BrowserTab, names: [Str]) -> List<Text> {
  names.map(name => tab.name_of(face_of(name)))
}

const sign_ups = """
  Timestamp,Name,Tacos,Curry,Salad,Notes,Bringing
  1/8 9:00,Dee,Yes,no,x,,
  1/8 9:05,"Smith, John",0,TRUE,,"Late,
  sorry",

  1/8 9:30,Flo,n,✓,y
  1/9 8:00,dee,no,1,,,
  1/9 8:10,Gil,y,,,,
  """

fn expect_signed_up(tab: BrowserTab) {
  expect tab.count(css(".guest")) == 4
  expect seated(tab, ["Dee", "Smith, John", "Flo", "Gil"])
    == ["Dee: Curry + Salad", "Smith, John: Curry", "Flo: Curry + Salad", "Gil: Tacos"]
}

test "a sign-up sheet fills an empty table, and one Undo empties it" {
  tab = open_empty_table()
  paste_sheet(tab, sign_ups)
  expect tab.texts(css(".ticks li")) == [
    "Timestamp Left out, since “1/8 9:00” in row 2 isn't an answer.",
    "Tacos A new dish.",
    "Curry A new dish.",
    "Salad A new dish.",
    "Notes Left out, since “Late, sorry” in row 3 isn't an answer.",
    "Bringing Left out, since all its cells are blank.",
  ]
  expect tab.texts(css(".ticks li:has(:checked) b")) == ["Tacos", "Curry", "Salad"]
  expect tab.texts(css(".outcome h3")) == ["3 new dishes", "4 new guests", "Later answers win"]
  expect lines(tab, ".dishes-added") == ["🌮 Tacos", "🍛 Curry", "🥗 Salad"]
  expect lines(tab, ".guests-added") == [
    "Dee likes Curry + Salad",
    "Smith, John likes Curry",
    "Flo likes Curry + Salad",
    "Gil likes Tacos",
  ]
  expect lines(tab, ".repeated") == ["Dee has rows 2 and 6"] and tab.count(css(".guest")) == 0

  tab.click("Apply")
  expect_signed_up(tab)
  expect tab.texts(css(".tag")) == ["🌮 Tacos", "🍛 Curry", "🥗 Salad"]
  tab.click("Best pair")
  expect tab.texts(css(".recommendation h2")) == ["Tacos + Curry"]
  expect tab.texts(css(".verdict b")) == ["Pleases 4 of 4 guests."]
  tab.click("Undo")
  expect tab.is_visible("Guests (0)") and tab.is_visible("Menu (0)") and tab.is_disabled("Undo")
}

test "another column can be chosen for the names, and a blank one for a dish" {
  tab = open_empty_table()
  paste_sheet(tab, sign_ups.replace("Name", "Who"))
  expect lines(tab, ".guests-added")[0] == "1/8 9:00 likes Tacos + Salad"
  tab.type("Names are in", "Who")
  has_fourth = each(false, true)
  if has_fourth { tab.click(box_of("Bringing")) }
  tab.click("Apply")
  expect_signed_up(tab)
  expect tab.texts(css(".dish-switch small")).join(", ")
    == if has_fourth { "1 fan, 3 fans, 2 fans, 0 fans" } else { "1 fan, 3 fans, 2 fans" }
}

const late_replies = "Name\tpie\tTACOS\nana\tyes\t\nTheo\t\tno\nGus\tyes\tno\nVera\tx\t"

fn expect_late_preview(tab: BrowserTab) {
  expect tab.texts(css(".outcome h3")) == ["1 new guest", "2 tastes change"]
  expect lines(tab) == ["Vera likes Pie", "Ana now likes Pie", "Theo no longer likes Tacos"]
  expect unchanged(tab) == "1 guest on the sheet is unchanged."
}

test "late replies change just what they answer, even of a dish that's off, and only once" {
  tab = open_still_tab()
  tab.click("Serve Pie")
  tab.click(face_of("Ana"))
  paste_sheet(tab, late_replies)
  expect_late_preview(tab)
  tab.click("Apply")

  expect tab.is_visible("Guests (27)") and not tab.is_checked("Serve Pie")
  expect tab.texts(css(".dish-switch small"))
    == ["11 fans", "11 fans", "9 fans", "8 fans", "8 fans"]
  expect side_labels(tab).has("4 None of these")
  for face in seated(tab, ["Theo", "Gus", "Max", "Vera"]) { expect face.ends_with("None of these") }
  expect tab.is_visible("Serve just Tacos + Salad, which pleases 19")
  expect tab.is_visible("Ana likes")
  expect tab.texts(css(".guest-card .like:has(:checked) .dish-name")) == ["Tacos", "Pie"]

  tab.click("Paste a sheet")
  expect tab.value(field) == "" and tab.is_disabled("Apply")
  retype(tab, late_replies)
  expect lines(tab) == [] and unchanged(tab) == "4 guests on the sheet are unchanged."
  expect tab.is_disabled("Apply") and tab.is_visible("Nothing would change.")
}

test "problems are listed and stop Apply, and the text and ticks outlast a reload" {
  sound = "Name,Tacos,Curry\nVera,yes,no\n\nWalt,maybe,yes"
  text = "{sound}\n,yes,no\n{"W".repeat(31)},no,no"
  tab = open_tab("/")
  paste_sheet(tab, text)
  expect lines(tab, ".problems") == [
    "Row 4, under Tacos: “maybe” isn't an answer. Use yes, no or a blank.",
    "Row 5, under Name: A name can't be blank.",
    "Row 6, under Name: A name can have up to 30 letters.",
  ]
  expect tab.is_disabled("Apply") and tab.is_visible("Fix 3 problems first.")
  tab.reload()
  expect tab.value(field) == text and tab.count(css(".guest")) == 26

  retype(tab, sound)
  tab.click(box_of("Tacos"))
  tab.click("Close")
  tab.reload()
  tab.click("Paste a sheet")
  expect tab.texts(css(".ticks small")) == ["Left out, since you unticked it.", "On the menu."]
  expect lines(tab) == ["Vera likes nothing", "Walt likes Curry"]
  tab.click("Apply")
  expect seated(tab, ["Vera", "Walt"]) == ["Vera: None of these", "Walt: Curry"]
}

test "a second column for a dish, a broken quote and missing heads are each a problem" {
  tab = open_tab("/")
  tab.click("Paste a sheet")
  for (text, problem) in [
    ("Name,Tacos,tacos\nAna,yes,no", "Row 1, under tacos: This is a second column for Tacos."),
    ("Name,Tacos\n\"Vera,yes", "Row 2, under Name: A quote is broken."),
    ("Dee,yes,no\nFlo,no,yes", "Row 1: This has answers and no heads."),
  ] {
    retype(tab, text)
    expect lines(tab, ".problems").size == 1 and lines(tab)[0].starts_with(problem)
    expect tab.is_disabled("Apply")
  }
}

test "a sixth dish stops Apply until it's unticked" {
  tab = open_tab("/")
  paste_sheet(tab, "Name,Soup,Pie\nMax,yes,yes")
  expect lines(tab, ".problems") == ["That would make 6 dishes, and there's room for 5."]
  expect tab.is_disabled("Apply")
  tab.click(box_of("Soup"))
  tab.click("Apply")
  expect seated(tab, ["Max"]) == ["Max: Pie"] and tab.is_visible("Menu (5)")
}
