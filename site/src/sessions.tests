// A host who makes random edits on the page, beside a plain record that's kept by names alone.
import json
import random
import test_tabs { BrowserTab, css, open_tab }
import ./helpers { enter, label_of, load }
import ./rules/party { Party }
import ./samples

with test_tabs

data Person { name: Text, likes: List<Text> }
data Record { menu: List<Text>, switched_off: List<Text>, people: List<Person> }

type Edit =
  | flip
  | tick
  | add_guest
  | rename_guest
  | remove_guest
  | add_dish
  | rename_dish
  | remove_dish

fn show_panel(tab: BrowserTab, number: Int) { tab.click(css("[role=tab]:nth-of-type({number})")) }

fn toggle(edit names: List<Text>, name: Str) {
  if names.has(name) { names.retain(other => other != name) } else { names.push(name) }
}

fn rename(edit names: List<Text>, from: Str, to: Str) {
  if names.find(from) is some(at) { names[at] = to }
}

// Makes one edit both on the page and in the record. `fresh` is a name that nothing has yet.
fn make(change: Edit, fresh: Str, tab: BrowserTab, edit record: Record, edit dice: random.Rng) {
  dish = copy record.menu[dice.below(record.menu.size)]
  who = dice.below(record.people.size)
  name = copy record.people[who].name
  show_panel(tab, if change is :add_dish | :rename_dish | :remove_dish { 3 } else { 2 })

  match change {
    :flip => {
      tab.click("Serve {dish}")
      toggle(edit record.switched_off, dish)
    }
    :tick => {
      tab.click("{name} likes {dish}")
      toggle(edit record.people[who].likes, dish)
    }
    :add_guest => {
      likes = dice.sample(record.menu, dice.below(4))
      for liked in likes { tab.click("New guests like {liked}") }
      tab.type("New guests", fresh)
      tab.click("Add guest")
      record.people.push(Person { name: fresh, likes })
    }
    :rename_guest => {
      enter(tab, "Name of {name}", fresh)
      record.people[who].name = fresh
    }
    :remove_guest => if record.people.size > 1 {
      tab.click("Remove {name}")
      _ = record.people.remove(who)
    }
    :add_dish => if record.menu.size < 5 {
      tab.type("New dish", fresh)
      tab.click("Add dish")
      record.menu.push(fresh)
    }
    :rename_dish => {
      enter(tab, "Name of {dish}", fresh)
      rename(edit record.menu, dish, fresh)
      rename(edit record.switched_off, dish, fresh)
      for edit person in record.people { rename(edit person.likes, dish, fresh) }
    }
    :remove_dish => if record.menu.size > 2 {
      tab.click("Remove {dish}")
      record.menu.retain(other => other != dish)
      record.switched_off.retain(other => other != dish)
      for edit person in record.people { person.likes.retain(other => other != dish) }
    }
  }
}

fn expect_saved(tab: BrowserTab, record: Record) {
  saved = json.try_decode<Party>(tab.stored(:local, "party") else "") else panic("nothing is saved")
  expect saved.guests.map(
    guest => saved.dishes.filter(dish => guest.likes.has(dish.slot)).map(dish => "{dish.name}")
  ) == record.people.map(person => record.menu.filter(dish => person.likes.has(dish)))
}

fn expect_table(tab: BrowserTab, record: Record) {
  expect tab.texts(css(".dish-switch b")) == record.menu
  expect tab.texts(css(".dish-switch small")) == record.menu.map(
    dish => record.people.count(person => person.likes.has(dish)).with_noun("fan", "fans")
  )

  served = record.menu.filter(dish => not record.switched_off.has(dish))
  expect record.menu.filter(dish => tab.is_checked("Serve {dish}")) == served
  expect tab.count(css(".guest")) == record.people.size
  for person in record.people {
    liked = served.filter(dish => person.likes.has(dish))
    label = if liked.is_empty() { "None of these" } else { liked.join(" + ") }
    expect label_of(tab, person.name) == "{person.name}: {label}"
  }
}

fn expect_advice(tab: BrowserTab, record: Record) {
  var pairs = List<(Text, Int, Int)>()
  for at, first in record.menu {
    for second in record.menu[at + 1..] {
      either = record.people.count(person => person.likes.has(first) or person.likes.has(second))
      both = record.people.count(person => person.likes.has(first) and person.likes.has(second))
      pairs.push(("{first} + {second}", either, both))
    }
  }

  // The sort is stable, so ties stay in the menu's order.
  pairs.sort_by(((_, either, both)) => (-either, -both))
  most = pairs[0].1
  show_panel(tab, 1)
  if most == 0 {
    expect tab.is_visible("Once someone likes a dish, the best pair will show here.")
    return
  }

  expect tab.texts(css(".recommendation h2")) == [pairs[0].0]
  expect tab.texts(css(".pair-name")) == pairs.map(pair => pair.0)
  expect tab.texts(css(".rival b")) == pairs.map(pair => "{pair.1}")

  ties = pairs[1..].count(pair => pair.1 == most)
  rivals = if ties == 0 { "No other pair does as well." } else { "It ties with {ties} other pair" }
  expect tab.has_text(
    css(".verdict"),
    "Pleases {most} of {record.people.size.with_noun("guest", "guests")}. {rivals}",
  )
}

test "through edits, Undo and Redo, the page and what it saves agree with a plain record" {
  set_time_limit(180s)
  var dice = random.new(each(0..3))
  tab = open_tab("/")
  dishes = [("🌮", "Tacos"), ("🍛", "Curry"), ("🥗", "Salad"), ("🥧", "Pie")]
  load(tab, samples.party_of(dishes, [("Al", [0, 1]), ("Bo", [1, 2, 3]), ("Cy", [0, 3])]))
  var record = Record {
    menu: ["Tacos", "Curry", "Salad", "Pie"],
    switched_off: [],
    people: [
      Person { name: "Al", likes: ["Tacos", "Curry"] },
      Person { name: "Bo", likes: ["Curry", "Salad", "Pie"] },
      Person { name: "Cy", likes: ["Tacos", "Pie"] },
    ],
  }

  var changes = Edit.all[..]
    + Edit.all
    + [Edit.flip, :flip, :tick, :tick, :tick, :tick, :add_guest, :add_guest, :add_dish]
  dice.shuffle(edit changes)
  var earlier = List<Record>()
  for step, change in changes {
    before = copy record
    make(change, "N{step}", tab, edit record, edit dice)
    if record != before { earlier.push(before) }
    expect_saved(tab, record)
    expect_table(tab, record)
    expect_advice(tab, record)
  }

  for past in reverse earlier {
    tab.click("Undo")
    expect_saved(tab, past)
    expect_table(tab, past)
  }

  expect tab.is_disabled("Undo")
  for _ in earlier { tab.click("Redo") }
  tab.reload()
  expect_table(tab, record)
  expect_advice(tab, record)
}
