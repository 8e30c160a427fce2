// Puts a plan into words.
import ../pantry
import ../picture/labels
import ../rules/party { Dish, Party }
import ./plan { Plan }

pub data Report { new_dishes: List<Text>, new_guests: List<Text>, changes: List<Text> }

pub fn of_plan(drawn_up: Plan, party: Party) -> Report {
  // Each dish has the name that the page would show, so that look-alikes can be told apart.
  dishes = labels.for_dishes(
    party.dishes
      + drawn_up.new_dishes.map(name => Dish { slot: 0, name, emoji: pantry.emoji_for(name) })
  )

  var changes = List<Text>()
  for at, guest in party.guests {
    for dish, change in drawn_up.changes[at] {
      is_liked = change else continue
      changes.push(
        "{guest.name} {if is_liked { "now" } else { "no longer" }} likes {dishes[dish].name}"
      )
    }
  }

  var new_guests = List<Text>()
  for at, name in drawn_up.new_guests {
    var liked = List<Text>()
    for dish, change in drawn_up.changes[party.guests.size + at] {
      if change == true { liked.push(dishes[dish].name) }
    }

    new_guests.push("{name} likes {if liked.is_empty() { "nothing" } else { liked.join(" + ") }}")
  }

  new_dishes = dishes[party.dishes.size..].map(dish => "{dish.emoji} {dish.name}")
  Report { new_dishes, new_guests, changes }
}
