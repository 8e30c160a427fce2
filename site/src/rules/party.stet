// What the host records: the menu, the guests, and who likes what.
import json { Json }
import unicode
import ./combo { Combo, Slot, max_dishes }

// Beyond this, the guests would be too small to make out on the table.
pub const max_guests = 200

pub const max_name_length = 30

// A letter can have any number of accents, and a heap of them stalls the page. The longest emoji
// takes 35 bytes.
const max_name_size = 40 * max_name_length

pub type Name = Text where not it.is_empty()

pub data Dish is Json { key slot: Slot, name: Name, emoji: Text }
pub data Guest is Json { key id: Int, name: Name, likes: Combo }

pub type Refusal = blank | too_long | taken(Text) | menu_full | party_full

pub fn Refusal.explanation(self) -> Text {
  match self {
    :blank => "A name can't be blank."
    :too_long => "A name can have up to {max_name_length} letters."
    :taken(name) => "The name “{name}” is taken. Add something to tell them apart."
    :menu_full => "The menu has room for {max_dishes} dishes."
    :party_full => "The table has room for {max_guests} guests."
  }
}

pub type Party {
  pub readonly dishes: List<Dish> = [],
  pub readonly guests: List<Guest> = [],
  // The dishes that are switched on.
  pub readonly served: Combo = Combo {},
} where guests.size <= max_guests
  // No two dishes share a slot, and no two guests share an id.
  // allow(slow-guard): there are at most five dishes and 200 guests.
  claim every later in 0..@dishes.size {
    every earlier in 0..later { @dishes[earlier].slot != @dishes[later].slot }
  }
  claim every later in 0..@guests.size {
    every earlier in 0..later { @guests[earlier].id < @guests[later].id }
  }
  // Only dishes on the menu are served or liked, so a new dish never inherits an old one's fans.
  claim is_on_menu(@served, @dishes)
  claim every guest in @guests { is_on_menu(guest.likes, @dishes) }
  // Nothing that the host has recorded is lost as a side effect, even by a method that's added
  // later.
  claim every method except [remove_guest] { keeps_guests(old self, self) }
  claim every method except [remove_dish] { keeps_dishes(old self, self) }
  claim every method except [rename_guest] { keeps_guest_names(old self, self) }
  claim every method except [rename_dish] { keeps_dish_names(old self, self) }
  claim every method except [set_emoji] { keeps_pictures(old self, self) }
  claim every method except [set_like, move_guest] { keeps_tastes(old self, self) }
  claim every method except [serve] { keeps_switches(old self, self) }

pub Party is Json

fn is_on_menu(combo: Combo, dishes: [Dish]) -> Bool {
  every slot in 0..max_dishes { not combo.has(slot) or dishes.any(dish => dish.slot == slot) }
}

spec fn is_listed(slot: Slot, dishes: [Dish]) -> Bool {
  any dish in dishes { dish.slot == slot }
}

// The same guests in the same order, whatever they now like.
spec fn are_same_people(now: [Guest], was: [Guest]) -> Bool {
  now.size == was.size
    and every at, guest in was { now[at].id == guest.id and now[at].name == guest.name }
}

spec fn keeps_guests(was: Party, now: Party) -> Bool {
  now.guests.size >= was.guests.size
    and every at, guest in was.guests { now.guests[at].id == guest.id }
}

spec fn keeps_dishes(was: Party, now: Party) -> Bool {
  now.dishes.size >= was.dishes.size
    and every at, dish in was.dishes { now.dishes[at].slot == dish.slot }
}

spec fn keeps_guest_names(was: Party, now: Party) -> Bool {
  every earlier in was.guests {
    every later in now.guests { earlier.id != later.id or earlier.name == later.name }
  }
}

spec fn keeps_dish_names(was: Party, now: Party) -> Bool {
  every earlier in was.dishes {
    every later in now.dishes { earlier.slot != later.slot or earlier.name == later.name }
  }
}

spec fn keeps_pictures(was: Party, now: Party) -> Bool {
  every earlier in was.dishes {
    every later in now.dishes { earlier.slot != later.slot or earlier.emoji == later.emoji }
  }
}

// Whoever is still coming thinks the same of each dish that's still on the menu.
spec fn keeps_tastes(was: Party, now: Party) -> Bool {
  every earlier in was.guests {
    every later in now.guests {
      earlier.id != later.id
        or every dish in now.dishes { later.likes.has(dish.slot) == earlier.likes.has(dish.slot) }
    }
  }
}

// Each dish that stays on the menu stays on or off.
spec fn keeps_switches(was: Party, now: Party) -> Bool {
  every dish in was.dishes {
    not is_listed(dish.slot, now.dishes) or now.served.has(dish.slot) == was.served.has(dish.slot)
  }
}

pub fn Party.new() -> Party { Party {} }

pub fn Party.menu(self) -> Combo {
  claim every slot: Slot {
    result.has(slot) == any dish in @dishes { dish.slot == slot }
  }

  combo.combo_of(@dishes.map(dish => dish.slot))
}

pub fn Party.dish(self, slot: Slot) -> Dish? { @dishes.first_where(dish => dish.slot == slot) }
pub fn Party.guest(self, id: Int) -> Guest? { @guests.first_where(guest => guest.id == id) }

// The same party, with its guests numbered from 1.
pub fn Party.renumbered(self) -> Party {
  claim result.dishes == @dishes and result.served == @served
  claim result.guests.size == @guests.size
  claim every at, guest in @guests { result.guests[at] == Guest { ..guest, id: at + 1 } }

  Party { ..self, guests: List.filled_by(@guests.size, at => Guest { ..@guests[at], id: at + 1 }) }
}

// Pasted text can have characters that draw nothing, and that trimming leaves.
pub fn looks_blank(name: Str) -> Bool {
  name.chars.all(char => char.is_space() or unicode.is_default_ignorable(char))
}

// Not blank, not too long, and not one of `others` in another spelling.
spec fn is_fair_name(typed: Str, others: [Text]) -> Bool {
  name = unicode.trim(typed)
  key = unicode.name_key(name)
  name != ""
    and key != ""
    and not looks_blank(name)
    and unicode.grapheme_count(name) <= 30
    and name.size <= 1200
    and every other in others { unicode.name_key(other) != key }
}

// Tidies a name that was typed, and refuses one that could be mistaken for any of `others`.
pub fn checked_name(typed: Str, others: [Text]) -> Name {
  claim succeeds == is_fair_name(typed, others)
  claim if succeeds { result == unicode.trim(typed) }

  name = unicode.trim(typed)
  if name.size > max_name_size { fail Refusal.too_long }

  key = unicode.name_key(name)
  if name.is_empty() or key.is_empty() or looks_blank(name) { fail Refusal.blank }
  if unicode.grapheme_count(name) > max_name_length { fail Refusal.too_long }
  if others.first_where(other => unicode.name_key(other) == key) is some(other) {
    fail Refusal.taken(other)
  }

  name
}

// Whether these are names that could have been entered, one after another.
pub fn are_fair_names(names: [Text]) -> Bool {
  var keys = Set<Text>()
  for name in names {
    tidied = checked_name(name, []) catch _ { return false }
    if tidied != name or not keys.add(unicode.name_key(name)) { return false }
  }

  true
}

// The new dish goes straight onto the table.
pub fn Party.add_dish(edit self, name: Str, emoji: Str) {
  claim succeeds
    == (old @dishes.size < 5 and is_fair_name(name, old @dishes.map(dish => dish.name)))
  claim @guests == old @guests
  claim if fails {
    identical(self, old self)
  } else {
    added = @dishes[@dishes.size - 1]
    @dishes == old @dishes + [added]
      and added.name == unicode.trim(name)
      and added.emoji == emoji
      and @served == (old @served).setting(added.slot, true)
  }

  menu = @menu()
  for slot in 0..max_dishes {
    if menu.has(slot) { continue }

    // Five dishes in different slots would leave none free.
    prove @dishes.size < 5 or any at in 0..5 { @dishes[at].slot == slot }

    @dishes.push(Dish { slot, name: checked_name(name, @dishes.map(dish => dish.name)), emoji })
    @served = @served.setting(slot, true)
    return
  }

  fail Refusal.menu_full
}

pub fn Party.rename_dish(edit self, slot: Slot, name: Str) {
  spec other_names = old @dishes.filter(dish => dish.slot != slot).map(dish => dish.name)
  claim fails == (is_listed(slot, old @dishes) and not is_fair_name(name, other_names))
  claim @guests == old @guests and @served == old @served and @dishes.size == old @dishes.size
  claim every at, dish in old @dishes {
    if succeeds and dish.slot == slot {
      @dishes[at].name == unicode.trim(name)
        and @dishes[at] == Dish { ..dish, name: @dishes[at].name }
    } else {
      @dishes[at] == dish
    }
  }

  at = @dishes.find_where(dish => dish.slot == slot) else return
  others = @dishes.filter(dish => dish.slot != slot).map(dish => dish.name)
  @dishes[at].name = checked_name(name, others)
}

pub fn Party.set_emoji(edit self, slot: Slot, emoji: Str) {
  claim @guests == old @guests and @served == old @served
  claim @dishes
    == (old @dishes).map(dish => if dish.slot == slot { Dish { ..dish, emoji } } else { dish })

  at = @dishes.find_where(dish => dish.slot == slot) else return
  @dishes[at].emoji = emoji
}

pub fn Party.remove_dish(edit self, slot: Slot) {
  claim @dishes == (old @dishes).filter(dish => dish.slot != slot)

  // The other dishes keep their switches and their fans.
  claim every other: Slot {
    @served.has(other) == (other != slot and old @served.has(other))
  }

  claim are_same_people(@guests, old @guests)
  claim every at, guest in old @guests {
    every other: Slot {
      @guests[at].likes.has(other) == (other != slot and guest.likes.has(other))
    }
  }

  at = @dishes.find_where(dish => dish.slot == slot) else return
  @guests = @guests.map(guest => Guest { ..guest, likes: guest.likes.setting(slot, false) })
  @served = @served.setting(slot, false)
  _ = @dishes.remove(at)
}

pub fn Party.serve(edit self, dishes: Combo) {
  // Switching dishes on and off never changes what anyone likes.
  claim @guests == old @guests and @dishes == old @dishes
  claim every slot: Slot {
    @served.has(slot) == (dishes.has(slot) and is_listed(slot, @dishes))
  }

  @served = dishes.among(@menu())
}

pub fn Party.add_guest(edit self, name: Str, likes: Combo) {
  claim succeeds
    == (old @guests.size < 200 and is_fair_name(name, old @guests.map(guest => guest.name)))
  claim if succeeds { @guests[@guests.size - 1].name == unicode.trim(name) }
  claim if fails { identical(self, old self) } else { @guests[..@guests.size - 1] == old @guests }
  claim @dishes == old @dishes and @served == old @served

  // The newcomer likes each dish on the menu that was ticked, even one that's switched off.
  claim if succeeds {
    @guests.size == old @guests.size + 1 and every slot: Slot {
      @guests[@guests.size - 1].likes.has(slot) == (likes.has(slot) and is_listed(slot, @dishes))
    }
  }

  if @guests.size >= max_guests { fail Refusal.party_full }
  @guests.push(Guest {
    id: (@guests.last()?.id else 0) + 1,
    name: checked_name(name, @guests.map(guest => guest.name)),
    likes: likes.among(@menu()),
  })
}

pub fn Party.rename_guest(edit self, id: Int, name: Str) {
  spec other_names = old @guests.filter(guest => guest.id != id).map(guest => guest.name)
  claim fails
    == ((old @guests).any(guest => guest.id == id) and not is_fair_name(name, other_names))
  claim @dishes == old @dishes and @served == old @served and @guests.size == old @guests.size
  claim every at, guest in old @guests {
    if succeeds and guest.id == id {
      @guests[at].name == unicode.trim(name)
        and @guests[at] == Guest { ..guest, name: @guests[at].name }
    } else {
      @guests[at] == guest
    }
  }

  at = @guests.find_where(guest => guest.id == id) else return
  others = @guests.filter(guest => guest.id != id).map(guest => guest.name)
  @guests[at].name = checked_name(name, others)
}

pub fn Party.set_like(edit self, id: Int, slot: Slot, is_liked: Bool) {
  claim @dishes == old @dishes and @served == old @served
  claim are_same_people(@guests, old @guests)

  // Nobody else's tastes change.
  claim every at, guest in old @guests { guest.id == id or @guests[at] == guest }

  // The tick is recorded, and the guest's other tastes stay, even for dishes that are switched off.
  claim every at, guest in old @guests {
    every other: Slot {
      @guests[at].likes.has(other)
        == if guest.id == id and other == slot and is_listed(slot, @dishes) {
          is_liked
        } else {
          guest.likes.has(other)
        }
    }
  }

  at = @guests.find_where(guest => guest.id == id) else return
  @guests[at].likes = @guests[at].likes.setting(slot, is_liked).among(@menu())
}

// Has a guest like exactly `place` among the served dishes.
pub fn Party.move_guest(edit self, id: Int, place: Combo) {
  claim @dishes == old @dishes and @served == old @served
  claim are_same_people(@guests, old @guests)
  claim every at, guest in old @guests {
    every slot: Slot {
      // The dishes that are off the table aren't in the picture, so a move says nothing about them.
      @guests[at].likes.has(slot)
        == if guest.id == id and @served.has(slot) {
          place.has(slot)
        } else {
          guest.likes.has(slot)
        }
    }
  }

  at = @guests.find_where(guest => guest.id == id) else return
  @guests[at].likes = @guests[at].likes.replacing(@served, place)
}

pub fn Party.remove_guest(edit self, id: Int) {
  claim @dishes == old @dishes and @served == old @served
  claim @guests == (old @guests).filter(guest => guest.id != id)

  at = @guests.find_where(guest => guest.id == id) else return
  _ = @guests.remove(at)
}
