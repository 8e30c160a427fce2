// What each guest and dish is called on the screen, so that no two of them read the same.
import unicode
import ../rules/party { Dish }
import ./wording

// A name that clashes is cut down to two pieces of this many letters.
const piece_length = 3

// In bytes. Any emoji fits, and only a heap of accents doesn't.
const largest_letter = 40

// Cyrillic and Greek letters, and the Latin ones that they can't be told from in one case or both.
// They're looked up once the case is gone, so that a letter's two cases can't part ways.
const foreign_twins = "авекмнорстухіјѕαβεζηικμνορτυχ".chars.list()
const latin_twins = "abekmhopctyxijsabezhikmnoptyx".chars.list()

// The empty Braille cell looks just like a space.
fn is_gap(char: Char) -> Bool { char.is_space() or char == '\u{2800}' }

fn is_unseen(char: Char) -> Bool {
  not is_gap(char)
    and (unicode.is_default_ignorable(char) or char is '\0'..='\u{1f}' | '\u{7f}'..='\u{9f}')
}

// Two texts read the same if they have the same reading, which leaves out their case, their
// invisible characters, the width of their gaps and how their letters were typed.
pub fn reading(text: Str) -> Text {
  var seen = ""
  for char in unicode.fold_full(unicode.nfkd(text)).chars {
    if is_gap(char) {
      seen.push(' ')
    } else if not is_unseen(char) {
      seen.push_char(if foreign_twins.find(char) is some(at) { latin_twins[at] } else { char })
    }
  }

  unicode.name_key(unicode.words(seen).join(" "))
}

spec fn all_differ(texts: [Text]) -> Bool {
  every later in 0..texts.size {
    every earlier in 0..later { reading(texts[earlier]) != reading(texts[later]) }
  }
}

// The text with plain single spaces, and without marks that could make it look like another, as by
// turning it round.
fn tidied(text: Str) -> Text {
  var seen = ""
  for letter in unicode.graphemes(text) {
    if letter.chars.all(is_unseen) { continue }
    seen.add(
      if letter.chars.all(char => is_gap(char) or is_unseen(char)) {
        " "
      } else {
        letter.first_bytes(largest_letter)
      }
    )
  }

  if seen.is_blank() { "?" } else { unicode.words(seen).join(" ") }
}

spec fn stands_alone(at: Int, texts: [Text]) -> Bool {
  every other in 0..texts.size { other == at or reading(texts[other]) != reading(texts[at]) }
}

// The text on each guest's face.
pub fn for_faces(names: [Text]) -> List<Text> {
  spec usual = names.map(name => tidied(wording.nickname(name)))
  claim result.size == names.size and all_differ(result)
  claim every at in 0..names.size { not stands_alone(at, usual) or result[at] == usual[at] }

  told_apart(names, names.map(name => tidied(wording.nickname(name))))
}

// The name beside each guest's face in the bars, where there's room for so many letters.
pub fn for_bars(names: [Text], letters: Int) -> List<Text> {
  claim result.size == names.size and all_differ(result)

  told_apart(names, names.map(name => tidied(wording.shortened(name, letters))))
}

// The dishes under the names that the page shows, which are never cut short.
pub fn for_dishes(dishes: [Dish]) -> List<Dish> {
  claim result.size == dishes.size and all_differ(result.map(dish => dish.name))
  claim every at, dish in dishes {
    result[at].slot == dish.slot and result[at].emoji == dish.emoji
  }

  names = for_dish_names(dishes.map(dish => dish.name))
  List.filled_by(dishes.size, at => Dish { ..dishes[at], name: names[at] })
}

// The same for a menu's names alone, such as those of dishes that are yet to be added.
pub fn for_dish_names(names: [Text]) -> List<Text> {
  claim result.size == names.size and all_differ(result)

  // A line can break in the middle of a word, so a space isn't enough to tell two dishes apart.
  spellings = names.map(name => reading(name).replace(" ", ""))
  wanted = List.filled_by(names.size, at => {
    // Beside Rice, a dish that's called Rice + beans would pass for two dishes.
    is_sum =
      spellings[at].has('+') and spellings[at].split('+').list().any(part => spellings.has(part))
    name = if is_sum { "“{tidied(names[at])}”" } else { tidied(names[at]) }
    twins = spellings[..at].count(other => other == spellings[at])
    if twins == 0 { name } else { "{name} #{twins + 1}" }
  })

  settled(wanted, names.map(_ => List<Text>()))
}

// Each name's `usual` short form, or if that reads like another's, some other letters of the name.
fn told_apart(names: [Text], usual: [Text]) -> List<Text> {
  require usual.size == names.size
  claim result.size == names.size and all_differ(result)
  claim every at in 0..names.size { not stands_alone(at, usual) or result[at] == usual[at] }

  readings = usual.map(text => reading(text))
  spares = List.filled_by(names.size, at => {
    if readings.count(other => other == readings[at]) > 1 { abridgments(names[at]) } else { [] }
  })

  settled(usual, own_first(spares))
}

// The start of a name with each later piece of it, from the end backward. Those that begin a word
// come first, so Maria Gomez has "Mar Gom", "Mar…mez", "Mar…ome" and so on.
fn abridgments(name: Str) -> List<Text> {
  whole = tidied(name)
  letters = unicode.graphemes(whole).list()
  if letters.size <= 2 * piece_length + 1 { return [whole] }

  start = unicode.first_graphemes(whole, piece_length).trim()
  var by_word = List<Text>(), by_letter = List<Text>()
  for at in reverse piece_length..letters.size {
    piece = letters[at..min(at + piece_length, letters.size)]
    if letters[at - 1] == " " {
      by_word.push("{start} {piece.join("").trim()}")
    } else if piece.size == piece_length {
      by_letter.push("{start}…{piece.join("").trim()}")
    }
  }

  by_word + by_letter
}

// Puts first, in each list, the texts that no other list has, since those can mean only one guest.
fn own_first(lists: [List<Text>]) -> List<List<Text>> {
  var owners = Map<Text, Int>()
  for texts in lists {
    for key in Set.of(texts.map(text => reading(text))) { owners.get_or_insert(key, 0) += 1 }
  }

  lists.map(texts => {
    var own = List<Text>(), shared = List<Text>()
    for text in texts {
      if owners.get(reading(text)) == 1 { own.push(text) } else { shared.push(text) }
    }

    own + shared
  })
}

// Keeps each text that reads like no other. Any other gives way to the first of its spares that's
// free, and failing that, to itself with a number if it needs one.
fn settled(usual: [Text], spares: [List<Text>]) -> List<Text> {
  require spares.size == usual.size
  claim result.size == usual.size and all_differ(result)
  claim every at in 0..usual.size { not stands_alone(at, usual) or result[at] == usual[at] }

  reserved = usual.map(text => reading(text))
  var given = List<Text>(), taken = Set<Text>(), last_numbers = Map<Text, Int>()
  for at, text in usual {
    invariant given.size == at and all_differ(given)
    invariant every done in 0..at { taken.has(reading(given[done])) }
    invariant every done in 0..at { not stands_alone(done, usual) or given[done] == usual[done] }
    invariant every later in at..usual.size {
      not stands_alone(later, usual) or not taken.has(reserved[later])
    }

    var label = copy text
    if reserved[..at].has(reserved[at]) or reserved[at + 1..].has(reserved[at]) {
      if spares[at].first_where(spare => is_free(spare, reserved, taken)) is some(spare) {
        label = copy spare
      } else if taken.has(reserved[at]) {
        edit number = last_numbers.get_or_insert(reserved[at], 2)
        while not is_free("{text} #{number}", reserved, taken) { number += 1 }
        label = "{text} #{number}"
      }
    }

    _ = taken.add(reading(label))
    given.push(label)
  }

  given
}

fn is_free(text: Str, reserved: [Text], taken: Set<Text>) -> Bool {
  key = reading(text)
  not taken.has(key) and not reserved.has(key)
}
