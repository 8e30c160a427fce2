// What each guest and dish is called on the screen, so that no two of them read the same.
import unicode
import ./wording

// Cyrillic and Greek letters, and the Latin ones that they can't be told from.
const foreign_twins = "АВЕКМНОРСТХаеорсухіјѕΑΒΕΖΗΙΚΜΝΟΡΤΥΧο".chars.list()
const latin_twins = "ABEKMHOPCTXaeopcyxijsABEZHIKMNOPTYXo".chars.list()

// The empty Braille cell looks just like a space.
fn is_gap(char: Char) -> Bool { char.is_space() or char == '\u{2800}' }

fn is_unseen(char: Char) -> Bool {
  not is_gap(char)
    and (unicode.is_default_ignorable(char) or char is '\0'..='\u{1f}' | '\u{7f}'..='\u{9f}')
}

// Two texts read the same if they have the same reading, which leaves out their case, their
// invisible characters, the width of their gaps and how their letters were typed.
pub fn reading(text: Str) -> Text {
  var seen = ""
  for char in unicode.nfkd(text).chars {
    if is_gap(char) {
      seen.push(' ')
    } else if not is_unseen(char) {
      seen.push_char(if foreign_twins.find(char) is some(at) { latin_twins[at] } else { char })
    }
  }

  unicode.name_key(unicode.words(seen).join(" "))
}

spec fn all_differ(texts: [Text]) -> Bool {
  every later in 0..texts.size {
    every earlier in 0..later { reading(texts[earlier]) != reading(texts[later]) }
  }
}

// The text on each guest's face.
pub fn for_faces(names: [Text]) -> List<Text> {
  claim result.size == names.size and all_differ(result)

  names.map(name => wording.nickname(name))
}
