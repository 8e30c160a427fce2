// Sizes the picture's text. Its width is estimated here, and the browser is then told to draw it
// just that wide, so it fits in any font.
import math
import unicode

// In ems. That's about twenty ordinary letters.
const widest_unbroken = 12.0

pub data Line { text: Text, font_size: F64, width: F64 }

// A line in `font_size`, or smaller if it would be wider than `room`.
pub fn fit(text: Str, font_size: F64, room: F64) -> Line {
  wanted = font_size * ems(text)
  if wanted <= room { return Line { text, font_size, width: wanted } }
  Line { text, font_size: font_size * room / wanted, width: room }
}

pub fn widest(lines: [Line]) -> F64 { lines.map(line => line.width).max() else 0.0 }

// About how wide a text is in bold, in multiples of its font size.
pub fn ems(text: Str) -> F64 {
  math.sum(unicode.graphemes(text).list().map(letter => letter_ems(letter)))
}

fn letter_ems(letter: Str) -> F64 {
  if unicode.display_width(letter) > 1 { return 1.15 }
  if "ijlI .,:;!'’|".contains(letter) { return 0.28 }
  if "frt-()".contains(letter) { return 0.36 }
  if "mwMW…@%".contains(letter) { return 0.89 }
  if letter.chars.any(unicode.is_upper) { 0.71 } else { 0.58 }
}

// The text as it is, or if it's very wide, its two halves.
pub fn broken(text: Str) -> List<Text> {
  if ems(text) <= widest_unbroken { return [text] }
  first = unicode.first_graphemes(text, unicode.grapheme_count(text) / 2)
  [first.trim(), text[first.size..].trim()]
}

// Two lines that are as even as the spaces allow, or one for a single word that isn't very wide.
pub fn in_two_lines(text: Str) -> List<Text> {
  words = unicode.words(text)
  var lines = broken(text), least = widest_unbroken
  for at in 1..words.size {
    (upper, lower) = (words[..at].join(" "), words[at..].join(" "))
    width = max(ems(upper), ems(lower))
    if width <= least { (lines, least) = ([upper, lower], width) }
  }

  lines
}

expect in_two_lines("Three-bean salad with mint") == ["Three-bean", "salad with mint"]
expect in_two_lines("Schwarzwaldtorte") == ["Schwarzwaldtorte"]
expect in_two_lines("W".repeat(30)) == ["W".repeat(15), "W".repeat(15)]
