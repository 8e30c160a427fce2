// Sizes the picture's text. Its width is estimated here, and the browser is then told to draw it
// just that wide, so it fits in any font.
import math
import unicode

pub data Line { text: Text, font_size: F64, width: F64 }

// A line in `font_size`, or smaller if it would be wider than `room`.
pub fn fit(text: Str, font_size: F64, room: F64) -> Line {
  wanted = font_size * ems(text)
  if wanted <= room { return Line { text, font_size, width: wanted } }
  Line { text, font_size: font_size * room / wanted, width: room }
}

// About how wide a text is in bold, in multiples of its font size.
pub fn ems(text: Str) -> F64 {
  math.sum(unicode.graphemes(text).list().map(letter => letter_ems(letter)))
}

fn letter_ems(letter: Str) -> F64 {
  if unicode.display_width(letter) > 1 { return 1.15 }
  if "ijlI .,:;!'’|".contains(letter) { return 0.28 }
  if "frt-()".contains(letter) { return 0.36 }
  if "mwMW…@%".contains(letter) { return 0.89 }
  if letter.chars.any(unicode.is_upper) { 0.71 } else { 0.58 }
}
