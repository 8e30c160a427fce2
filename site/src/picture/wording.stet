// Turns combinations and names into words that fit.
import unicode
import ../rules/combo { Combo }
import ../rules/party { Dish }
import ./lettering

pub fn dishes_in(combo: Combo, dishes: [Dish]) -> List<Dish> {
  dishes.filter(dish => combo.has(dish.slot))
}

pub fn combo_name(combo: Combo, dishes: [Dish]) -> Text {
  if combo.is_empty() { return "None of these" }
  dishes_in(combo, dishes).map(dish => dish.name).join(" + ")
}

pub fn shortened(text: Str, most: Int) -> Text {
  if unicode.grapheme_count(text) <= most { return text }
  "{unicode.first_graphemes(text, most - 1).trim()}…"
}

// Lists some names as a sentence would, and sums up any beyond the first `most`.
pub fn roll_call(names: [Text], most: Size) -> Text {
  if names.size > most + 1 {
    return "{names[..most].join(", ")} and {names.size - most} others"
  }

  if names.size < 2 { return names.join("") }
  "{names[..names.size - 1].join(", ")} and {names[names.size - 1]}"
}

// What fits on a guest's face, such as "Ana" or "Ana S" for Ana Silva.
pub fn nickname(name: Str) -> Text {
  if unicode.grapheme_count(name) <= 6 { return name }
  (first, some(rest)) = name.cut(' ') else return shortened(name, 6)
  "{unicode.first_graphemes(first, 4)} {unicode.first_graphemes(rest.trim(), 1)}"
}

// A combination's name in lines of about `width` letters. A dish's name is only broken if it's too
// long for a line of its own.
pub fn combo_lines(combo: Combo, dishes: [Dish], width: Int) -> List<Text> {
  if combo.is_empty() { return [combo_name(combo, dishes)] }

  var lines = List<Text>()
  for at, dish in dishes_in(combo, dishes) {
    phrase = if at == 0 { copy dish.name } else { "+ {dish.name}" }
    if unicode.display_width(phrase) <= width {
      wrap(edit lines, phrase, width)
    } else {
      for word in phrase.split(' ') {
        for piece in lettering.broken(word) { wrap(edit lines, piece, width) }
      }
    }
  }

  lines
}

fn wrap(edit lines: List<Text>, words: Str, width: Int) {
  if lines.last() is some(line) and unicode.display_width("{line} {words}") <= width {
    lines[lines.size - 1].add(" {words}")
  } else {
    lines.push(words)
  }
}

expect ["Priya", "Ana Silva", "Bartholomew"].map(name => nickname(name))
  == ["Priya", "Ana S", "Barth…"]

expect roll_call(["A"], 2) == "A" and roll_call(["A", "B", "C"], 2) == "A, B and C"
expect roll_call(["A", "B", "C", "D"], 2) == "A, B and 2 others"
