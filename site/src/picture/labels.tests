import random

test "a clashing face takes letters that only its own name has, wherever they are" {
  expect for_faces(["Maria Garcia", "Maria Garza"]) == ["Mar…cia", "Mar…rza"]
  expect for_faces(["Christina Smith", "Christopher Smith"]) == ["Chr…a S", "Chr…r S"]
  expect for_faces(["Mariana", "Mariano", "Maria"]) == ["Mariana", "Mariano", "Maria"]
  expect for_faces(["Christina", "Christinas"]) == ["Chr…ina", "Chr…nas"]
  expect for_faces(["Ana Silva", "Ana S"]) == ["Ana Sil", "Ana S"]
  expect for_faces([]).is_empty()
}

test "neither letters nor a number take the text of a face that had no clash" {
  expect for_faces(["Ana Maria B", "Ana Maria C", "Ana Bell"]) == ["Ana…a B", "Ana C", "Ana B"]
  expect for_faces(["Al", "A\u{200b}l", "Al #2"]) == ["Al", "Al #3", "Al #2"]
}

test "names that only a computer could tell apart are numbered" {
  twin = each(
    "Al  B",
    "Al\u{a0}B",
    "Al\tB",
    "Al\u{200a}B",
    "Al\u{2800}B",
    "A\u{200b}l B",
    "A\u{200d}l B",
    "Al B\u{fe0f}",
    "A\u{ad}l B",
    "\u{202e}Al B",
    "Al \u{3164}B",
    "Al\u{1} B",
    "\u{410}l \u{392}",
  )
  [plain, numbered] = for_faces(["Al B", twin]) else panic("there are two faces")
  expect plain == "Al B" and numbered.ends_with(" #2")
}

test "in a full party of awkward names, every face is short, and none is blank or repeated" {
  var dice = random.new(each(0..10))
  parts = ["Chris", "t", "a", " ", "  ", "\u{200b}", "…", "#2", "é", "李"]
  names = List.filled_by(200, _ => {
    List.filled_by(1 + dice.below(6), _ => parts[dice.below(parts.size)]).join("")
  })

  texts = for_faces(names)
  expect Set.of(texts.map(text => unicode.words(text.replace("\u{200b}", "")).join(" "))).size
    == 200
  expect texts.all(text => not text.is_blank() and unicode.grapheme_count(text) <= 11)
}

test "a dish keeps its name, unless that could be taken for another dish or for two" {
  names = ["Ice cream", "Icecream", "Icecream #2", "Mac + cheese", "ice cream + figs"]
  dishes = List.filled_by(5, slot => Dish { slot, name: names[slot], emoji: "🍨" })
  expect for_dishes(dishes).map(dish => dish.name)
    == ["Ice cream", "Icecream #2", "Icecream #2 #2", "Mac + cheese", "“ice cream + figs”"]
}

test "a full party of the heaviest names, all alike, is numbered without stalling" {
  texts = for_faces(List.filled(200, "Z{"\u{301}\u{316}".repeat(280)}{"o".repeat(29)}"))
  expect texts[199].ends_with(" #199") and texts.all(text => text.size < 60)
}

test "every letter reads the same in each of its cases, in any script" {
  for pair in unicode.case_pairs().chunks(2) {
    expect reading("{Char(u32(pair[0]))}") == reading("{Char(u32(pair[1]))}")
  }
}

test "Cyrillic and Greek words read the same in either case, and differ if a letter does" {
  alphabet = each("абвгдеёжзийклмнопрстуфхцчшщъыьэюяіїјѕ", "αάβγδεζηήθιΐκλμνξοπρστυφχψωᾳ")
  expect reading(alphabet) == reading(unicode.upper(alphabet))
  expect Set.of(alphabet.chars.list().map(letter => reading("{letter}"))).size
    == alphabet.char_count()
}

test "the twin of a Latin letter reads as that letter, whichever case either is in" {
  (foreign, latin) =
    each(("АВЕКМНОРСТХУІЈЅ", "ABEKMHOPCTXYIJS"), ("ΑΒΕΖΗΙΚΜΝΟΡΤΥΧ", "ABEZHIKMNOPTYX"))
  expect reading(foreign) == reading(latin) and reading(unicode.lower(foreign)) == reading(latin)
}
