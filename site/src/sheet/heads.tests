test dish_in {
  "Tacos"                         => "Tacos"
  "Would you eat? [Tacos]"        => "Tacos"
  "Eat?[\u{a0} Ice  cream\t]"     => "Ice  cream"
  "[Pie]"                         => "Pie"
  "Mains [hot] [Curry]"           => "Curry"
  "Eat? [Rice [fried]]"           => "Rice [fried]"
  "Eat? [[a] or [b]]"             => "[a] or [b]"
  "Hungry :] [Pie]"               => "Pie"
  "Hungry :[ [Pie]"               => "Pie"
  "Ça te plaît ?\n[Crème brûlée]" => "Crème brûlée"
}

test "blank, unpaired and earlier brackets leave a head as it is" {
  head = each(
    "",
    "]",
    "[",
    "[]",
    "Soup []",
    "Soup [ \u{200b}]",
    "[Pie] []",
    "Dip]",
    "Eat? [Pie]]",
    "Eat? [Pie",
    "Rice [fried] bowl",
    "Eat? [Pie]?",
    "Eat? [Pie]'",
    "Eat? ［Pie］",
  )
  expect dish_in(head) == head
}

// Every text of up to `most` of these letters.
fn all_texts(letters: Str, most: Size) -> List<Text> {
  if most == 0 { return [""] }
  var texts: List<Text> = [""]
  for rest in all_texts(letters, most - 1) {
    for letter in letters.chars { texts.push("{letter}{rest}") }
  }

  texts
}

// The rule for a question, by pairing the brackets from the left.
fn read_slowly(head: Str) -> Text {
  var open = List<Int>()
  for at, byte in head.bytes {
    if byte == '[' { open.push(at) }
    if byte == ']' and open.pop() is some(partner) and at == head.size - 1 {
      name = head[partner + 1..at].trim()
      if name != "" { return name }
    }
  }

  head
}

test "every short head is read as pairing its brackets from the left would" {
  for head in all_texts("[]é ", 8) { expect dish_in(head) == read_slowly(head) }
}

test head_for {
  "Tacos"          => "Tacos"
  "Soup []"        => "Soup []"
  "Dip]"           => "Dip]"
  "Rice [fried]"   => "[Rice [fried]]"
  "[Pie]"          => "[[Pie]]"
  "Rice [fried]'"  => "Rice [fried]'"
  "Dip :] [hot]"   => "Dip :] [hot]'"
  "Dip :[ [hot]"   => "Dip :[ [hot]'"
  "Dip :] [hot]''" => "Dip :] [hot]'''"
}

test "every short name is read back from its head" {
  for name in all_texts("[]é '", 7) {
    if name == name.trim() { expect dish_in(head_for(name)) == name }
  }
}
