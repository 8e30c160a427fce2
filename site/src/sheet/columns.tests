import ../samples

fn columns_of(text: Str, choices: Choices = Choices {}) -> List<Column> {
  rows = cells.read(text)
  survey(rows[0], rows[1..], samples.block_party().dishes, choices)
}

fn ticked(text: Str, choices: Choices = Choices {}) -> List<Text> {
  columns_of(text, choices).filter(column => column.is_ticked).map(column => column.head)
}

fn names_at(text: Str, choices: Choices = Choices {}) -> List<Size> {
  columns_of(text, choices).filter(column => column.kind == :names).map(column => column.at)
}

expect answer_in(each("Yes", "y", "X", "1", "TRUE", "✓")) == true
expect answer_in(each("nO", "N", "0", "False")) == false
expect answer_in(each("", "maybe", "yes!", "2", "-")) is none

test "the names are in the first column headed Name, else the first, unless another is chosen" {
  expect names_at("When,NAME,Name") == [1] and names_at("When,Who") == [0]
  expect names_at(",Pie\nAl,y") == [0]

  choices = Choices { names: columns_of("Name,Who")[1].id }
  expect names_at("Name,Who", choices) == [1] and names_at("Name,Pie,who", choices) == [2]
  expect names_at("Pie,Name", choices) == [1]
  expect ticked("Name,Who", choices) == ["Name"]
}

test "a column starts ticked if it's on the menu, or could be a new dish" {
  text = "Name,PIE,Tacos,Soup,Eel,Notes,Bringing,,\nAl,maybe,,,no,y,,hi,\n\nBo,,,x,,Late"
  expect columns_of(text).map(column => column.kind) == [
    :names, :on_menu, :on_menu, :new_dish, :new_dish, :not_answers(4, "Late"), :all_blank,
    :headless, :unused,
  ]
  expect ticked(text) == ["PIE", "Tacos", "Soup", "Eel"]
  expect ticked("Name,Soup,Name") == ["Soup", "Name"]
}

test "a question's dish decides how it starts, but only a whole cell heads the names" {
  text = "Eat? [Name],Eat? [PIE],Pie [Soup],Pie [Eel],Eat? [Figs],Name\ny,maybe,maybe,y,,Al"
  expect columns_of(text).map(column => column.kind)
    == [:new_dish, :on_menu, :not_answers(2, "maybe"), :new_dish, :all_blank, :names]
  expect names_at("Who,Your [Name]") == [0]
}

test "a tick stays with its whole question, and not with its dish" {
  var choices = Choices {}
  choices.tick(columns_of("Name,Eat? [Pie],Bring? [Pie]")[2].id, false)
  expect ticked("Name,Bring? [Pie],Pie,Eat? [Pie],Bring? [Tacos]", choices)
    == ["Pie", "Eat? [Pie]", "Bring? [Tacos]"]
}

test "a tick stays with its head when the columns move, and twins have a tick each" {
  text = "Name,Pie,pie,Bringing\nAl"
  var choices = Choices {}
  choices.tick(columns_of(text)[2].id, false)
  choices.tick(columns_of(text)[3].id, true)
  expect ticked(text, choices) == ["Pie", "Bringing"]
  expect ticked("Bringing,Name,Tacos,Pie,pie\n,Al", choices) == ["Bringing", "Tacos", "Pie"]
  expect ticked("Bringing,Pie\nAl", choices) == ["Pie"]

  choices.tick(columns_of(text)[2].id, true)
  expect ticked(text, choices) == ["Pie", "pie", "Bringing"]
}
