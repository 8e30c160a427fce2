// The pictures that a dish can have.
import unicode

// `words` are the names that suggest it. The first one is what a screen reader calls it.
pub data Picture { key emoji: Text, words: List<Text> }

const shelves = """
  🍽️ plate, 🌮 taco, 🌯 burrito wrap, 🍛 curry dal, 🥗 salad slaw, 🥟 dumpling gyoza samosa,
  🥧 pie tart quiche, 🍕 pizza, 🍝 pasta spaghetti lasagna, 🍜 noodle ramen pho, 🍲 soup stew,
  🥘 paella casserole, 🌶️ chili salsa, 🍚 rice risotto, 🍣 sushi, 🍔 burger, 🌭 sausage dog,
  🥪 sandwich, 🧆 falafel meatball, 🍗 chicken wing turkey, 🥩 steak beef brisket, 🐟 fish salmon,
  🍤 shrimp prawn, 🥚 egg, 🧀 cheese, 🥖 bread focaccia, 🥔 potato fries, 🌽 corn, 🥦 broccoli greens,
  🥑 avocado guacamole, 🍄 mushroom, 🫒 olive, 🍉 fruit melon, 🍓 strawberries berries, 🍋 lemon,
  🍰 cake cheesecake, 🧁 cupcake muffin, 🍪 cookie biscuit, 🍫 chocolate brownie, 🍮 flan pudding,
  🍨 ice gelato, 🍹 punch lemonade
  """

pub const pictures = shelves.replace("\n", " ").split(',').list().map(entry => {
  (emoji, words) = entry.trim().cut(' ')
  Picture { emoji, words: (words else "").split(' ').list().map(word => "{word}") }
})

// Guesses from the last word that it knows, since a chicken curry is a curry.
pub fn emoji_for(name: Str) -> Text {
  for word in reverse unicode.lower(name).split(' ').list() {
    for picture in pictures {
      if picture.words.any(known => word == known or word == "{known}s" or word == "{known}es") {
        return picture.emoji
      }
    }
  }

  pictures[0].emoji
}

expect emoji_for("Chicken Curry") == "🍛" and emoji_for("Roast potatoes") == "🥔"
expect emoji_for("Pierogi") == "🍽️"
