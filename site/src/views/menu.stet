// Where the host adds, renames and removes dishes.
import icons { Icon }
import storage
import widgets/menus
import ../pantry
import ../rules/combo { max_dishes }
import ../rules/party { Dish }
import ../state/potluck
import ./controls { NameField, complain, explain }

pub view Menu() {
  <ul id="dishes" class="dishes" tabindex="-1">
    for dish in potluck.dishes { <DishRow dish={dish}/> }
  </ul>
  if potluck.dishes.size < max_dishes {
    <NewDish/>
  } else {
    <p class="muted">"Five dishes is a full menu. Rename one, or remove it to make room."</p>
  }
}

view DishRow(dish: Dish) {
  <li class="dish-{dish.slot}">
    <menus.Popover
      class="plain picture"
      aria-label="Picture for {dish.name}"
      popup_label="Pictures"
    >
      view label() { {dish.emoji} }
      <div class="pantry">
        for picture in pantry.pictures {
          <button
            class="ghost"
            aria-label={picture.words[0]}
            aria-pressed={picture.emoji == dish.emoji}
            on.click={
              potluck.set_emoji(dish.slot, picture.emoji)
              menus.close_popover()
            }
          >
            {picture.emoji}
          </button>
        }
      </div>
    </menus.Popover>
    <NameField
      name={dish.name}
      label="Name of {dish.name}"
      on.rename={potluck.rename_dish(dish.slot, value) catch refusal { complain(refusal) }}
    />
    <button
      class="ghost icon small"
      aria-label="Remove {dish.name}"
      on.click={potluck.remove_dish(dish.slot)}
    >
      <Icon name={icons.x}/>
    </button>
  </li>
}

view NewDish() {
  // This outlasts a reload or a look at another panel.
  live name = storage.slot("new-dish", "", area: :tab, shows_notice: false)
  var problem: Text? = none

  fn submit() {
    is_added = potluck.add_dish(@name.value) catch refusal {
      @problem = explain(refusal)
      return
    }

    if not is_added { return }
    @name.set("")
    @problem = none

    // The last dish takes this form away with it.
    Window.focus(if potluck.dishes.size < max_dishes { "new-dish" } else { "dishes" })
  }

  <form on.submit={submit()}>
    <input
      id="new-dish"
      aria-label="New dish"
      placeholder="A dish, such as Lemon cake"
      autocomplete="off"
      value={@name.value}
      on.input={
        @name.set(value)
        @problem = none
      }
    />
    <button>"Add dish"</button>
    if @problem is some(message) { <p class="danger" role="alert">{message}</p> }
  </form>
  <p class="muted">"Add up to {max_dishes} dishes, and then tick who likes them under Guests."</p>
}
