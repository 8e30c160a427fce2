// Where the host adds, renames and removes dishes.
import icons { Icon }
import storage
import widgets/menus
import ../pantry
import ../picture/lettering
import ../rules/combo { max_dishes }
import ../rules/party { Dish }
import ../state/editing
import ../state/potluck
import ./controls { NameField }

// On a phone, a name's field may cut off one that's wider than this.
const field_ems = 13.0

pub view Menu() {
  <ul id="dishes" class="dishes" tabindex="-1">
    for at, dish in potluck.dishes {
      <DishRow dish={dish} typed_name={potluck.party.dishes[at].name}/>
    }
  </ul>
  if potluck.dishes.size < max_dishes {
    <NewDish/>
  } else {
    <p class="muted">"Five dishes is a full menu. Rename one, or remove it to make room."</p>
  }
}

view DishRow(dish: Dish, typed_name: Str) {
  <li class="dish-{dish.slot}">
    <menus.Popover
      class="plain picture"
      aria-label="Picture for {dish.name}"
      popup_label="Pictures"
    >
      view label() { {dish.emoji} }
      <div class="pantry">
        for picture in pantry.pictures {
          <button
            class="ghost"
            aria-label={picture.words[0]}
            aria-pressed={picture.emoji == dish.emoji}
            on.click={
              editing.set_emoji(dish.slot, picture.emoji)
              menus.close_popover()
            }
          >
            {picture.emoji}
          </button>
        }
      </div>
    </menus.Popover>
    <NameField named={:dish(dish.slot)} name={typed_name} label="Name of {dish.name}"/>
    <button
      class="ghost icon small"
      aria-label="Remove {dish.name}"
      on.click={editing.remove_dish(dish.slot)}
    >
      <Icon name={icons.x}/>
    </button>
    if dish.name != typed_name or lettering.ems(typed_name) > field_ems {
      <small class="muted">"Shown as {dish.name}"</small>
    }
  </li>
}

view NewDish() {
  // This outlasts a reload or a look at another panel.
  live name = storage.slot("new-dish", "", area: :tab, shows_notice: false)
  var problem: Text? = none

  fn submit() {
    is_added = editing.add_dish(@name.value) catch refusal {
      @problem = refusal.explanation()
      return
    }

    if not is_added { return }
    @name.set("")
    @problem = none

    // The last dish takes this form away with it.
    Window.focus(if potluck.dishes.size < max_dishes { "new-dish" } else { "dishes" })
  }

  <form on.submit={submit()}>
    <input
      id="new-dish"
      aria-label="New dish"
      placeholder="A dish, such as Lemon cake"
      autocomplete="off"
      value={@name.value}
      on.input={
        @name.set(value)
        @problem = none
      }
    />
    <button>"Add dish"</button>
    if @problem is some(message) { <p class="danger" role="alert">{message}</p> }
  </form>
  <p class="muted">"Add up to {max_dishes} dishes, and then tick who likes them under Guests."</p>
}
