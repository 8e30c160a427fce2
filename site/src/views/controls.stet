// Controls that the guest list, the menu and the caption share.
import widgets/toasts
import ../rules/combo { max_dishes }
import ../rules/party { Dish, Refusal, max_guests, max_name_length }

pub fn explain(refusal: Refusal) -> Text {
  match refusal {
    :blank => "A name can't be blank."
    :too_long => "A name can have up to {max_name_length} letters."
    :taken(name) => "The name “{name}” is taken. Add something to tell them apart."
    :menu_full => "The menu has room for {max_dishes} dishes."
    :party_full => "The table has room for {max_guests} guests."
  }
}

pub fn complain(refusal: Refusal) { toasts.show(explain(refusal), kind: :error) }

// A name that's edited in place. It goes back to what it was if the new one is refused.
pub view NameField(name: Str, label: Str, on.rename: Text) {
  var draft: Text? = none

  fn finish() {
    typed = replace(edit @draft, none) else return
    on.rename(typed)
  }

  // A field hears no blur when its page is reloaded or closed.
  task finish_on_leaving {
    run while @draft is not none

    await Window.wait_for(["pagehide"])
    finish()
  }

  <input
    class="name-field"
    aria-label={label}
    autocomplete="off"
    value={@draft else name}
    on.input={@draft = value}
    on.keydown.enter={finish()}
    on.keydown.escape={@draft = none}
    on.blur={finish()}
  />
}

// A checkbox that looks like a small plate of the dish. It has the dish's name, unless its column
// does.
pub view LikeBox(
  dish: Dish,
  label: Str,
  is_liked: Bool,
  is_in_column: Bool = false,
  on.toggle: Bool,
) {
  <label class="like dish-{dish.slot}">
    <input
      type="checkbox"
      aria-label={label}
      data-tip={dish.name}
      checked={is_liked}
      on.change={on.toggle(checked)}
    />
    <span class="plate" aria-hidden="true">{dish.emoji}</span>
    if not is_in_column { <span class="dish-name">{dish.name}</span> }
  </label>
}
