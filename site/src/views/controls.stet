// Controls that the guest list, the menu and the caption share.
import ../rules/party { Dish }
import ../state/renaming { Named }

// A name that's edited in place. It goes back to what it was if the new one is refused.
pub view NameField(named: Named, name: Str, label: Str) {
  var draft: Text? = none

  fn leave() {
    typed = replace(edit @draft, none) else return
    renaming.rename(named, typed)
  }

  fn finish() {
    leave()
    renaming.finish()
  }

  // A field hears no blur when its page is reloaded or closed.
  task finish_on_leaving {
    run while @draft is not none

    await Window.wait_for(["pagehide"])
    finish()
  }

  <input
    class="name-field"
    aria-label={label}
    autocomplete="off"
    value={@draft else renaming.waiting_name(named) else name}
    on.input={@draft = value}
    on.keydown.enter={finish()}
    on.keydown.escape={@draft = none}
    on.blur={leave()}
  />
}

// A checkbox that looks like a small plate of the dish. It has the dish's name, unless its column
// does.
pub view LikeBox(
  dish: Dish,
  label: Str,
  is_liked: Bool,
  is_in_column: Bool = false,
  on.toggle: Bool,
) {
  <label class="like dish-{dish.slot}">
    <input
      type="checkbox"
      aria-label={label}
      data-tip={dish.name}
      checked={is_liked}
      on.change={on.toggle(checked)}
    />
    <span class="plate" aria-hidden="true">{dish.emoji}</span>
    if not is_in_column { <span class="dish-name">{dish.name}</span> }
  </label>
}
