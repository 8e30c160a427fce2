// Controls that the guest list, the menu and the caption share.
import ../rules/party { Dish }
import ../state/renaming { Named }

// A name that's edited in place. It goes back to what it was if the new one is refused.
pub view NameField(named: Named, name: Str, label: Str) {
  // A field that's removed hears no blur, and what was typed in it goes with it.
  task call_off_on_removal {
    on_exit(() => renaming.call_off(named))
    await sleep(forever)
  }

  <input
    class="name-field"
    aria-label={label}
    autocomplete="off"
    value={renaming.unfinished_name(named) else name}
    on.input={renaming.type_name(named, value)}
    on.keydown.enter={renaming.submit(named)}
    on.keydown.escape={renaming.call_off(named)}
    on.blur={renaming.leave_field(named)}
  />
}

// A checkbox that looks like a small plate of the dish. It has the dish's name, unless its column
// does.
pub view LikeBox(
  dish: Dish,
  label: Str,
  is_liked: Bool,
  is_in_column: Bool = false,
  on.toggle: Bool,
) {
  <label class="like dish-{dish.slot}">
    <input
      type="checkbox"
      aria-label={label}
      data-tip={dish.name}
      checked={is_liked}
      on.change={on.toggle(checked)}
    />
    <span class="plate" aria-hidden="true">{dish.emoji}</span>
    if not is_in_column { <span class="dish-name">{dish.name}</span> }
  </label>
}
