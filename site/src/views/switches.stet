// A switch for each dish, which puts it on the table or takes it off.
import ../rules/groups { count_fans }
import ../state/editing
import ../state/potluck

pub view Switches() {
  <div class="switches" role="group" aria-label="Dishes on the table">
    for dish in potluck.dishes {
      <label class="dish-switch dish-{dish.slot}">
        <span class="emoji" aria-hidden="true">{dish.emoji}</span>
        <span class="words">
          <b>{dish.name}</b>
          <small>{count_fans(potluck.guests, dish.slot).with_noun("fan", "fans")}</small>
        </span>
        <input
          type="checkbox"
          role="switch"
          aria-label="Serve {dish.name}"
          checked={potluck.served.has(dish.slot)}
          on.change={editing.set_served(dish.slot, checked)}
        />
      </label>
    }
  </div>
}
