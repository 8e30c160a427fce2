// The strip under the picture. It describes whatever is pointed at or picked, and otherwise says
// how far the picture can be trusted.
import icons { Icon }
import ../layout/regions
import ../picture/wording
import ../rules/combo { Combo }
import ../rules/party { Guest }
import ../state/display
import ../state/dragging
import ../state/editing
import ../state/pointing
import ../state/potluck
import ./controls { LikeBox }

pub view Caption() {
  <div class="caption">
    if potluck.guests.first_where(guest => guest.id == dragging.carried_id) is some(guest) {
      <div class="words"><Landing name={guest.name}/></div>
    } else if pointing.picked is some(guest) {
      <GuestCard guest={guest}/>
    } else if pointing.spotlight is some(:exactly(combo)) {
      <div class="words"><Headcount combo={combo}/></div>
    } else {
      <div class="words" role="status"><Admission/></div>
    }
    <button class="primary" on.click={display.toggle_bars()}>
      if display.shows_bars {
        <Icon name={icons.blend}/>
        "Fold into platters"
      } else {
        <Icon name={icons.chart_bar_decreasing}/>
        "Unfold into bars"
      }
    </button>
  </div>
}

view Landing(name: Str) {
  if dragging.target is some(combo) {
    <b>"Move {name} to {wording.combo_name(combo, potluck.dishes)}"</b>
    <span>"Let go to change what {name} likes, or press Escape."</span>
  } else {
    <b>"There's no seat here."</b>
    <span>"Let go, and {name} will go back."</span>
  }
}

view GuestCard(guest: Guest) {
  <div class="guest-card">
    <b>"{guest.name} likes"</b>
    for dish in potluck.dishes {
      <LikeBox
        dish={dish}
        label="Likes {dish.name}"
        is_liked={guest.likes.has(dish.slot)}
        on.toggle={editing.set_like(guest.id, dish.slot, value)}
      />
    }
    <button class="ghost" on.click={pointing.clear()}>"Done"</button>
  </div>
}

view Headcount(combo: Combo) {
  live sitting = potluck.sittings.first_where(sitting => sitting.group.combo == combo)
  live names = if @sitting is some(found) {
    found.group.guests.map(guest => guest.name)
  } else {
    []
  }

  <b>
    if not combo.is_empty() { "Just " }
    "{wording.combo_name(combo, potluck.dishes)}: {@names.size.with_noun("guest", "guests")}"
  </b>
  <span>
    if @sitting is some(found) {
      "{wording.roll_call(@names, 5)}. "
      if found.side_plate is none {
        "Their area is the size for {potluck.apparent_counts[combo.bits].to_fixed(1)}."
      } else if combo.is_empty() {
        "Nothing on the table tempts them."
      } else {
        "The circles have no room for this combination."
      }
    } else {
      "Nobody likes exactly this, which is why the space is hatched."
    }
  </span>
}

view Admission() {
  live aside = potluck.sittings
    .filter(sitting => sitting.side_plate is not none and not sitting.group.combo.is_empty())
    .sum(sitting => sitting.group.guests.size)
  live hungry = potluck.counts[0]
  live tastes = potluck.sittings.count(sitting => not sitting.group.combo.is_empty())
  live platters = potluck.platters.size
  live most_regions = regions.most_regions(@platters)
  live percent = (100.0 * potluck.accuracy).round().to_int_clamped(0, 100)

  if potluck.guests.is_empty() {
    <b>"Nobody's here yet."</b>
    <span>"Add some guests, and they'll take their seats."</span>
  } else if potluck.served.is_empty() {
    <b>"The table is bare."</b>
    <span>"Put a dish on it, and its fans will come over."</span>
  } else if display.shows_bars {
    <b>"These bars are exact."</b>
    <span>"Each row has the guests who like the dotted dishes, and none of the others."</span>
  } else if @hungry == potluck.guests.size {
    <b>"Nobody likes what's on the table."</b>
    <span>
      if display.has_touch_screen { "Hold a guest and drag them" } else { "Drag a guest" }
      " onto a platter, or tick their dishes under Guests."
    </span>
  } else if @aside > 0 {
    <b>"These circles can't tell the whole truth."</b>
    <span>
      "They have no room for {@aside.with_noun("guest", "guests")}. "
      if @tastes > @most_regions {
        "No {@platters} circles can make more than {@most_regions} regions, and there are {@tastes} tastes. "
      }
      <AreaNote percent={@percent}/>
    </span>
  } else {
    <b>"These circles have a place for every taste."</b>
    <span>
      if @hungry > 0 {
        "{@hungry.with_noun("guest likes", "guests like")} nothing that's on the table. "
      }
      <AreaNote percent={@percent}/>
    </span>
  }
}

view AreaNote(percent: Int) {
  "The areas are about {percent}% right"
  if percent < 95 { ", so count the faces." } else { "." }
}
