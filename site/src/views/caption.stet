// The strip under the picture, which says how far the picture can be trusted.
import icons { Icon }
import ../state/display
import ../state/potluck

pub view Caption() {
  <div class="caption">
    <div class="words" role="status"><Admission/></div>
    <button class="primary" on.click={display.toggle_bars()}>
      if display.shows_bars {
        <Icon name={icons.blend}/>
        "Fold into platters"
      } else {
        <Icon name={icons.chart_bar_decreasing}/>
        "Unfold into bars"
      }
    </button>
  </div>
}

view Admission() {
  live aside = potluck.sittings
    .filter(sitting => sitting.side_plate is not none and not sitting.group.combo.is_empty())
    .sum(sitting => sitting.group.guests.size)
  live percent = (100.0 * potluck.accuracy).round().to_int_clamped(0, 100)

  if potluck.guests.is_empty() {
    <b>"Nobody's here yet."</b>
    <span>"Add some guests, and they'll take their seats."</span>
  } else if potluck.served.is_empty() {
    <b>"The table is bare."</b>
    <span>"Put a dish on it, and its fans will come over."</span>
  } else if display.shows_bars {
    <b>"These bars are exact."</b>
    <span>"Each row has the guests who like the dotted dishes, and none of the others."</span>
  } else if @aside > 0 {
    <b>"These circles can't tell the whole truth."</b>
    <span>
      "They have no place for {@aside.with_noun("guest", "guests")}, who got a side plate instead. "
      <AreaNote percent={@percent}/>
    </span>
  } else {
    <b>"Everyone is inside exactly what they like."</b>
    <span><AreaNote percent={@percent}/></span>
  }
}

view AreaNote(percent: Int) {
  "The areas are about {percent}% right"
  if percent < 95 { ", so count the faces." } else { "." }
}
