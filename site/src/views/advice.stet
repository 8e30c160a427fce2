// The pair of dishes to recommend, and how every other pair compares.
import ../picture/wording
import ../rules/combo { Combo, combo_of }
import ../rules/groups { count_fans }
import ../rules/pairs { Pair }
import ../state/editing
import ../state/pointing
import ../state/potluck

fn dishes_of(pair: Pair) -> Combo { combo_of([pair.first.slot, pair.second.slot]) }
fn name_of(pair: Pair) -> Text { "{pair.first.name} + {pair.second.name}" }

pub view Advice() {
  if potluck.ranking.first() is some(best) and best.pleased > 0 {
    <Recommendation best={best}/>
    <h3>
      "Every pair "
      <small>
        "by guests who like either. "
        <span class="swatch both" role="img" aria-label="The middle part"></span>
        " is both."
      </small>
    </h3>
    <ol class="ranking">
      for pair in potluck.ranking key dishes_of(pair).bits { <li><Rival pair={pair}/></li> }
    </ol>
  } else if potluck.ranking.is_empty() {
    <p class="empty">"Put two dishes on the menu, and the best pair will show here."</p>
  } else {
    <p class="empty">"Once someone likes a dish, the best pair will show here."</p>
  }
}

view Recommendation(best: Pair) {
  live left_out = potluck.guests.filter(guest => not best.pleases(guest)).map(guest => guest.name)
  live ties = potluck.ranking.count(pair => pair.pleased == best.pleased) - 1

  <div class="recommendation">
    <div class="duo" aria-hidden="true">
      <span class="dish-{best.first.slot}">{best.first.emoji}</span>
      <span class="dish-{best.second.slot}">{best.second.emoji}</span>
    </div>
    <hgroup>
      <p>"If you can make only two"</p>
      <h2>{name_of(best)}</h2>
    </hgroup>
    <p class="verdict">
      <b>"Pleases {best.pleased} of {potluck.guests.size.with_noun("guest", "guests")}. "</b>
      if @ties == 0 {
        "No other pair does as well. "
      } else {
        "It ties with {@ties.with_noun("other pair", "other pairs")}. "
      }
      if @left_out.is_empty() {
        "Nobody goes hungry."
      } else {
        "It misses {wording.roll_call(@left_out, 6)}."
      }
    </p>
    if potluck.served != dishes_of(best) {
      <button on.click={editing.serve(dishes_of(best))}>"Serve just these two"</button>
    } else if potluck.dishes.size > 2 {
      <button on.click={editing.serve(potluck.menu)}>"Serve everything"</button>
    }
  </div>
}

view Rival(pair: Pair) {
  <button
    class="plain rival"
    aria-label="Serve just {name_of(pair)}, which pleases {pair.pleased}"
    aria-pressed={potluck.served == dishes_of(pair)}
    on.click={editing.serve(dishes_of(pair))}
    on.pointerenter={pointing.point_at(:any_of(dishes_of(pair)))}
    on.pointerleave={pointing.leave(event)}
  >
    <span class="pair-name">
      <span>{pair.first.name}</span>" + "<span>{pair.second.name}</span>
    </span>
    <span class="meter">
      <Share class="dish-{pair.first.slot}" guests={only_first(pair)}/>
      <Share class="both" guests={pair.delighted}/>
      <Share
        class="dish-{pair.second.slot}"
        guests={pair.pleased - pair.delighted - only_first(pair)}
      />
    </span>
    <b>"{pair.pleased}"</b>
  </button>
}

fn only_first(pair: Pair) -> Int { count_fans(potluck.guests, pair.first.slot) - pair.delighted }

view Share(guests: Int, ...span) {
  <span ... style.width="{100.0 * F64(guests) / F64(max(1, potluck.guests.size))}%"></span>
}
