// The picture. Platters and guests keep their elements from one layout to the next, so that the
// style sheet can make them glide.
import ../layout/regions { Platter }
import ../picture/scene { Token }
import ../picture/sideboard { SidePlate, Sideboard, line_height }
import ../picture/wording
import ../state/display
import ../state/dragging
import ../state/pointing
import ../state/potluck
import ./bars { Bars, ColumnNames }
import ./decor { Regions, Tags }
import ./face { ColorRing, Face, face_radius }
import ./lettered { Lettered }

// A platter is drawn at this radius, and then scaled.
const unit = 100.0

// The length of each dish's stripe, on a rim that several share.
const stripe = 18

// A lifted face is at least this large, so that it shows round the finger.
const lifted_radius = 36.0

pub view Stage() {
  // allow(a11y): the keyboard edits the same tastes under Guests.
  <svg
    id="stage"
    class.unfolded={display.shows_bars}
    viewBox="0 0 {display.frame.width} {display.cast.height}"
    role="group"
    aria-label="The table"
    on.pointermove={dragging.carry(event)}
    on.pointerup={dragging.release(event)}
    on.pointercancel={dragging.cancel()}
    on.click={dragging.click()}
    // A finger is the browser's until it has lifted a face. Then it neither scrolls nor opens a
    // menu.
    on.touchmove={if dragging.lifted_id is not none { event.prevent_default() }}
    on.contextmenu={if dragging.lifted_id is not none { event.prevent_default() }}
  >
    <rect
      class="backdrop"
      role="presentation"
      width="100%"
      height="100%"
      on.click={pointing.clear()}
    />
    if display.shows_bars {
      <Bars chart={display.chart}/>
    } else if display.top.sideboard is some(board) {
      <SideboardView board={board}/>
    }
    // All the china goes under all the glaze, so that the colors mix where platters overlap.
    for platter in display.cast.platters {
      <Placed class="china" platter={platter}><circle r={unit}/></Placed>
    }
    for platter in display.cast.platters {
      <Placed class="platter dish-{platter.slot}" platter={platter}>
        <Glaze platter={platter}/>
        <circle class="beading" r={unit * 0.955} pathLength="72"/>
      </Placed>
    }
    if display.shows_bars {
      <ColumnNames heads={display.chart.heads}/>
    } else {
      <Regions/>
      <Tags/>
    }
    if potluck.is_table_empty {
      <text class="invitation" x={display.frame.width / 2.0} y={display.frame.height / 2.0}>
        "An empty table, waiting for dishes."
      </text>
    }
    // The tokens are in the guests' order, as their texts are.
    for at, token in display.cast.tokens key token.guest.id {
      <GuestView token={token} text={display.faces[at]}/>
    }
  </svg>
}

view Placed(platter: Platter, children: view(), ...g) {
  <g
    ...
    style.translate="{platter.center.x}px {platter.center.y}px"
    style.scale="{platter.radius / unit}"
  >
    children()
  </g>
}

// Platters that coincide take turns along the rim, so that all their colors show.
view Glaze(platter: Platter) {
  sharers = display.cast.platters.filter(
    other => other.center == platter.center and other.radius == platter.radius
  )
  turn = sharers.count(other => other.slot < platter.slot)

  <circle
    class="glaze"
    r={unit}
    stroke-dasharray={
      if sharers.size > 1 { "{stripe} {stripe * (sharers.size - 1)}" } else { "none" }
    }
    stroke-dashoffset={-stripe * turn}
  />
}

view GuestView(token: Token, text: Str) {
  live is_carried = dragging.carried_id == token.guest.id
  live at = if @is_carried { dragging.position else token.at } else { token.at }
  live is_lifted = dragging.lifted_id == token.guest.id
  live radius = if @is_lifted { max(1.3 * token.radius, lifted_radius) } else { token.radius }

  <g
    class="guest"
    class.dim={
      pointing.spotlight is some(light) and not light.shines_on(token.guest, potluck.served)
    }
    class.lifted={@is_lifted}
    class.carried={@is_carried}
    class.picked={pointing.picked?.id == token.guest.id}
    role="img"
    aria-label="{token.guest.name}: {wording.combo_name(token.combo, potluck.dishes)}"
    style.translate="{@at.x}px {@at.y}px"
    style.scale="{@radius / face_radius}"
    style.--lag="{token.guest.id % 12 * 18}ms"
    on.pointerenter={pointing.point_at(:exactly(token.combo))}
    on.pointerleave={pointing.leave(event)}
    on.pointerdown={dragging.grab(token.guest.id, event)}
    // Having this handler keeps the pointer captured. The stage is what follows the moves.
    on.pointermove={}
  >
    <title>{token.guest.name}</title>
    <Face text={text} combo={token.combo}/>
    <circle class="halo" r={face_radius + 3.0}/>
  </g>
}

view SideboardView(board: Sideboard) {
  box = board.box

  <g class="sideboard">
    <rect x={box.x} y={box.y} width={box.width} height={box.height}/>
    <text class="heading" x={box.middle().x} y={box.y + 24.0}>"On the side"</text>
    for plate in board.plates key plate.group.combo.bits { <SidePlateView plate={plate}/> }
  </g>
}

view SidePlateView(plate: SidePlate) {
  corner = plate.radius * 0.74

  <g
    class="side-plate"
    class.bare={plate.group.combo.is_empty()}
    style.translate="{plate.center.x}px {plate.center.y}px"
    on.pointerenter={pointing.point_at(:exactly(plate.group.combo))}
    on.pointerleave={pointing.leave(event)}
  >
    <circle class="saucer" r={plate.radius}/>
    <ColorRing combo={plate.group.combo} radius={plate.radius}/>
    <circle class="count" cx={corner + 7.0} cy={-corner - 4.0} r="10"/>
    <text class="count" x={corner + 7.0} y={-corner}>"{plate.group.guests.size}"</text>
    for at, line in plate.label key at {
      <Lettered class="caption" y={plate.radius + 2.0 + line_height * F64(at + 1)} line={line}/>
    }
  </g>
}
