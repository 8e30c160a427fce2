// The exact bars. The guests and the platters that head the columns are drawn by the stage.
import ../layout/regions { Platter }
import ../picture/chart { Bar, Chart, Head }
import ../picture/labels
import ../picture/lettering
import ../picture/wording
import ../state/display
import ../state/pointing
import ../state/potluck
import ./lettered { Lettered }

const letter_width = 7.2

// How many letters fit beside a face. All the bars are of one height.
live letters = if display.chart.bars.first() is some(bar) {
  ((display.chart.step - bar.box.height - 6.0) / letter_width).to_int_clamped(0, 30)
} else {
  0
}

live names = labels.for_bars(potluck.guest_names, @letters)

pub view Bars(chart: Chart) {
  <g class="bars">
    <path class="mark" d="M{chart.start} {chart.top - 14.0}h22"/>
    <text class="legend" x={chart.start + 28.0} y={chart.top - 10.0}>
      "what the platters' areas suggested"
    </text>
    for bar in chart.bars key bar.group.combo.bits { <BarView bar={bar} chart={chart}/> }
  </g>
}

pub view ColumnNames(heads: [Head]) {
  for head in heads key head.dish.slot {
    (center, radius) = (head.platter.center, head.platter.radius)
    <g class="column-name dish-{head.dish.slot}">
      <text x={center.x} y={center.y + 0.38 * radius} font-size={1.1 * radius}>
        {head.dish.emoji}
      </text>
      if head.name_at.y < center.y {
        <path d="M{center.x} {head.name_at.y - 10.0}V{center.y - radius}"/>
      }
      <Lettered class="name" x={head.name_at.x} y={head.name_at.y} line={head.name}/>
    </g>
  }
}

view BarView(bar: Bar, chart: Chart) {
  (box, combo) = (bar.box, bar.group.combo)
  count = bar.group.guests.size

  <g
    class="bar"
    class.bare={combo.is_empty()}
    class.lit={pointing.spotlight == :exactly(combo)}
    role="img"
    aria-label="{wording.combo_name(combo, potluck.dishes)}: {count}"
    style.translate="0 {box.middle().y}px"
    on.pointerenter={pointing.point_at(:exactly(combo))}
    on.pointerleave={pointing.leave(event)}
  >
    <rect
      class="row"
      x="6"
      y={-box.height / 2.0}
      width={display.frame.width - 12.0}
      height={box.height}
      rx="6"
    />
    <Dots bar={bar} heads={chart.cast.platters}/>
    <rect
      class="length"
      x={box.x}
      y={-box.height / 2.0}
      width={box.width}
      height={box.height}
      rx="3"
    />
    <Steps bar={bar} step={chart.step}/>
    if not combo.is_empty() and bar.apparent_end > box.x {
      <path class="mark" d="M{box.x} {box.height / 2.0 + 2.0}H{bar.apparent_end}"/>
    }
    <text class="total" x={box.x + box.width + 8.0} y="5">
      <tspan>"{count}"</tspan>
      if bar.is_aside and display.frame.is_wide() {
        <tspan class="note" dx="8">
          if combo.is_empty() { "none of these" } else { "on a side plate" }
        </tspan>
      }
    </text>
  </g>
}

// A filled dot under each dish that's in the combination, with a line to join them.
view Dots(bar: Bar, heads: [Platter]) {
  liked = heads.filter(head => bar.group.combo.has(head.slot))

  if liked.first() is some(first) and liked.last() is some(last) {
    <line class="link" x1={first.center.x} x2={last.center.x}/>
  }
  for head in heads {
    is_liked = bar.group.combo.has(head.slot)
    <circle
      class="dot dish-{head.slot}"
      class.liked={is_liked}
      cx={head.center.x}
      r={if is_liked { 8 } else { 3 }}
    />
  }
}

// Marks off each guest's step of the bar, with their name if there's room.
view Steps(bar: Bar, step: F64) {
  box = bar.box

  for at, guest in bar.group.guests {
    x = box.x + step * F64(at)
    if at > 0 and step > 12.0 {
      <path class="divider" d="M{x} {-box.height / 2.0}v{box.height}"/>
    }
    if @letters >= 5 and potluck.guests.find_where(other => other.id == guest.id) is some(place) {
      <Lettered
        class="name"
        x={x + box.height + 3.0}
        y="4.5"
        line={lettering.fit(@names[place], 13.0, step - box.height - 6.0)}
      />
    }
  }
}
