// What lies on the table besides platters and guests: the dishes' name tags, and the hatching.
import ../picture/outlines
import ../picture/tags { Tag, line_pitch }
import ../state/display
import ../state/pointing
import ../state/potluck
import ./lettered { Lettered }

// Circles make some overlaps that nobody asked for, and hatching owns up to them.
pub view Regions() {
  live traced = outlines.trace_regions(display.top.cast.platters)
  live seated = potluck.sittings
    .filter(sitting => sitting.side_plate is none)
    .map(sitting => sitting.group.combo)

  <pattern
    id="hatching"
    width="7"
    height="7"
    patternUnits="userSpaceOnUse"
    patternTransform="rotate(40)"
  >
    <path d="M1 0v7"/>
  </pattern>

  // A new key starts the fade again, so the outlines wait for the platters to arrive.
  for outline in @traced key "{outline.combo.bits} {outline.path}" {
    <path
      class="region"
      class.vacant={not @seated.has(outline.combo)}
      class.lit={pointing.spotlight == :exactly(outline.combo)}
      d={outline.path}
      on.pointerenter={pointing.point_at(:exactly(outline.combo))}
      on.pointerleave={pointing.leave(event)}
    />
  }
}

pub view Tags() {
  // All the strings go under all the tags, in case one found no way round.
  for tag in display.tags key key_of(tag) {
    <g class="string dish-{tag.dish.slot}">
      <line x1={tag.knot.x} y1={tag.knot.y} x2={tag.center.x} y2={tag.center.y}/>
      <circle cx={tag.knot.x} cy={tag.knot.y} r="4"/>
    </g>
  }
  for tag in display.tags key key_of(tag) { <TagView tag={tag}/> }
}

fn key_of(tag: Tag) -> Text { "{tag.dish.slot} {tag.center.x} {tag.center.y}" }

view TagView(tag: Tag) {
  <g class="tag dish-{tag.dish.slot}">
    <rect
      x={tag.center.x - tag.width / 2.0}
      y={tag.center.y - tag.height / 2.0}
      width={tag.width}
      height={tag.height}
      rx="14"
    />
    for at, line in tag.lines key at {
      middle = tag.center.y + line_pitch * (F64(at) - F64(tag.lines.size - 1) / 2.0)
      <Lettered class="name" x={tag.center.x} y={middle + line.font_size / 3.0} line={line}/>
    }
  </g>
}
