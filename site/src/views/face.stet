// A guest, drawn round the origin. The ring has the color of each served dish that they like.
import ../picture/lettering
import ../rules/combo { Combo }
import ./lettered { Lettered }

pub const face_radius = 20.0

pub view Face(text: Str, combo: Combo) {
  <circle class="skin" r={face_radius}/>
  <ColorRing combo={combo} radius={face_radius - 1.6}/>
  <path class="eyes" d="M-4.5 -10v1.6M4.5 -10v1.6"/>
  <Lettered class="face-text" y="3.2" line={lettering.fit(text, 11.5, 30.0)}/>
  <path class="mouth" d={mouth(combo.slots().size)}/>
}

// The more there is to eat, the wider the smile.
table mouth(dishes: Int) -> Literal {
  0    => "M-4 12q4 -3.5 8 0"
  1    => "M-4 9q4 3.5 8 0"
  2    => "M-5.5 8.3q5.5 6 11 0"
  else => "M-5.5 7.8q5.5 9 11 0z"
}

pub view ColorRing(combo: Combo, radius: F64) {
  slots = combo.slots()

  for at, slot in slots key slot {
    <circle
      class="ring dish-{slot}"
      r={radius}
      pathLength={slots.size}
      stroke-dasharray="1 {slots.size - 1}"
      stroke-dashoffset={-at}
      transform="rotate(-90)"
    />
  }
}
