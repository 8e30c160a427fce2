// Cuts overlapping platters into arcs, and from those finds the exact area of every region.
import math { pi, tau }
import ../rules/combo { Combo, Slot, combo_count }
import ./vector { Vector, heading }

pub data Platter { key slot: Slot, center: Vector, radius: F64 }

pub fn Platter.area(self) -> F64 { pi * @radius * @radius }
pub fn Platter.rim_at(self, angle: F64) -> Vector { @center + heading(angle) * @radius }

// How far a point is inside the rim. It's negative outside.
pub fn Platter.depth_of(self, point: Vector) -> F64 { @radius - @center.distance_to(point) }

// The platters that cover a point.
pub fn combo_at(platters: [Platter], point: Vector) -> Combo {
  var combo = Combo {}
  for platter in platters {
    combo = combo.setting(platter.slot, platter.depth_of(point) > 0.0)
  }

  combo
}

// Two circles cross at most twice, which limits how many regions some platters can make.
pub fn most_regions(platters: Int) -> Int { platters * (platters - 1) + 1 }

// A stretch of one platter's rim that no other rim crosses, with the region on each side of it.
pub data Arc {
  from: F64,
  to: F64,
  inside: Combo,
  outside: Combo,
  // The outward direction, added up along the arc as if its radius were 1.
  outward: Vector,
}

// The arcs of one platter's rim, clockwise.
pub fn arcs_of(platter: Platter, platters: [Platter]) -> List<Arc> {
  var covering = Combo {}, crossings = List<(F64, Slot)>()
  for other in platters {
    if other.slot == platter.slot { continue }
    match cover(platter, other) {
      :nothing => {}
      :everything => covering = covering.setting(other.slot, true)
      :between(enters, leaves) => {
        covering = covering.setting(other.slot, leaves < enters)
        crossings.extend([(enters, other.slot), (leaves, other.slot)])
      }
    }
  }

  // The rim is always cut at angle 0, so the last arc ends there as if it had met a crossing.
  crossings.sort_with((a, b) => a.0 < b.0)
  crossings.push((tau, platter.slot))

  var arcs = List<Arc>(), from = 0.0, start = Vector { x: 1.0 }
  for (to, slot) in crossings {
    end = heading(to)
    outward = Vector { x: end.y - start.y, y: start.x - end.x }
    arcs.push(Arc {
      from,
      to,
      inside: covering.setting(platter.slot, true),
      outside: covering,
      outward,
    })

    covering = covering.setting(slot, not covering.has(slot))
    (from, start) = (to, end)
  }

  arcs
}

type Cover = nothing | everything | between(enters: F64, leaves: F64)

// How much of a platter's rim lies inside another platter.
fn cover(platter: Platter, other: Platter) -> Cover {
  offset = other.center - platter.center
  distance = offset.length()
  (own, theirs) = (platter.radius, other.radius)

  // Of two platters that are just the same, the earlier one counts as the larger.
  if distance == 0.0 and own == theirs {
    return if other.slot < platter.slot { :everything } else { :nothing }
  }

  if distance + own <= theirs { return :everything }
  if distance >= own + theirs or distance + theirs <= own { return :nothing }

  cosine = (distance * distance + own * own - theirs * theirs) / (2.0 * distance * own)
  spread = cosine.clamp(-1.0, 1.0).acos()
  :between((offset.angle() - spread).floor_mod(tau), (offset.angle() + spread).floor_mod(tau))
}

// The area of each region, by its combination's bits.
pub fn region_areas(platters: [Platter]) -> [F64; combo_count] {
  areas_within(platters, platters.map(platter => arcs_of(platter, platters)))
}

// The same, given each platter's arcs. By Green's theorem, a region's area is the sum of what its
// arcs sweep out as seen from the origin.
pub fn areas_within(platters: [Platter], rims: [List<Arc>]) -> [F64; combo_count] {
  var areas = [0.0; combo_count]
  for at, platter in platters {
    for arc in rims[at] {
      leaning = platter.center.x * arc.outward.x + platter.center.y * arc.outward.y
      swept = platter.radius * (platter.radius * (arc.to - arc.from) + leaning) / 2.0
      areas[arc.inside.bits] += swept
      areas[arc.outside.bits] -= swept
    }
  }

  // What's outside every platter isn't a region.
  areas[0] = 0.0
  areas
}

// The smallest upright box round some circles.
pub data Bounds { low: Vector, high: Vector }

pub fn bounds_of(platters: [Platter]) -> Bounds {
  first = platters.first() else return Bounds { low: Vector {}, high: Vector {} }
  var low = first.center, high = first.center
  for platter in platters {
    (center, radius) = (platter.center, platter.radius)
    low = Vector { x: min(low.x, center.x - radius), y: min(low.y, center.y - radius) }
    high = Vector { x: max(high.x, center.x + radius), y: max(high.y, center.y + radius) }
  }

  Bounds { low, high }
}

pub fn Bounds.size(self) -> Vector { @high - @low }
pub fn Bounds.middle(self) -> Vector { (@low + @high) * 0.5 }
