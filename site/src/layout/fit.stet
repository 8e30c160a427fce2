// Slides and sizes platters so that each region's area is close to its number of guests.
//
// Think of the guests as air. A region with too little room for its guests presses its rims
// outward, harder the smaller it gets, and one with room to spare is squeezed. The platters move
// with those pressures until they balance. Lengths are in seat radii.
import math { pi, tau }
import random
import ../rules/combo { Combo, Slot, combo_count, max_dishes }
import ../rules/groups { Counts }
import ./regions { Arc, Platter }
import ./vector { Vector, heading }

// One guest's share of a platter, which is about four times what they cover.
pub const share = 12.0

const starts = 24
const steps = 90

// Counting every region as a little larger than it is keeps its pressure finite.
const cushion = 0.02

// How much a whole platter's size matters, beside the sizes of its regions.
const platter_weight = 0.5

pub fn fans_of(slot: Slot, counts: Counts) -> Int {
  var fans = 0
  for bits, count in counts {
    if Combo { bits }.has(slot) { fans += count }
  }

  fans
}

// The combinations of at least one dish that anyone has.
pub fn tastes_of(counts: Counts) -> List<Combo> {
  List
    .filled_by(combo_count, bits => Combo { bits })
    .filter(combo => not combo.is_empty() and counts[combo.bits] > 0)
}

// The direction in which a dish's platter prefers to lie from the middle of the table.
pub fn home_of(slot: Slot) -> Vector { heading(pi + tau * F64(slot) / F64(max_dishes)) }

// Layouts for the dishes that have fans, the best first. The pressures can balance in a poor
// layout, so this starts from many. The same counts always give the same layouts.
pub fn fit_platters(counts: Counts) -> List<List<Platter>> {
  var dice = random.new(1), fitted = List<(F64, List<Platter>)>()
  for _ in 0..starts {
    var platters = scatter(counts, edit dice)
    balance(edit platters, counts)
    fitted.push((misfit(platters, counts), platters))
  }

  fitted.sort_with((a, b) => a.0 < b.0)
  fitted.map(((_, platters)) => platters)
}

// Platters that are apart feel nothing of each other, so they all start over the middle.
fn scatter(counts: Counts, edit dice: random.Rng) -> List<Platter> {
  var platters = List<Platter>()
  for slot in 0..max_dishes {
    radius = (F64(fans_of(slot, counts)) * share / pi).sqrt()
    if radius == 0.0 { continue }
    center = heading(tau * dice.float()) * (radius * (0.3 + 0.6 * dice.float()))
    platters.push(Platter { slot, center, radius })
  }

  platters
}

// The textbook diagram, with equal platters in a ring. Its areas mean nothing, but with up to three
// platters it has a region for every combination.
pub fn rosette(counts: Counts) -> List<Platter> {
  slots = Combo { bits: combo_count - 1 }.slots().filter(slot => fans_of(slot, counts) > 0)
  radius = (F64(counts[1..].max() else 0) * share * 2.0).sqrt()
  List.filled_by(slots.size, at => {
    center = heading(tau * F64(at) / F64(slots.size)) * (0.58 * radius)
    Platter { slot: slots[at], center, radius }
  })
}

// The tastes in a ring, with a platter round each dish's fans. Its areas mean nothing either, but
// with up to three tastes it has a region for each, however many platters there are.
pub fn round_table(counts: Counts) -> List<Platter> {
  tastes = tastes_of(counts)
  room = (F64(counts[1..].max() else 0) * share / pi).sqrt()

  var platters = List<Platter>()
  for slot in 0..max_dishes {
    var places = List<Vector>(), center = Vector {}, radius = room
    for at, taste in tastes {
      if taste.has(slot) {
        places.push(heading(tau * F64(at) / F64(tastes.size)) * (2.0 * room))
      }
    }

    if places.is_empty() { continue }
    for place in places { center += place * (1.0 / F64(places.size)) }
    for place in places { radius = max(radius, center.distance_to(place) + room) }
    platters.push(Platter { slot, center, radius })
  }

  platters
}

// What the pressures add up to on one platter.
data Push { slide: Vector = Vector {}, swell: F64 = 0.0 }
Push is vector

fn balance(edit platters: List<Platter>, counts: Counts) {
  var momentum = List.filled(platters.size, Push {}), stride = 0.12
  for _ in 0..steps {
    for at, push in pushes(platters, counts) {
      momentum[at] = momentum[at] * 0.7 + push
      yield_to(edit platters[at], momentum[at] * stride)
    }

    stride *= 0.96
  }
}

// Takes one step toward truer areas.
pub fn nudge(edit platters: List<Platter>, counts: Counts, stride: F64) {
  for at, push in pushes(platters, counts) { yield_to(edit platters[at], push * stride) }
}

fn yield_to(edit platter: Platter, push: Push) {
  platter.center += push.slide * platter.radius
  platter.radius *= 1.0 + push.swell / 2.0
}

fn pushes(platters: [Platter], counts: Counts) -> List<Push> {
  rims = platters.map(platter => regions.arcs_of(platter, platters))
  areas = regions.areas_within(platters, rims)
  List.filled_by(platters.size, at => push_on(platters[at], rims[at], areas, counts))
}

fn push_on(platter: Platter, rim: [Arc], areas: [F64], counts: Counts) -> Push {
  fans = F64(fans_of(platter.slot, counts))
  var push = Push { swell: platter_weight * tau * pressure(fans, platter.area()) }
  for arc in rim {
    (inside, outside) = (arc.inside.bits, arc.outside.bits)
    outer = if outside == 0 { 0.0 } else { pressure(F64(counts[outside]), areas[outside]) }
    net = pressure(F64(counts[inside]), areas[inside]) - outer
    push += Push { slide: arc.outward, swell: arc.to - arc.from } * net
  }

  // A tiny region can press very hard, and mustn't throw its platter across the table.
  push * (1.0 / (2.0 + push.slide.length() + push.swell.abs()))
}

// How many guests an area has room for.
fn capacity(area: F64) -> F64 { max(area, 0.0) / share + cushion }

fn pressure(guests: F64, area: F64) -> F64 { guests / capacity(area) - 1.0 }

// The energy of which `pressure` is the slope. It's least when the guests just fill the area.
fn strain(guests: F64, area: F64) -> F64 { capacity(area) - guests * capacity(area).ln() }

fn misfit(platters: [Platter], counts: Counts) -> F64 {
  areas = regions.region_areas(platters)
  var total = 0.0
  for bits in 1..combo_count { total += strain(F64(counts[bits]), areas[bits]) }
  for platter in platters {
    total += platter_weight * strain(F64(fans_of(platter.slot, counts)), platter.area())
  }

  total
}
