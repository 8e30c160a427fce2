// Finds a place for each platter's name, on its rim if that's in the open, or else on a string.
import math { tau }
import ../layout/regions { Platter }
import ../layout/vector { Vector, heading }
import ../rules/party { Dish }
import ./lettering { Line }
import ./scene { Box, Cast }

pub const line_pitch = 13.0

// Two of the widest tags fit side by side on a phone. One that finds no place is set smaller.
const text_room = 136.0
const cramped_room = 90.0

const padding = Vector { x: 12.0, y: 4.0 }

// Half of the line round a tag is outside its box.
const outline_overhang = 1.25

const directions = 48

// How far from the rim a tag may be.
const string_lengths = [8.0, 22.0, 40.0, 65.0, 95.0, 130.0, 180.0]

// `knot` is the point of the rim that the tag is tied to.
pub data Tag {
  dish: Dish,
  lines: List<Line>,
  center: Vector,
  width: F64,
  height: F64,
  knot: Vector,
}

pub fn place_tags(cast: Cast, dishes: [Dish], cloth: Box) -> List<Tag> {
  var all_choices = cast.platters.filter_map(platter => {
    dish = try dishes.first_where(dish => dish.slot == platter.slot)
    lines = lines_of(dish, text_room)
    var choices = possible_tags(dish, lines, platter, cloth)
    if lines.size > 1 {
      choices.append(possible_tags(dish, lines_of(dish, cramped_room), platter, cloth))
    }

    choices
  })

  // The largest tags fit in the fewest places, so they choose first.
  all_choices.sort_by(choices => if choices[0].lines.size > 1 { -choices[0].width } else { 0.0 })

  var tags = List<Tag>()
  for choices in all_choices {
    var best = 0, least = F64.infinity()
    for at, tag in choices {
      cost = clutter(tag, cast, tags)
      if cost < least { (best, least) = (at, cost) }
    }

    tags.push(choices[best])
  }

  tags.sorted_by(tag => tag.dish.slot)
}

fn lines_of(dish: Dish, room: F64) -> List<Line> {
  single = lettering.fit("{dish.emoji} {dish.name}", 15.0, room)
  if single.width < room { return [single] }

  var texts = lettering.in_two_lines(dish.name)
  texts[0] = "{dish.emoji} {texts[0]}"
  texts.map(text => lettering.fit(text, 12.5, room))
}

fn possible_tags(dish: Dish, lines: [Line], platter: Platter, cloth: Box) -> List<Tag> {
  width = 2.0 * padding.x + lettering.widest(lines)
  height = if lines.size == 1 { 28.0 } else { 34.0 }
  inset = Vector { x: width / 2.0 + 4.0, y: height / 2.0 + 4.0 }

  var choices = List<Tag>()
  for step in 0..directions {
    for length in string_lengths {
      wanted =
        platter.center + heading(tau * F64(step) / F64(directions)) * (platter.radius + length)
      center = Vector {
        x: max(cloth.x + inset.x, min(wanted.x, cloth.x + cloth.width - inset.x)),
        y: max(cloth.y + inset.y, min(wanted.y, cloth.y + cloth.height - inset.y)),
      }

      knot = platter.rim_at((center - platter.center).angle())
      choices.push(Tag { dish, lines, center, width, height, knot })
    }
  }

  choices
}

// Hiding a guest or a tag is worst. Next is a string through another tag, and then lying on another
// dish's platter. Both would mislead.
fn clutter(tag: Tag, cast: Cast, placed: [Tag]) -> F64 {
  var cost = tag.center.distance_to(tag.knot) - 400.0 * tag.lines[0].font_size
  for token in cast.tokens {
    intrusion = token.radius + 2.0 - tag.distance_to(token.at)
    if intrusion <= 0.0 { continue }
    cost += 200.0 * intrusion
    if tag.distance_to(token.at, inset: padding) < token.radius { cost += 2_000.0 }
  }

  for other in placed {
    if (tag.center.x - other.center.x).abs() < (tag.width + other.width) / 2.0 + 4.0
        and (tag.center.y - other.center.y).abs() < (tag.height + other.height) / 2.0 + 4.0 {
      cost += 10_000.0
    }

    if tag.is_crossed_by(other) or other.is_crossed_by(tag) { cost += 1_500.0 }
  }

  for platter in cast.platters {
    intrusion = platter.radius - tag.distance_to(platter.center)
    cost += if platter.slot == tag.dish.slot {
      0.5 * max(0.0, intrusion)
    } else {
      4.0 * (intrusion + 14.0).clamp(0.0, 50.0)
    }
  }

  cost
}

pub fn Tag.covers(self, point: Vector) -> Bool { @distance_to(point) <= outline_overhang }

fn Tag.distance_to(self, point: Vector, inset: Vector = Vector {}) -> F64 {
  across = max(0.0, (point.x - @center.x).abs() - @width / 2.0 + inset.x)
  down = max(0.0, (point.y - @center.y).abs() - @height / 2.0 + inset.y)
  Vector { x: across, y: down }.length()
}

// Whether the other's string meets this tag. It does unless they're apart across, down, or at right
// angles to the string.
fn Tag.is_crossed_by(self, other: Tag) -> Bool {
  half = (other.center - other.knot) * 0.5
  gap = other.knot + half - @center
  (across, down) = (@width / 2.0, @height / 2.0)
  gap.x.abs() <= across + half.x.abs()
    and gap.y.abs() <= down + half.y.abs()
    and (gap.x * half.y - gap.y * half.x).abs() <= across * half.y.abs() + down * half.x.abs()
}
