// Finds a place for each platter's name, on its rim if that's in the open, or else on a string.
import math { tau }
import unicode
import ../layout/regions { Platter }
import ../layout/vector { Vector, heading }
import ../rules/party { Dish }
import ./scene { Box, Cast }
import ./wording

pub const tag_height = 28.0

const directions = 48

// How far from the rim a tag may be.
const string_lengths = [8.0, 22.0, 40.0, 65.0, 95.0, 130.0, 180.0]

// `knot` is the point of the rim that the tag is tied to.
pub data Tag { dish: Dish, text: Text, center: Vector, width: F64, knot: Vector }

pub fn place_tags(cast: Cast, dishes: [Dish], cloth: Box) -> List<Tag> {
  var tags = List<Tag>()
  for platter in cast.platters {
    dish = dishes.first_where(dish => dish.slot == platter.slot) else continue
    choices = possible_tags(dish, platter, cloth)

    var best = 0, least = F64.infinity()
    for at, tag in choices {
      cost = clutter(tag, cast, tags)
      if cost < least { (best, least) = (at, cost) }
    }

    tags.push(choices[best])
  }

  tags
}

fn possible_tags(dish: Dish, platter: Platter, cloth: Box) -> List<Tag> {
  text = "{dish.emoji} {wording.shortened(dish.name, 14)}"
  width = 24.0 + 8.0 * F64(unicode.display_width(text))
  inset = Vector { x: width / 2.0 + 4.0, y: tag_height / 2.0 + 4.0 }

  var choices = List<Tag>()
  for step in 0..directions {
    for length in string_lengths {
      wanted =
        platter.center + heading(tau * F64(step) / F64(directions)) * (platter.radius + length)
      center = Vector {
        x: max(cloth.x + inset.x, min(wanted.x, cloth.x + cloth.width - inset.x)),
        y: max(cloth.y + inset.y, min(wanted.y, cloth.y + cloth.height - inset.y)),
      }

      knot = platter.rim_at((center - platter.center).angle())
      choices.push(Tag { dish, text, center, width, knot })
    }
  }

  choices
}

// Hiding a guest or a tag is worst. Next is lying on another dish's platter, which would mislead.
fn clutter(tag: Tag, cast: Cast, placed: [Tag]) -> F64 {
  var cost = tag.center.distance_to(tag.knot)
  for token in cast.tokens {
    cost += 200.0 * max(0.0, token.radius + 2.0 - tag.distance_to(token.at))
  }

  for other in placed {
    if (tag.center.x - other.center.x).abs() < (tag.width + other.width) / 2.0 + 4.0
        and (tag.center.y - other.center.y).abs() < tag_height + 4.0 {
      cost += 10_000.0
    }
  }

  for platter in cast.platters {
    intrusion = platter.radius - tag.distance_to(platter.center)
    cost += if platter.slot == tag.dish.slot {
      0.5 * max(0.0, intrusion)
    } else {
      4.0 * (intrusion + 14.0).clamp(0.0, 50.0)
    }
  }

  cost
}

fn Tag.distance_to(self, point: Vector) -> F64 {
  across = max(0.0, (point.x - @center.x).abs() - @width / 2.0)
  down = max(0.0, (point.y - @center.y).abs() - tag_height / 2.0)
  Vector { x: across, y: down }.length()
}
