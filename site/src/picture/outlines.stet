// Traces the edge of each region, so that it can be hatched or lit up.
import ../layout/regions { Platter }
import ../layout/vector { Vector }
import ../rules/combo { Combo, combo_count }

// `path` is in SVG's notation.
pub data Outline { combo: Combo, path: Text }

// Half of an arc. SVG can't draw a whole circle as one arc, but no half is ever ambiguous.
data Edge { from: Vector, to: Vector, radius: F64, is_clockwise: Bool }

pub fn trace_regions(platters: [Platter]) -> List<Outline> {
  var edges = [List<Edge>(); combo_count]
  for platter in platters {
    radius = platter.radius
    for arc in regions.arcs_of(platter, platters) {
      middle = (arc.from + arc.to) / 2.0
      for (start, end) in [(arc.from, middle), (middle, arc.to)] {
        (from, to) = (platter.rim_at(start), platter.rim_at(end))
        edges[arc.inside.bits].push(Edge { from, to, radius, is_clockwise: true })
        edges[arc.outside.bits].push(Edge { from: to, to: from, radius, is_clockwise: false })
      }
    }
  }

  // Between platters that coincide there are edges, but no region.
  areas = regions.region_areas(platters)
  var outlines = List<Outline>()
  for bits in 1..combo_count {
    if areas[bits] < 1e-6 { continue }
    outlines.push(Outline { combo: Combo { bits }, path: join_up(edit edges[bits]) })
  }

  outlines
}

// Follows edges end to end until they're used up. A region may have holes, or be in several pieces.
fn join_up(edit edges: List<Edge>) -> Text {
  var path = ""
  while edges.first() is some(first) {
    var pen = first.from
    path.add("M{written(pen)}")
    while edges.find_where(edge => edge.from.distance_to(pen) < 0.001) is some(at) {
      edge = edges.remove(at)
      radius = edge.radius.to_fixed(2)
      path.add("A{radius} {radius} 0 0 {Int(edge.is_clockwise)} {written(edge.to)}")
      pen = edge.to
    }

    path.add("Z")
  }

  path
}

fn written(point: Vector) -> Text { "{point.x.to_fixed(2)} {point.y.to_fixed(2)}" }

test "a platter inside another makes a disc, and a ring whose hole runs the other way" {
  outlines = trace_regions([
    Platter { slot: 0, center: Vector { x: 5.0, y: 5.0 }, radius: 3.0 },
    Platter { slot: 1, center: Vector { x: 5.0, y: 5.0 }, radius: 1.0 },
  ])

  expect outlines.map(outline => (outline.combo.bits, outline.path.replace(".00", ""))) == [
    (1, "M8 5A3 3 0 0 1 2 5A3 3 0 0 1 8 5ZM4 5A1 1 0 0 0 6 5A1 1 0 0 0 4 5Z"),
    (3, "M6 5A1 1 0 0 1 4 5A1 1 0 0 1 6 5Z"),
  ]
}

test "platters that coincide make no region between them, even where a third crosses both" {
  outlines = trace_regions([
    Platter { slot: 0, center: Vector { x: 500.0, y: 300.0 }, radius: 170.0 },
    Platter { slot: 1, center: Vector { x: 300.0, y: 200.0 }, radius: 190.0 },
    Platter { slot: 2, center: Vector { x: 500.0, y: 300.0 }, radius: 170.0 },
  ])

  expect outlines.map(outline => outline.combo.slots()) == [[1], [0, 2], [0, 1, 2]]
  expect outlines.all(outline => outline.path.split('M').list().size == 2)
}
