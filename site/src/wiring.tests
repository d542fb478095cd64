// The routing is simple, and suits only some wirings. These tests say if a change outgrows it.
import ./sample { sample_office }

fn all_wires() -> List<Wire> {
  sample_office().systems.flat_map(it => wires_from(sample_office(), it))
}

// Every point along the wire, one unit apart.
fn trail(wire: Wire) -> List<Point> {
  var at = wire.points[0]
  var passed: List<Point> = [at]
  for next in wire.points {
    while at != next {
      at = at.moved((next.x - at.x).clamp(-1, 1), (next.y - at.y).clamp(-1, 1))
      passed.push(at)
    }
  }

  passed
}

fn box_at(point: Point) -> System? {
  sample_office().systems.first_where(system => {
    0 <= point.x - corner(sample_office(), system).x <= box_width
      and 0 <= point.y - corner(sample_office(), system).y <= box_height
  })
}

test "each wire touches the edges of its own two boxes, and no other box" {
  expect all_wires().size == 15
  for wire in all_wires() {
    expect trail(wire).filter_map(box_at) == [wire.from, wire.to]
  }
}

test "wires from different systems meet at just one crossing" {
  var meetings = 0
  for one in all_wires() {
    for other in all_wires() {
      if one.from.name_key < other.from.name_key {
        meetings += trail(one).count(point => trail(other).has(point))
      }
    }
  }

  expect meetings == 1
}
