import ./drills_and_offices { Shape, office_of, random_office }
import ./sample { sample_office }

// Every point along the wire, one unit apart.
fn trail(wire: Wire) -> List<Point> {
  var at = wire.points[0]
  var passed: List<Point> = [at]
  for next in wire.points {
    expect next.x == at.x or next.y == at.y
    while at != next {
      at = Point { x: at.x + (next.x - at.x).clamp(-1, 1), y: at.y + (next.y - at.y).clamp(-1, 1) }
      passed.push(at)
    }
  }

  passed
}

fn boxes_at(layout: Layout, point: Point) -> List<System> {
  var found = List<System>()
  for box in layout.frames {
    if 0 <= point.x - box.x <= box.width and 0 <= point.y - box.y <= box.height {
      found.push(box.system)
    }
  }

  found
}

fn expect_on_the_board(layout: Layout, x: Int, y: Int) {
  expect 0 < x + margin < layout.width and 0 < y + top_margin < layout.height
}

fn expect_boxes_apart(layout: Layout) {
  for place, one in layout.frames {
    expect_on_the_board(layout, one.x, one.y)
    expect_on_the_board(layout, one.x + one.width, one.y + one.height)
    for other in layout.frames[..place] {
      expect other.x + other.width < one.x or other.y + other.height < one.y
    }
  }
}

// Wires from different systems may cross, but never run together, and never meet at a bend.
fn crossings(layout: Layout) -> Int {
  var owners = Map<(Int, Int), System>(), met = Set<(Int, Int)>()
  for wire in layout.wires {
    var was_shared = false
    for point in trail(wire) {
      is_shared = owners.get_or_insert((point.x, point.y), wire.from) != wire.from
      expect not (is_shared and was_shared)
      if is_shared { met.add((point.x, point.y)) }
      was_shared = is_shared
    }
  }

  for wire in layout.wires {
    expect not wire.points.any(bend => met.has((bend.x, bend.y)))
  }

  met.size
}

fn expect_well_drawn(office: Office) {
  layout = Layout(office)
  expect layout.frames.map(box => box.system) == office.systems
  expect_boxes_apart(layout)
  for system in office.systems {
    expect layout.wires.filter(wire => wire.to == system).map(wire => wire.from)
      == office.needs(system)
  }

  // Each wire touches the edges of its own two boxes, and no other box.
  for wire in layout.wires {
    expect trail(wire).flat_map(point => boxes_at(layout, point)) == [wire.from, wire.to]
    for bend in wire.points { expect_on_the_board(layout, bend.x, bend.y) }
  }

  _ = crossings(layout)
}

test "the sample fills the board, with just one crossing, and a dot wherever a wire branches" {
  expect_well_drawn(sample_office)
  layout = Layout(sample_office)
  expect (layout.width, layout.height) == (board_width, board_height)
  expect (layout.wires.size, crossings(layout)) == (15, 1)
  dots = layout.wires.flat_map(wire => wire.junctions.map(dot => (dot.x, dot.y)))
  expect Set.of(dots) == Set.of([(76, 65), (82, 112), (180, 65), (186, 112), (278, 112)])
}

test "the extreme offices are well drawn" { expect_well_drawn(office_of(each(Shape.all))) }

test "any office is well drawn" (seed: u32) { expect_well_drawn(random_office(seed)) }
