// Where the wiring diagram puts its boxes and wires. The boxes fill a grid a column at a time, in
// the order of their numbers, so that the wires run from left to right.
import ./office { Office, System }

pub const box_width = 70
pub const box_height = 36

const rows = 3
const column_pitch = 98
const row_pitch = 47

// Wires into the same box are this far apart, and so are upright runs between two columns.
const terminal_spacing = 10
const lane_spacing = 8

pub data Point { x: Int, y: Int }

// It has a junction if it branches off the lead that comes out of its source's side.
pub data Wire { from: System, key to: System, points: List<Point>, junction: Point? = none }

fn column(office: Office, system: System) -> Int { (office.number(system) - 1) / rows }

fn row(office: Office, system: System) -> Int { (office.number(system) - 1) % rows }

// The top left corner of the system's box.
pub fn corner(office: Office, system: System) -> Point {
  Point { x: column(office, system) * column_pitch, y: row(office, system) * row_pitch }
}

fn Point.moved(self, right: Int, down: Int) -> Point { Point { x: @x + right, y: @y + down } }

// One wire for each system that needs this one.
pub fn wires_from(office: Office, source: System) -> List<Wire> {
  office.systems
    .filter(system => office.needs(system).has(source))
    .map(system => route(office, source, system))
}

fn route(office: Office, from: System, to: System) -> Wire {
  match column(office, to) - column(office, from) {
    0 => straight_down(office, from, to)
    1 => to_next_column(office, from, to)
    else => over_the_top(office, from, to)
  }
}

fn top_terminal(office: Office, system: System) -> Point {
  corner(office, system).moved(box_width / 2, 0)
}

fn straight_down(office: Office, from: System, to: System) -> Wire {
  Wire {
    from,
    to,
    points: [top_terminal(office, from).moved(0, box_height), top_terminal(office, to)],
  }
}

fn over_the_top(office: Office, from: System, to: System) -> Wire {
  (start, end) = (top_terminal(office, from), top_terminal(office, to))
  bend = start.moved(0, -terminal_spacing)
  Wire { from, to, points: [start, bend, Point { x: end.x, y: bend.y }, end] }
}

// Each row has a lane of its own, so wires from different sources may cross but never overlap.
fn to_next_column(office: Office, from: System, to: System) -> Wire {
  start = corner(office, from).moved(box_width, box_height / 2)
  end = corner(office, to)
    .moved(0, box_height / 2 + (row(office, from) - row(office, to)) * terminal_spacing)
  if row(office, from) == row(office, to) { return Wire { from, to, points: [start, end] } }

  junction = start.moved(row(office, from) * lane_spacing + 1, 0)
  Wire { from, to, points: [start, junction, Point { x: junction.x, y: end.y }, end], junction }
}

// The wire as the `points` of an SVG polyline.
pub fn Wire.outline(self) -> Text { @points.map(point => "{point.x},{point.y}").join(" ") }
