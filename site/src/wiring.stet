// Where the wiring diagram puts its boxes and wires. The boxes fill a grid a column at a time, in
// the order of their numbers, so that the wires run from left to right.
//
// Between two columns is a channel, where each source that needs one has an upright lane. A source
// that skips a column has a level track too, above the boxes or below them. Each wire has its own
// terminal. So wires from different sources may cross but never overlap, and none meets a box on
// its way.
import ./office { Office, System }

// The sample office fills a board of this size, whose corner is above and left of its first box.
pub const board_width = 372
pub const board_height = 148
pub const margin = 4
pub const top_margin = 14

pub const row_height = 36

const rows = 3
const row_pitch = 47
const narrowest_box = 70
const narrowest_channel = 28
const lane_spacing = 6
const arrow_room = 10

pub data Point { x: Int, y: Int }

pub data Frame { key system: System, x: Int, y: Int, width: Int, height: Int }

// It has a junction wherever it parts from another wire out of the same source.
pub data Wire { from: System, key to: System, points: List<Point>, junctions: List<Point> = [] }

pub data Layout { frames: List<Frame>, wires: List<Wire>, width: Int, height: Int }

// A box's place in the grid. One with many wires in spans more rows, to have a terminal for each.
data Cell { system: System, column: Int, row: Int, span: Int }

data Link { from: Cell, to: Cell }

type Course = straight_down | round_the_side | straight_across | to_next_column | by_track

// `lanes` has the sources that turn in the channel to its right.
data Column { x: Int, width: Int, lanes: List<System> }

data Grid { links: List<Link>, columns: List<Column>, tracks: List<System> }

pub fn Layout.new(office: Office) -> Layout {
  cells = cells_of(office)
  grid = Grid(office, cells)
  routed = grid.links.map(link => {
    Wire { from: link.from.system, to: link.to.system, points: grid.route(link) }
  })

  last = grid.columns[grid.columns.size - 1]
  right = last.x + last.width + last.lanes.size * lane_spacing
  bottom = max(rows_height(rows), track_y(grid.tracks.size - 1))
  Layout {
    frames: cells.map(cell => grid.frame(cell)),
    wires: routed.map(wire => Wire { ..wire, junctions: junctions(wire, routed) }),
    width: margin + right + margin,
    height: top_margin + bottom + margin,
  }
}

fn rows_height(span: Int) -> Int { (span - 1) * row_pitch + row_height }

// The height at which wires leave a box whose top is in this row.
fn lead_y(row: Int) -> Int { row * row_pitch + row_height / 2 }

// The heights at which a wire that has turned may enter a box. They keep off every row's lead.
fn terminals(row: Int, span: Int) -> List<Int> {
  var heights = List<Int>()
  for spanned in row..row + span {
    if spanned > row {
      heights += [-29, -23, -18].map(offset => lead_y(spanned) + offset)
    }

    heights += [-12, -6, 6, 12].map(offset => lead_y(spanned) + offset)
  }

  heights
}

fn cells_of(office: Office) -> List<Cell> {
  var cells = List<Cell>(), column = 0, row = 0
  for listing in office.listings {
    // Three rows have 18 terminals. That's enough for 19 needs, since one then comes straight
    // across.
    var span = 1
    while span < rows and terminals(0, span).size < listing.needs.size { span += 1 }
    if row + span > rows {
      column += 1
      row = 0
    }

    cells.push(Cell { system: listing.system, column, row, span })
    row += span
  }

  cells
}

// The lettering differs from phone to phone, so this errs on the wide side.
fn box_width(label: Str) -> Int {
  var width = 2
  for letter in label.chars {
    width += match letter {
      ' ' | 'I' | 'i' | '.' => 4
      'M' | 'm' | 'W' | 'w' | '@' | '%' => 11
      '!'..='~' => 8
      else => 14
    }
  }

  max(width, narrowest_box)
}

fn Link.course(self) -> Course {
  match @to.column - @from.column {
    0 if @to.row == @from.row + @from.span => :straight_down
    0 => :round_the_side
    1 if @to.row <= @from.row < @to.row + @to.span => :straight_across
    1 => :to_next_column
    else => :by_track
  }
}

// Whether the wire has an upright run in the channel to the right of this column.
fn Link.turns_after(self, column: Int) -> Bool {
  match @course() {
    :straight_down | :straight_across => false
    :round_the_side | :to_next_column => column == @from.column
    :by_track => column == @from.column or column == @to.column - 1
  }
}

fn sources(links: [Link]) -> List<System> {
  var found = List<System>()
  for link in links {
    if not found.has(link.from.system) { found.push(link.from.system) }
  }

  found
}

fn Grid.new(office: Office, cells: [Cell]) -> Grid {
  links = cells.flat_map(from => {
    cells.filter(to => office.needs(to.system).has(from.system)).map(to => Link { from, to })
  })

  var columns = List<Column>(), x = 0
  for column, members in cells.chunks_by(cell => cell.column) {
    var width = 0
    for cell in members { width = max(width, box_width(office.label(cell.system))) }
    lanes = sources(links.filter(link => link.turns_after(column)))
    channel = max(narrowest_channel, lanes.size * lane_spacing + arrow_room)
    columns.push(Column { x, width, lanes })
    x += width + channel
  }

  tracks = sources(links.filter(link => link.course() == :by_track))
  Grid { links, columns, tracks }
}

fn Grid.frame(self, cell: Cell) -> Frame {
  column = @columns[cell.column]
  (y, height) = (cell.row * row_pitch, rows_height(cell.span))
  Frame { system: cell.system, x: column.x, y, width: column.width, height }
}

fn Grid.lane_x(self, after: Int, source: System) -> Int {
  column = @columns[after]
  lane = column.lanes.find(source) else panic("a source has a lane wherever it turns")
  column.x + column.width + (lane + 1) * lane_spacing
}

// Two tracks fit above the boxes. The rest go below, so that the boxes are what's seen first.
fn track_y(track: Int) -> Int {
  if track < 2 { track * 5 - 10 } else { rows_height(rows) + (track - 1) * lane_spacing }
}

// The height at which the wire comes to the last channel on its way.
fn Grid.approach_y(self, link: Link) -> Int {
  if link.course() != :by_track { return lead_y(link.from.row) }
  track_y(@tracks.find(link.from.system) else panic("a source that skips a column has a track"))
}

// Wires from above take terminals from the top, and the others from the bottom. The nearest lane
// takes the outermost, so that they don't cross.
fn Grid.terminal_y(self, link: Link) -> Int {
  heights = terminals(link.to.row, link.to.span)
  is_from_above = @approach_y(link) < heights[0]
  nearer = @links.count(other => {
    other.to == link.to
      and other.course() is :to_next_column | :by_track
      and (@approach_y(other) < heights[0]) == is_from_above
      and (other.from.column, other.from.row) > (link.from.column, link.from.row)
  })

  heights[if is_from_above { nearer } else { heights.size - 1 - nearer }]
}

fn Grid.route(self, link: Link) -> List<Point> {
  (from, to) = (@frame(link.from), @frame(link.to))
  lead = Point { x: from.x + from.width, y: lead_y(link.from.row) }
  top = Point { x: to.x + to.width / 2, y: to.y }
  if link.course() == :straight_down { return [Point { ..top, y: from.y + from.height }, top] }
  if link.course() == :straight_across { return [lead, Point { ..lead, x: to.x }] }

  var points: List<Point> = [lead]
  go_across(edit points, @lane_x(link.from.column, from.system))
  if link.course() == :round_the_side {
    go_upright(edit points, top.y - 7)
    go_across(edit points, top.x + 20)
    go_upright(edit points, top.y)
    return points
  }

  if link.course() == :by_track {
    go_upright(edit points, @approach_y(link))
    go_across(edit points, @lane_x(link.to.column - 1, from.system))
  }

  go_upright(edit points, @terminal_y(link))
  go_across(edit points, to.x)
  points
}

fn go_across(edit points: List<Point>, x: Int) {
  points.push(Point { x, y: points[points.size - 1].y })
}

fn go_upright(edit points: List<Point>, y: Int) {
  points.push(Point { x: points[points.size - 1].x, y })
}

fn junctions(wire: Wire, all: [Wire]) -> List<Point> {
  siblings = all.filter(other => other.from == wire.from)
  wire.points[1..wire.points.size - 1].filter(bend => {
    siblings.any(other => other.heading_at(bend) is some(way) and wire.heading_at(bend) != way)
  })
}

// The step by which the wire goes on from this point, if it comes here.
fn Wire.heading_at(self, point: Point) -> Point? {
  for at in 1..@points.size {
    (start, end) = (@points[at - 1], @points[at])
    if point != end
        and min(start.x, end.x) <= point.x <= max(start.x, end.x)
        and min(start.y, end.y) <= point.y <= max(start.y, end.y) {
      return Point { x: (end.x - start.x).clamp(-1, 1), y: (end.y - start.y).clamp(-1, 1) }
    }
  }

  none
}

// The wire as the `points` of an SVG polyline.
pub fn Wire.outline(self) -> Text { @points.map(point => "{point.x},{point.y}").join(" ") }
