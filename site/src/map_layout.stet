// Lays out a building as a diagram. The entrances are at the top, and each row is one passage
// further in. So every passage joins a row to itself or to the next.
//
// Under each row is a strip for the markers, in which each passage keeps to a lane of its own.
// Lines only cross above or below that strip, so no marker or flag can be on another's line.
import ../../share/passage { Passage }
import ../../share/plan { Plan }

pub const box_width = 132
pub const box_height = 40
pub const marker_radius = 14
pub const flag_radius = 11

const column_width = 148
const margin = 56
const lane_width = 56
const strip_above = 30  // From a marker's centre to the top of the strip, with room for its flag.
const strip_below = 18

pub data Point { x: Int, y: Int }

// A passage is drawn through these points. It's in the strip from `entry` to `exit`, and has its
// marker at `middle`.
pub data Line {
  passage: Passage,
  start: Point,
  entry: Point,
  middle: Point,
  exit: Point,
  end: Point,
}

pub data Diagram { width: Int, height: Int, centres: Map<Text, Point>, lines: List<Line> }

// A place's row, and the x of its centre.
data Seat { depth: Int, x: Int }

// `start` is the upper end, or the left one if they're in the same row.
data Link { passage: Passage, start: Seat, end: Seat }

pub fn lay_out(plan: Plan) -> Diagram {
  rows = rows_of(plan)
  under = passages_under(plan, rows)
  width = max(
    max(rows.map(row => row.size).max() else 0, 3) * column_width,
    ((under.map(it => it.size).max() else 0) + 1) * lane_width,
  )

  var seats = Map<Text, Seat>()
  for depth, row in rows {
    left = left_edge(plan, row, seats, width)
    for i, id in row {
      seats[id] = Seat { depth, x: left + i * column_width + column_width / 2 }
    }
  }

  var centres = Map<Text, Point>(), lines = List<Line>(), y = margin
  for depth, row in rows {
    for id in row { centres[id] = Point { x: seat_of(seats, id).x, y } }
    (drawn, bottom) = strip(under[depth].map(it => link_for(seats, it)), y + box_height / 2, width)
    lines.append(drawn)
    y = bottom + box_height / 2
  }

  lowest = (centres.values() + lines.map(it => it.middle)).map(it => it.y).max() else margin
  Diagram { width, height: lowest + margin, centres, lines }
}

// Places that no entrance leads to come in rows of their own, after the rest.
fn rows_of(plan: Plan) -> List<List<Text>> {
  var rows = List<List<Text>>(), waiting = plan.places.map(place => place.id)
  var row = plan.places.filter(place => place.is_entrance()).map(place => place.id)
  while not waiting.is_empty() {
    if row.is_empty() { row.push(waiting[0]) }
    waiting.retain(id => not row.has(id))
    rows.push(row)

    var next = List<Text>()
    for id in row.flat_map(it => neighbours(plan, it)) {
      if waiting.has(id) and not next.has(id) { next.push(id) }
    }

    row = next
  }

  rows
}

fn neighbours(plan: Plan, id: Str) -> List<Text> {
  plan.passages.filter_map(it => if it.from == id {
    some(it.to)
  } else if it.to == id {
    some(it.from)
  } else {
    none
  })
}

// For each row, the passages whose upper end is in it.
fn passages_under(plan: Plan, rows: [List<Text>]) -> List<List<Passage>> {
  var depths = Map<Text, Int>()
  for depth, row in rows {
    for id in row { depths[id] = depth }
  }

  var under = rows.map(_ => List<Passage>())
  for passage in plan.passages {
    depth = [passage.from, passage.to].filter_map(id => depths.get(id)).min()
    under[depth else panic("every place is in a row")].push(passage)
  }

  under
}

// A row is centred under the places that lead to it, as far as the diagram's edges allow.
fn left_edge(plan: Plan, row: [Text], seats: Map<Text, Seat>, width: Int) -> Int {
  above = row.flat_map(id => neighbours(plan, id)).filter_map(id => seats.get(id)?.x)
  middle = if above.is_empty() { width / 2 } else { above.sum() / above.size }
  row_width = row.size * column_width
  (middle - row_width / 2).clamp(0, width - row_width)
}

fn seat_of(seats: Map<Text, Seat>, id: Str) -> Seat {
  seats.get(id) else panic("every place has been given a seat")
}

fn link_for(seats: Map<Text, Seat>, passage: Passage) -> Link {
  ends = [passage.from, passage.to].map(id => seat_of(seats, id)).sorted_by(it => (it.depth, it.x))
  Link { passage, start: ends[0], end: ends[1] }
}

fn Link.is_within_row(self) -> Bool { @start.depth == @end.depth }

// A marker is best just above the place that its passage leads down to.
fn Link.best_lane(self) -> Int {
  if @is_within_row() { (@start.x + @end.x) / 2 } else { @end.x }
}

// The lines under a row whose boxes end at `top`, and the y at which the next row's boxes begin.
fn strip(links: [Link], top: Int, width: Int) -> (List<Line>, Int) {
  in_order = links.sorted_by(it => (it.best_lane(), it.start.x))
  lanes = spread_out(in_order.map(it => it.best_lane()), width)
  var above = room_to_reach(0), below = room_to_reach(0)
  for i, link in in_order {
    above = max(above, room_to_reach(lanes[i] - join(link.start, lanes[i])))
    if not link.is_within_row() {
      below = max(below, room_to_reach(lanes[i] - join(link.end, lanes[i])))
    }
  }

  y = top + above + strip_above
  bottom = y + strip_below + below
  lines =
    List.filled_by(in_order.size, i => line_for(in_order[i], Point { x: lanes[i], y }, top, bottom))
  (lines, bottom)
}

// Moves each x about as little as it must to be a lane from the next, and from the diagram's edges.
fn spread_out(best: [Int], width: Int) -> List<Int> {
  var pushed_right = best.list(), pushed_left = best.list()
  for i in 1..best.size {
    pushed_right[i] = max(best[i], pushed_right[i - 1] + lane_width)
  }

  for i in reverse 1..best.size {
    pushed_left[i - 1] = min(best[i - 1], pushed_left[i] - lane_width)
  }

  List.filled_by(best.size, i => {
    halfway = (pushed_left[i] + pushed_right[i]).floor_div(2)
    halfway.clamp((i + 1) * lane_width, width - (best.size - i) * lane_width)
  })
}

// The x at which a line from `lane` meets the straight part of a box's edge.
fn join(seat: Seat, lane: Int) -> Int {
  reach = (box_width - box_height) / 2
  lane.clamp(seat.x - reach, seat.x + reach)
}

// Lines that go further sideways get more height, so that they can be told apart.
fn room_to_reach(sideways: Int) -> Int { min(10 + sideways.abs() / 4, 120) }

fn line_for(link: Link, middle: Point, top: Int, bottom: Int) -> Line {
  // Within a row, the line turns back up inside its lane.
  (turn, exit_y, end_y) = if link.is_within_row() {
    (20, middle.y - strip_above, top)
  } else {
    (0, middle.y + strip_below, bottom)
  }

  (entry, exit) = (
    Point { x: middle.x - turn, y: middle.y - strip_above },
    Point { x: middle.x + turn, y: exit_y },
  )
  Line {
    passage: link.passage,
    start: Point { x: join(link.start, entry.x), y: top },
    entry,
    middle,
    exit,
    end: Point { x: join(link.end, exit.x), y: end_y },
  }
}

// For an SVG path's `d`. It's upright at `entry` and `exit`.
pub fn Line.path(self) -> Text {
  [
    "M {@start.x} {@start.y}",
    "Q {@entry.x} {(@start.y + 4 * @entry.y) / 5} {@entry.x} {@entry.y}",
    "Q {@entry.x} {@middle.y} {@middle.x} {@middle.y}",
    "Q {@exit.x} {@middle.y} {@exit.x} {@exit.y}",
    "Q {@exit.x} {(4 * @exit.y + @end.y) / 5} {@end.x} {@end.y}",
  ].join(" ")
}

// A flag sits on the shoulder of its passage's marker.
pub fn Line.flag(self) -> Point { Point { x: @middle.x + 19, y: @middle.y - 14 } }

// The names are 13 units high, so at this many pixels to a unit they're over 12 pixels.
const readable_scale = 0.95

// How far to zoom in for the names to be read, and the point to put in the middle of the frame,
// from 0 to 1 each way.
pub data Opening { zoom: F64, x: F64, y: F64 }

// Before any zoom, the whole diagram fits in the middle of a frame of this many pixels.
pub fn Diagram.opening(self, start: Point, frame_width: F64, frame_height: F64) -> Opening {
  scale = min(frame_width / F64(@width), frame_height / F64(@height))
  zoom = max(readable_scale / scale, 1.0)
  Opening {
    zoom,
    x: middle_for(F64(start.x) * scale, F64(@width) * scale, frame_width, zoom),
    y: middle_for(F64(start.y) * scale, F64(@height) * scale, frame_height, zoom),
  }
}

// As near to `wanted` as it can be while the diagram, which is `size` long, still fills the frame.
fn middle_for(wanted: F64, size: F64, frame: F64, zoom: F64) -> F64 {
  leeway = max(size - frame / zoom, 0.0) / 2.0
  0.5 + (wanted - size / 2.0).clamp(-leeway, leeway) / frame
}
