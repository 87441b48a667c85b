// Lays out a building as a diagram. The entrances are at the top, and each row is one passage
// further in.
import ../../share/passage { Passage }
import ../../share/plan { Plan }

pub const box_width = 132
pub const box_height = 40
pub const marker_radius = 14
pub const flag_radius = 11

const column_width = 148
const row_height = 108
const margin = 56
const spread = 56  // Between passages that join the same two places.

pub data Point { x: Int, y: Int }

// A passage is drawn as a curve through these three points, with its marker on the middle one.
pub data Line { passage: Passage, start: Point, middle: Point, end: Point }

pub data Diagram { width: Int, height: Int, centres: Map<Text, Point>, lines: List<Line> }

pub fn lay_out(plan: Plan) -> Diagram {
  rows = rows_of(plan)
  width = max(rows.map(row => row.size).max() else 0, 3) * column_width
  var centres = Map<Text, Point>()
  for depth, row in rows {
    left = left_edge(plan, row, centres, width)
    for i, id in row {
      centres[id] = Point {
        x: left + i * column_width + column_width / 2,
        y: margin + depth * row_height,
      }
    }
  }

  lines = plan.passages.map(passage => line_for(plan, centres, passage))
  Diagram { width, height: 2 * margin + max(rows.size - 1, 0) * row_height, centres, lines }
}

// Places that no entrance leads to come in rows of their own, after the rest.
fn rows_of(plan: Plan) -> List<List<Text>> {
  var rows = List<List<Text>>(), waiting = plan.places.map(place => place.id)
  var row = plan.places.filter(place => place.is_entrance()).map(place => place.id)
  while not waiting.is_empty() {
    if row.is_empty() { row.push(waiting[0]) }
    waiting.retain(id => not row.has(id))
    rows.push(row)

    var next = List<Text>()
    for id in row.flat_map(it => neighbours(plan, it)) {
      if waiting.has(id) and not next.has(id) { next.push(id) }
    }

    row = next
  }

  rows
}

fn neighbours(plan: Plan, id: Str) -> List<Text> {
  plan.passages.filter_map(it => if it.from == id {
    some(it.to)
  } else if it.to == id {
    some(it.from)
  } else {
    none
  })
}

// A row is centred under the places that lead to it, as far as the diagram's edges allow.
fn left_edge(plan: Plan, row: [Text], centres: Map<Text, Point>, width: Int) -> Int {
  above = row.flat_map(id => neighbours(plan, id)).filter_map(id => centres.get(id)?.x)
  middle = if above.is_empty() { width / 2 } else { above.sum() / above.size }
  row_width = row.size * column_width
  (middle - row_width / 2).clamp(0, width - row_width)
}

fn line_for(plan: Plan, centres: Map<Text, Point>, passage: Passage) -> Line {
  start = centres.get(passage.from) else panic("every place has been given a centre")
  end = centres.get(passage.to) else panic("every place has been given a centre")
  ends = [passage.from, passage.to]
  alongside = plan.passages.filter(it => ends.has(it.from) and ends.has(it.to))
  position = alongside.find(passage) else panic("a passage joins its own ends")

  // Within a row, the line dips to pass under the boxes between its ends.
  dip = if start.y == end.y { box_height } else { 0 }
  middle = Point {
    x: (start.x + end.x + (2 * position - alongside.size + 1) * spread) / 2,
    y: (start.y + end.y) / 2 + dip,
  }

  Line { passage, start, middle, end }
}

// For an SVG path's `d`.
pub fn Line.path(self) -> Text {
  (x, y) = (2 * @middle.x - (@start.x + @end.x) / 2, 2 * @middle.y - (@start.y + @end.y) / 2)
  "M {@start.x} {@start.y} Q {x} {y} {@end.x} {@end.y}"
}

// A flag sits on the shoulder of its passage's marker.
pub fn Line.flag(self) -> Point { Point { x: @middle.x + 19, y: @middle.y - 14 } }

// The names are 13 units high, so at this many pixels to a unit they're over 12 pixels.
const readable_scale = 0.95

// How far to zoom in for the names to be read, and the point to put in the middle of the frame,
// from 0 to 1 each way.
pub data Opening { zoom: F64, x: F64, y: F64 }

// Before any zoom, the whole diagram fits in the middle of a frame of this many pixels.
pub fn Diagram.opening(self, start: Point, frame_width: F64, frame_height: F64) -> Opening {
  scale = min(frame_width / F64(@width), frame_height / F64(@height))
  zoom = max(readable_scale / scale, 1.0)
  Opening {
    zoom,
    x: middle_for(F64(start.x) * scale, F64(@width) * scale, frame_width, zoom),
    y: middle_for(F64(start.y) * scale, F64(@height) * scale, frame_height, zoom),
  }
}

// As near to `wanted` as it can be while the diagram, which is `size` long, still fills the frame.
fn middle_for(wanted: F64, size: F64, frame: F64, zoom: F64) -> F64 {
  leeway = max(size - frame / zoom, 0.0) / 2.0
  0.5 + (wanted - size / 2.0).clamp(-leeway, leeway) / frame
}
