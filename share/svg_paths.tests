// Lets a test measure the lines that the diagram draws.

pub data Spot { x: F64, y: F64 }

// Spots along an SVG path of absolute M, L and Q commands, which are close enough together to be
// joined by straight lines.
pub fn spots_along(path: Str) -> List<Spot> {
  var spots = List<Spot>()
  words = path.words().list()
  for i, word in words {
    if word is "M" | "L" { spots.push(spot_at(words, i + 1)) }
    if word != "Q" { continue }
    (start, control, end) = (spots.last() else never, spot_at(words, i + 1), spot_at(words, i + 3))
    for step in 1..=32 {
      part = F64(step) / 32.0
      spots.push(between(between(start, control, part), between(control, end, part), part))
    }
  }

  spots
}

fn spot_at(words: [Str], i: Int) -> Spot {
  Spot { x: words[i].to_float() else never, y: words[i + 1].to_float() else never }
}

fn between(a: Spot, b: Spot, part: F64) -> Spot {
  Spot { x: a.x + (b.x - a.x) * part, y: a.y + (b.y - a.y) * part }
}

pub fn Spot.distance(self, other: Spot) -> F64 { (@x - other.x).hypot(@y - other.y) }

pub fn Spot.distance_from_line(self, line: [Spot]) -> F64 {
  var least = @distance(line[0])
  for i in 1..line.size {
    (a, b) = (line[i - 1], line[i])
    if a == b { continue }
    part = ((@x - a.x) * (b.x - a.x) + (@y - a.y) * (b.y - a.y)) / (a.distance(b) * a.distance(b))
    least = min(least, @distance(between(a, b, part.clamp(0.0, 1.0))))
  }

  least
}
