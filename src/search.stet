// Finding the best way to each place in a building.
import ../share/limits { Limits }
import ../share/passage { Passage }
import ./fit { Barrier, Fit, barriers, judge }

// A passage, taken in one direction by one reader.
pub data Leg { passage: Passage, from: Text, to: Text, fit: Fit, barriers: List<Barrier> }

fn Leg.new(passage: Passage, from: Text, to: Text, limits: Limits) -> Leg {
  Leg { passage, from, to, fit: judge(passage, limits), barriers: barriers(passage, limits) }
}

// The best way to each place that has one, by the place's id.
pub type Ways = Map<Text, List<Leg>>

pub fn legs_of(passages: [Passage], limits: Limits) -> List<Leg> {
  passages.map(it => Leg(it, it.from, it.to, limits))
    + passages.map(it => Leg(it, it.to, it.from, limits))
}

// A way is as good as its worst leg.
pub fn fit_of(way: [Leg]) -> Fit {
  if way.any(leg => leg.fit == :blocked) { return :blocked }
  if way.any(leg => leg.fit == :unknown) { :unknown } else { :usable }
}

// The best way has the fewest barriers, then the fewest unmeasured passages, then the fewest of
// all.
fn cost(way: [Leg]) -> (Int, Int, Int) {
  (way.count(leg => leg.fit == :blocked), way.count(leg => leg.fit == :unknown), way.size)
}

// This is Bellman and Ford's search, which goes on until no leg improves any way.
pub fn best_ways(legs: [Leg], starts: [Text]) -> Ways {
  var ways = Ways()
  for start in starts { ways[start] = [] }

  while legs.any(leg => improves(ways, leg)) {
    for leg in legs {
      if improves(ways, leg) { ways[leg.to] = (ways.get(leg.from) else never) + [leg] }
    }
  }

  ways
}

// Whether the way to the leg's near end, and then the leg, beats the way to its far end.
fn improves(ways: Ways, leg: Leg) -> Bool {
  near = ways.get(leg.from) else return false
  far = ways.get(leg.to) else return true
  (so_far, more) = (cost(near), cost([leg]))
  (so_far.0 + more.0, so_far.1 + more.1, so_far.2 + more.2) < cost(far)
}
