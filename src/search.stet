// Finding the best way to each place in a building.
import ../share/limits { Limits }
import ../share/passage { Passage }
import ./fit { Barrier, Fit, barriers, has_barrier, is_true_fit, judge, stops_her, suits }

// A passage, taken in one direction by one reader.
pub data Leg { passage: Passage, from: Text, to: Text, fit: Fit, barriers: List<Barrier> }

pub fn Leg.new(passage: Passage, from: Text, to: Text, limits: Limits) -> Leg {
  Leg { passage, from, to, fit: judge(passage, limits), barriers: barriers(passage, limits) }
}

// The best way to each place that has one, by the place's id.
pub type Ways = Map<Text, List<Leg>>

pub fn legs_of(passages: [Passage], limits: Limits) -> List<Leg> {
  claim every leg in result { is_true_leg(leg, passages, limits) }
  claim every it in passages {
    result.has(Leg(it, it.from, it.to, limits)) and result.has(Leg(it, it.to, it.from, limits))
  }

  passages.map(it => Leg(it, it.from, it.to, limits))
    + passages.map(it => Leg(it, it.to, it.from, limits))
}

// A way is as good as its worst leg.
pub fn fit_of(way: [Leg]) -> Fit {
  if way.any(leg => leg.fit == :blocked) { return :blocked }
  if way.any(leg => leg.fit == :unknown) { :unknown } else { :usable }
}

// The best way has the fewest barriers, then the fewest unmeasured passages, then the fewest of
// all.
fn cost(way: [Leg]) -> (Int, Int, Int) {
  (way.count(leg => leg.fit == :blocked), way.count(leg => leg.fit == :unknown), way.size)
}

// This is Bellman and Ford's search, which goes on until no leg improves any way.
pub fn best_ways(legs: [Leg], starts: [Text]) -> Ways {
  claim are_sound(result, legs, starts)
  claim every leg in legs { not improves(result, leg) }

  var ways = Map.of(starts, start => (start, List<Leg>()))
  while legs.any(leg => improves(ways, leg)) {
    invariant are_sound(ways, legs, starts)

    for leg in legs {
      invariant are_sound(ways, legs, starts)

      if improves(ways, leg) { ways[leg.to] = (ways.get(leg.from) else never) + [leg] }
    }
  }

  ways
}

// Whether the way to the leg's near end, and then the leg, beats the way to its far end.
pub fn improves(ways: Ways, leg: Leg) -> Bool {
  near = ways.get(leg.from) else return false
  far = ways.get(leg.to) else return true
  (so_far, more) = (cost(near), cost([leg]))
  (so_far.0 + more.0, so_far.1 + more.1, so_far.2 + more.2) < cost(far)
}

// ## What's proved

// Each leg begins where the one before it ended, from one of the starts to `goal`.
pub spec fn leads_to(way: [Leg], starts: [Text], goal: Text) -> Bool {
  if way.is_empty() { return starts.has(goal) }
  starts.has(way[0].from)
    and way[way.size - 1].to == goal
    and every i in 1..way.size { way[i - 1].to == way[i].from }
}

spec fn are_sound(ways: Ways, legs: [Leg], starts: [Text]) -> Bool {
  (every start in starts { ways.get(start) is some(way) and way.is_empty() })
    and every place, way in ways {
      leads_to(way, starts, place) and every leg in way { legs.has(leg) }
    }
}

// The leg goes through one of these passages, from one of its ends to the other.
pub spec fn is_real(leg: Leg, passages: [Passage]) -> Bool {
  ends = (leg.passage.from, leg.passage.to)
  passages.has(leg.passage) and (ends == (leg.from, leg.to) or ends == (leg.to, leg.from))
}

// All that the leg says of its passage is so, and it leaves out none of its barriers.
pub spec fn is_true_leg(leg: Leg, passages: [Passage], limits: Limits) -> Bool {
  opaque

  is_real(leg, passages)
    and is_true_fit(leg.fit, leg.passage, limits)
    and every it: Barrier { leg.barriers.has(it) == has_barrier(leg.passage, limits, it) }
}

// A way through these passages, whether or not she could manage it.
pub spec fn is_way(way: [Leg], passages: [Passage], starts: [Text], goal: Text) -> Bool {
  leads_to(way, starts, goal) and every leg in way { is_real(leg, passages) }
}

// What a way asks of her: its barriers, then its unmeasured passages, then all of its passages.
pub spec fn trouble(way: [Leg], limits: Limits) -> (Int, Int, Int) {
  (
    way.count(leg => stops_her(leg.passage, limits)),
    way.count(leg => not stops_her(leg.passage, limits) and not suits(leg.passage, limits)),
    way.size,
  )
}

pub spec fn is_usable_way(
  way: [Leg],
  passages: [Passage],
  limits: Limits,
  starts: [Text],
  goal: Text,
) -> Bool {
  leads_to(way, starts, goal)
    and every leg in way { is_real(leg, passages) and suits(leg.passage, limits) }
}

// If there's any usable way at all, the best one is usable.
pub proof fn finds_usable(
  way: [Leg],
  passages: [Passage],
  limits: Limits,
  starts: [Text],
  goal: Text,
) {
  require is_usable_way(way, passages, limits, starts, goal)
  claim best_ways(legs_of(passages, limits), starts).get(goal) is some(best)
    and fit_of(best) == :usable

  last = way.last() else return
  finds_usable(way[..way.size - 1], passages, limits, starts, last.from)
  prove legs_of(passages, limits).has(Leg(last.passage, last.from, last.to, limits))
}

pub proof fn finds_best(
  way: [Leg],
  passages: [Passage],
  limits: Limits,
  starts: [Text],
  goal: Text,
) {
  require is_way(way, passages, starts, goal)
  claim best_ways(legs_of(passages, limits), starts).get(goal) is some(best)
    and cost(best) <= trouble(way, limits)

  last = way.last() else return
  finds_best(way[..way.size - 1], passages, limits, starts, last.from)
  prove legs_of(passages, limits).has(Leg(last.passage, last.from, last.to, limits))
}

pub proof fn cost_is_trouble(way: [Leg], passages: [Passage], limits: Limits) {
  require every leg in way { is_true_leg(leg, passages, limits) }
  claim cost(way) == trouble(way, limits)
}
