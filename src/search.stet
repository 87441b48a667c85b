// Finding the best way to each place in a building.
import ../share/limits { Limits }
import ../share/passage { Passage }
import ../share/plan { Plan }
import ./fit { Barrier, Fit, barriers, has_barrier, is_true_fit, judge, stops_her, suits }

// One reader's visit to a building, which is all that her ways there depend on.
pub data Visit {
  plan: read Plan,
  limits: Limits,
  reported: read Set<Text>,  // The ids of the reported passages.
  starts: [Text],            // The ids of the places where she may start.
}

// A passage, taken in one direction by one reader.
pub data Leg {
  passage: Passage,
  from: Text,
  to: Text,
  fit: Fit,
  barriers: List<Barrier>,
  is_reported: Bool,
}

pub fn Leg.new(passage: Passage, from: Text, to: Text, visit: Visit) -> Leg {
  Leg {
    passage,
    from,
    to,
    fit: judge(passage, visit.limits),
    barriers: barriers(passage, visit.limits),
    is_reported: visit.reported.has(passage.id),
  }
}

// How many of a way's passages are of each sort. Costs are compared field by field, so the best way
// has the fewest blocked, then the fewest unmeasured, then the fewest reported, then the fewest of
// all.
pub data Cost { blocked: Size = 0, unmeasured: Size = 0, reported: Size = 0, all: Size = 0 }

Cost is Ordered

// How the best way to a place ends. At a start there's no `last_leg`.
pub data Arrival { cost: Cost, last_leg: Leg? }

// A way is as good as its worst leg.
pub fn Arrival.fit(self) -> Fit {
  if @cost.blocked > 0 { return :blocked }
  if @cost.unmeasured > 0 { :unknown } else { :usable }
}

pub fn Arrival.is_reported(self) -> Bool { @cost.reported > 0 }

// Each place that has a way, by its id.
pub type Ways = Map<Text, Arrival>

pub fn legs_of(visit: Visit) -> List<Leg> {
  claim every leg in result { is_true_leg(leg, visit) }
  claim every it in visit.plan.passages {
    result.has(Leg(it, it.from, it.to, visit)) and result.has(Leg(it, it.to, it.from, visit))
  }

  visit.plan.passages.map(it => Leg(it, it.from, it.to, visit))
    + visit.plan.passages.map(it => Leg(it, it.to, it.from, visit))
}

// A leg to a place that has no way yet, and the cost of getting there by it.
data Exit { leg: Leg, cost: Cost }

// This is Dijkstra's search, which takes the cheapest exit until there's none left.
pub fn best_ways(legs: [Leg], starts: [Text]) -> Ways {
  claim terminates
  claim never panics
  claim are_sound(result, legs, starts) and are_linked(result)
  claim every leg in legs { not improves(result, leg) }

  var ways = Map.of(starts, start => (start, Arrival { cost: Cost {}, last_leg: none }))
  var exits =
    legs.filter(leg => ways.has(leg.from) and not ways.has(leg.to)).map(leg => Exit(leg, Cost {}))

  loop {
    invariant are_sound(ways, legs, starts) and are_linked(ways)
    invariant every _, it in ways { is_under(it.cost, ways.size) }
    invariant every it in exits { legs.has(it.leg) and is_exit(it, ways) }
    invariant every leg in legs {
      if improves(ways, leg) {
        any it in exits { it.leg == leg }
      }
    }

    invariant every it in exits {
      every _, arrival in ways { arrival.cost <= it.cost }
    }

    decreases legs.count(leg => not ways.has(leg.to))

    next = exits.min_by(it => it.cost) else return ways
    place = next.leg.to
    ways[place] = Arrival { cost: next.cost, last_leg: next.leg }
    onward = legs.filter(leg => leg.from == place and not ways.has(leg.to))
    exits.retain(it => it.leg.to != place)
    exits.append(onward.map(leg => Exit(leg, next.cost)))
  }
}

fn Exit.new(leg: Leg, so_far: Cost) -> Exit {
  proved require is_under(so_far, Size.max_items())

  var total = Cost { ..so_far, all: so_far.all + 1 }
  if leg.fit == :blocked { total.blocked += 1 }
  if leg.fit == :unknown { total.unmeasured += 1 }
  if leg.is_reported { total.reported += 1 }
  Exit { leg, cost: total }
}

// Follows the last legs back from `goal` to a start.
pub fn way_to(ways: Ways, goal: Text) -> List<Leg> {
  proved require are_linked(ways) and ways.has(goal)
  claim terminates
  claim never panics
  spec start = result.first()?.from else goal
  claim ways.get(start) is some(first) and first.last_leg is none
  claim leads_to(result, [start], goal) and ways.get(goal)?.cost.trouble() == marked_trouble(result)
  claim every leg in result { ways.get(leg.to)?.last_leg == leg }

  var way = List<Leg>(), place = copy goal
  while ways.get(place)?.last_leg is some(leg) {
    invariant leads_to(way, [place], goal)
    invariant every it in way { ways.get(it.to)?.last_leg == it }
    invariant ways.get(place) is some(here)
      and ways.get(goal) is some(end)
      and end.cost.trouble() == plus(here.cost, way)
    decreases ways.get(place)?.cost.all else 0

    way.insert(0, leg)
    place = leg.from
  }

  way
}

// ## What's proved

// Each leg begins where the one before it ended, from one of the starts to `goal`.
pub spec fn leads_to(way: [Leg], starts: [Text], goal: Text) -> Bool {
  if way.is_empty() { return starts.has(goal) }
  starts.has(way[0].from)
    and way[way.size - 1].to == goal
    and every i in 1..way.size { way[i - 1].to == way[i].from }
}

// A Cost, as a proof counts it. Its sums may be of any size, which Stet allows only in a spec type.
pub spec data Trouble { blocked: Int, unmeasured: Int, reported: Int, all: Int }

Trouble is Ordered

pub spec fn Cost.trouble(self) -> Trouble {
  Trouble { blocked: @blocked, unmeasured: @unmeasured, reported: @reported, all: @all }
}

// It goes by what the legs say of themselves, where `trouble` goes by their passages.
spec fn marked_trouble(way: [Leg]) -> Trouble {
  Trouble {
    blocked: way.count(leg => leg.fit == :blocked),
    unmeasured: way.count(leg => leg.fit == :unknown),
    reported: way.count(leg => leg.is_reported),
    all: way.size,
  }
}

spec fn is_under(total: Cost, limit: Int) -> Bool {
  total.blocked < limit
    and total.unmeasured < limit
    and total.reported < limit
    and total.all < limit
}

spec fn plus(so_far: Cost, way: [Leg]) -> Trouble {
  more = marked_trouble(way)
  Trouble {
    blocked: so_far.blocked + more.blocked,
    unmeasured: so_far.unmeasured + more.unmeasured,
    reported: so_far.reported + more.reported,
    all: so_far.all + more.all,
  }
}

// Whether the way to the leg's near end, and then the leg, beats the way to its far end.
pub spec fn improves(ways: Ways, leg: Leg) -> Bool {
  near = ways.get(leg.from) else return false
  far = ways.get(leg.to) else return true
  plus(near.cost, [leg]) < far.cost.trouble()
}

spec fn is_exit(it: Exit, ways: Ways) -> Bool {
  not ways.has(it.leg.to)
    and ways.get(it.leg.from) is some(near)
    and plus(near.cost, [it.leg]) == it.cost.trouble()
}

spec fn are_sound(ways: Ways, legs: [Leg], starts: [Text]) -> Bool {
  (every start in starts {
    ways.get(start) is some(arrival) and arrival.last_leg is none
  })
    and every place, arrival in ways {
      if arrival.last_leg is some(leg) { legs.has(leg) } else { starts.has(place) }
    }
}

// Each place costs just what its last leg adds to the place before it.
pub spec fn are_linked(ways: Ways) -> Bool {
  every place, arrival in ways {
    match arrival.last_leg {
      none => arrival.cost == Cost {}
      some(leg) => leg.to == place
        and ways.get(leg.from) is some(near)
        and plus(near.cost, [leg]) == arrival.cost.trouble()
    }
  }
}

// The leg goes through one of these passages, from one of its ends to the other.
pub spec fn is_real(leg: Leg, passages: [Passage]) -> Bool {
  ends = (leg.passage.from, leg.passage.to)
  passages.has(leg.passage) and (ends == (leg.from, leg.to) or ends == (leg.to, leg.from))
}

// All that the leg says of its passage is so, and it leaves out none of its barriers.
pub spec fn is_true_leg(leg: Leg, visit: Visit) -> Bool {
  opaque

  is_real(leg, visit.plan.passages)
    and is_true_fit(leg.fit, leg.passage, visit.limits)
    and leg.is_reported == visit.reported.has(leg.passage.id)
    and every it: Barrier {
      leg.barriers.has(it) == has_barrier(leg.passage, visit.limits, it)
    }
}

// A way through the building, whether or not she could manage it.
pub spec fn is_way(way: [Leg], visit: Visit, goal: Text) -> Bool {
  leads_to(way, visit.starts, goal) and every leg in way { is_real(leg, visit.plan.passages) }
}

// What a way asks of her: its blocked passages, then its unmeasured ones, then its reported ones,
// then all of them.
pub spec fn trouble(way: [Leg], visit: Visit) -> Trouble {
  Trouble {
    blocked: way.count(leg => stops_her(leg.passage, visit.limits)),
    unmeasured: way.count(
      leg => not stops_her(leg.passage, visit.limits) and not suits(leg.passage, visit.limits)
    ),
    reported: way.count(leg => visit.reported.has(leg.passage.id)),
    all: way.size,
  }
}

pub spec fn is_usable_way(way: [Leg], visit: Visit, goal: Text) -> Bool {
  leads_to(way, visit.starts, goal) and every leg in way {
    is_real(leg, visit.plan.passages) and suits(leg.passage, visit.limits)
  }
}

// If there's any way at all, the search finds one that's no more trouble.
pub proof fn finds_best(way: [Leg], visit: Visit, goal: Text) {
  require is_way(way, visit, goal)
  claim best_ways(legs_of(visit), visit.starts).get(goal) is some(best)
    and best.cost.trouble() <= trouble(way, visit)

  last = way.last() else return
  finds_best(way[..way.size - 1], visit, last.from)
  prove legs_of(visit).has(Leg(last.passage, last.from, last.to, visit))
}

pub proof fn cost_is_trouble(way: [Leg], visit: Visit) {
  require every leg in way { is_true_leg(leg, visit) }
  claim marked_trouble(way) == trouble(way, visit)
}
