// What one reader is told about one building.
import ../share/passage { Passage }
import ../share/place { Place }
import ./fit { Fit, stops_her }
import ./search { Leg, Visit, Ways, best_ways, is_true_leg, leads_to, legs_of, way_to }

// `fit` is that of the best way there, or none if no passages lead there. `is_reported` says
// whether that way has a reported passage.
pub data Destination { place: Place, fit: Fit?, is_reported: Bool }

pub data Directions { fit: Fit, is_reported: Bool, legs: List<Leg>, other_barriers: List<Leg> }

pub fn destinations(visit: Visit) -> List<Destination> {
  claim result.map(it => it.place)
    == visit.plan.places.filter(place => not visit.starts.has(place.id))
  claim every it in result { it.fit == directions_to(visit, it.place.id)?.fit }

  claim every it in result {
    it.is_reported == (directions_to(visit, it.place.id)?.is_reported == true)
  }

  ways = best_ways(legs_of(visit), visit.starts)
  visit.plan.places.filter(place => not visit.starts.has(place.id)).map(place => Destination {
    place,
    fit: ways.get(place.id)?.fit(),
    is_reported: ways.get(place.id)?.is_reported() == true,
  })
}

// Gives none if no passages lead there.
pub fn directions_to(visit: Visit, goal: Text) -> Directions? {
  claim if result is some(found) and found.fit == :usable {
    search.is_usable_way(found.legs, visit, goal)
  }

  claim if result is some(found) { are_true_directions(found, visit, goal) }

  legs = legs_of(visit)
  ways = best_ways(legs, visit.starts)
  arrival = try ways.get(goal)
  fit = arrival.fit()
  way = way_to(ways, goal)
  prove every leg in way { is_true_leg(leg, visit) }
  proof search.cost_is_trouble(way, visit)
  in_her_way: List<Leg> = if fit == :blocked { first_barriers(legs, ways, goal) } else { [] }
  Directions {
    fit,
    is_reported: arrival.is_reported(),
    legs: way,
    other_barriers: in_her_way.filter(leg => not way.has(leg)),
  }
}

// The barriers at the edge of where she can get to, leaving out those that don't lead on to `goal`.
fn first_barriers(legs: [Leg], ways: Ways, goal: Text) -> List<Leg> {
  proved require not is_in_reach(ways, goal)
  proved require every leg in legs { not search.improves(ways, leg) }
  claim every leg in result { legs.has(leg) and leg.fit == :blocked }

  leads_to_goal = ways_beyond(legs, ways, goal)
  legs.filter(leg => is_in_reach(ways, leg.from) and leads_to_goal.has(leg.to))
}

// The ways back from `goal` that stay beyond where she can get to.
fn ways_beyond(legs: [Leg], ways: Ways, goal: Text) -> Ways {
  claim every place, _ in result { place == goal or not is_in_reach(ways, place) }

  beyond = legs.filter(leg => not is_in_reach(ways, leg.from) and not is_in_reach(ways, leg.to))
  best_ways(beyond, [goal])
}

fn is_in_reach(ways: Ways, place_id: Str) -> Bool {
  ways.get(place_id) is some(arrival) and arrival.fit() != :blocked
}

// ## What's proved

// Whatever the verdict, the way has no gaps, and each barrier that she's shown is really there.
pub spec fn are_true_directions(found: Directions, visit: Visit, goal: Text) -> Bool {
  leads_to(found.legs, visit.starts, goal)
    and (every leg in found.legs { is_true_leg(leg, visit) })
    and (found.fit == :blocked) == (any leg in found.legs { stops_her(leg.passage, visit.limits) })
    and found.is_reported == (any leg in found.legs { visit.reported.has(leg.passage.id) })
    and every leg in found.other_barriers { is_true_leg(leg, visit) and leg.fit == :blocked }
}

// She's never turned away from somewhere that she could have reached.
pub proof fn misses_no_usable_way(way: [Leg], visit: Visit, goal: Text) {
  require search.is_usable_way(way, visit, goal)
  claim directions_to(visit, goal)?.fit == :usable

  // Nothing on this way stops her or is unmeasured, and the best way is no worse.
  prove search.trouble(way, visit).blocked == 0
  prove search.trouble(way, visit).unmeasured == 0

  search.finds_best(way, visit, goal)
}

// She's told that no way has been surveyed only if there's none, and no way beats the one shown.
pub proof fn shows_the_best_way(way: [Leg], visit: Visit, goal: Text) {
  require search.is_way(way, visit, goal)
  claim directions_to(visit, goal) is some(found)
    and search.trouble(found.legs, visit) <= search.trouble(way, visit)

  search.finds_best(way, visit, goal)
  found = directions_to(visit, goal) else return
  search.cost_is_trouble(found.legs, visit)
}

// Whichever passages are reported, each place has the same verdict.
pub proof fn reports_change_no_verdict(visit: Visit, otherwise: Set<Text>, goal: Text) {
  spec other_visit = Visit { ..visit, reported: otherwise }
  claim directions_to(visit, goal)?.fit == directions_to(other_visit, goal)?.fit

  is_no_worse(visit, otherwise, goal)
  is_no_worse(other_visit, visit.reported, goal)
}

// The way that's found with one set of reports is still there to be found with another.
proof fn is_no_worse(visit: Visit, otherwise: Set<Text>, goal: Text) {
  spec other_visit = Visit { ..visit, reported: otherwise }
  claim if directions_to(visit, goal) is some(first) {
    directions_to(other_visit, goal) is some(second)
      and (first.fit != :usable or second.fit == :usable)
      and (first.fit == :blocked or second.fit != :blocked)
  }

  found = directions_to(visit, goal) else return
  shows_the_best_way(found.legs, other_visit, goal)
  if found.fit == :usable { misses_no_usable_way(found.legs, other_visit, goal) }
}

// If she's told that it's blocked, every way there meets one of the barriers that she's shown.
pub proof fn shows_what_cuts_her_off(way: [Leg], visit: Visit, goal: Text) {
  require search.is_way(way, visit, goal)
  claim if directions_to(visit, goal) is some(found) and found.fit == :blocked {
    any leg in way { is_shown_as_barrier(leg.passage, found) }
  }

  found = directions_to(visit, goal) else return
  if found.fit != :blocked { return }
  meets_a_first_barrier(way, 0, visit, goal)
}

spec fn is_shown_as_barrier(passage: Passage, found: Directions) -> Bool {
  any leg in found.legs + found.other_barriers { leg.passage == passage and leg.fit == :blocked }
}

// From its leg `at` on, a way meets one of the first barriers, unless it's already beyond them.
proof fn meets_a_first_barrier(way: [Leg], at: Int, visit: Visit, goal: Text) {
  spec legs = legs_of(visit)
  spec ways = best_ways(legs, visit.starts)

  require search.is_way(way, visit, goal), 0 <= at < way.size
  require not is_in_reach(ways, goal)

  claim ways_beyond(legs, ways, goal).has(way[at].from) or any leg in way {
    first_barriers(legs, ways, goal).has(Leg(leg.passage, leg.from, leg.to, visit))
  }

  decreases way.size - at

  if at + 1 < way.size { meets_a_first_barrier(way, at + 1, visit, goal) }

  leg = way[at]
  prove legs.has(Leg(leg.passage, leg.from, leg.to, visit))
  prove legs.has(Leg(leg.passage, leg.to, leg.from, visit))
}
