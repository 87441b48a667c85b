// Finding a reader's way. It's worked out here from her saved limits, which are never in an
// address.
import server/backend { User }
import ../share/limits { Limits }
import ../share/place { Place }
import ../share/plan { Plan, starts_of }
import ../share/report { Tally }
import ./access
import ./directions { Destination, Directions, destinations, directions_to }
import ./fit { Fit, is_true_fit, judge, suits }
import ./problems
import ./search { Leg, Visit, is_real, leads_to }
import ./state { State }

// It has the plan that it was worked out from, so that the page never mixes two versions.
pub data Guide {
  limits: Limits,
  plan: Plan,
  passage_fits: Map<Text, Fit>,
  reported: Set<Text>,  // The ids of the plan's reported passages.
  destinations: List<Destination>,
  directions: Directions?,
  tallies: Map<Text, List<Tally>>,  // For each passage in `directions`, by its id.
}

// Gives none to someone who has no limits saved. `from` and `to` are the ids of places.
export query find(user: User?, db: State, id: Text, from: Text?, to: Text?) -> Guide? by anyone {
  // It's for her own saved limits, and she gets one whenever she has saved any.
  claim succeeds and every own: Limits {
    (result?.limits == own)
      == (user is some(reader) and access.has_limits_in_force(db, reader.id, own))
  }

  claim if succeeds and result is some(guide) {
    access.is_plan_of(guide.plan, db, id)
      and answers(guide, problems.reported_in(db.reports, guide.plan), from, to)
      and marks_each_passage(guide)
  }

  // She's never sent where she can't go.
  claim if succeeds and result is some(guide) and guide.directions is some(found) {
    found.fit != :usable
      or (to is some(goal) and is_usable_as_saved(found.legs, db, id, guide.limits, from, goal))
  }

  // Whatever limits were saved for her, by this release or an earlier one.
  claim if succeeds and result?.directions is some(found) and found.fit == :usable {
    every leg in found.legs {
      if leg.passage.readings.slope is some(slope) { slope.amount <= 30 }
    }
  }

  // She's never given a plain "Yes" for a way that someone has warned of.
  claim if succeeds and result?.directions is some(found) {
    found.is_reported == any leg in found.legs { problems.is_reported(db.reports, leg.passage.id) }
  }

  // The diagram is told of just the reported passages, on her way or off it.
  claim if succeeds and result is some(guide) {
    every passage in guide.plan.passages {
      guide.reported.has(passage.id) == problems.is_reported(db.reports, passage.id)
    }
  }

  limits = try access.own_limits(db, try user)
  plan = access.plan(db, id)
  starts = starts_of(plan, from)
  proof starts_where_she_may(plan, db, id, from)
  reported = problems.reported_in(db.reports, plan)
  visit = Visit { plan, limits, reported, starts }
  found = if to is some(goal) { directions_to(visit, goal) } else { none }
  Guide {
    limits,
    plan,
    passage_fits: Map.of(plan.passages, passage => (passage.id, judge(passage, limits))),
    reported,
    destinations: destinations(visit),
    directions: found,
    tallies: problems.tallies_on(db.reports, found),
  }
}

// ## What's proved

// With this, all that's proved in directions.stet holds for what she's sent.
spec fn answers(guide: Guide, reported: Set<Text>, from: Text?, to: Text?) -> Bool {
  visit = Visit {
    plan: guide.plan,
    limits: guide.limits,
    reported,
    starts: starts_of(guide.plan, from),
  }

  guide.destinations == destinations(visit) and match to {
    some(goal) => guide.directions == directions_to(visit, goal)
    none => guide.directions is none
  }
}

spec fn marks_each_passage(guide: Guide) -> Bool {
  guide.passage_fits.size == guide.plan.passages.size and every passage in guide.plan.passages {
    guide.passage_fits.get(passage.id) is some(told) and is_true_fit(told, passage, guide.limits)
  }
}

// The brief's rule, in terms of the saved rows and none of the code that reads them.
spec fn is_usable_as_saved(
  way: [Leg],
  db: State,
  building_id: Str,
  limits: Limits,
  from: Text?,
  goal: Text,
) -> Bool {
  start = way.first()?.from else goal
  may_start_at(start, db, building_id, from) and leads_to(way, [start], goal) and every leg in way {
    access.is_passage_of(leg.passage, db, building_id)
      and is_real(leg, [leg.passage])
      and suits(leg.passage, limits)
  }
}

// The place that she chose, if the building has it, or else any of the building's entrances.
spec fn may_start_at(place_id: Str, db: State, building_id: Str, from: Text?) -> Bool {
  if from is some(chosen) and db.places.row(chosen)?.building_id == building_id {
    return place_id == chosen
  }

  db.places.row(place_id) is some(place)
    and place.building_id == building_id
    and place.details.kind == :entrance
}

// If the saved rows have a usable way for her, she's sent one.
pub proof fn sends_a_usable_way(
  way: [Leg],
  reader: User,
  limits: Limits,
  db: State,
  id: Text,
  from: Text?,
  goal: Text,
) {
  require access.has_limits_in_force(db, reader.id, limits)
  require is_usable_as_saved(way, db, id, limits, from, goal)
  claim find(reader, db, id, from, goal)?.directions?.fit == :usable

  plan = access.plan(db, id)
  starts_where_she_may(plan, db, id, from)
  reported = problems.reported_in(db.reports, plan)
  visit = Visit { plan, limits, reported, starts: starts_of(plan, from) }
  directions.misses_no_usable_way(way, visit, goal)
}

proof fn starts_where_she_may(plan: Plan, db: State, building_id: Str, from: Text?) {
  require access.is_plan_of(plan, db, building_id)
  claim every id: Text {
    starts_of(plan, from).has(id) == may_start_at(id, db, building_id, from)
  }

  prove every id: Text {
    if db.places.row(id) is some(saved) and saved.building_id == building_id {
      plan.places.has(Place { id, details: saved.details })
    }
  }
}
