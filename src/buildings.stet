// The buildings in the guide.
import calls { Edit, Seen }
import text_search
import server/backend { Staff, Tx, User }
import server/store
import ../share/building { BuildingDetails, Search }
import ../share/limits { Limits }
import ../share/plan { Plan, starts_of }
import ./access
import ./directions
import ./fit { Fit }
import ./problems
import ./rows { BuildingIndexes, Reports, SavedBuilding }
import ./search { Visit }
import ./state { State }

pub data ListedBuilding {
  key id: Text,
  details: BuildingDetails,
  unmeasured_count: Int,
  fits: List<Fit?>,     // One for each destination, if the user has saved her limits.
  usable_count: Int,    // How many of those she can get to.
  reported_count: Int,  // How many of those are by a way with a reported passage.
}

// `next` is what to pass as `after` for the following page, if there is one.
pub data BuildingPage { buildings: List<ListedBuilding>, next: Text? }

const page_size = 24

export query list(user: User?, db: State, search: Search, after: Text?) -> BuildingPage by anyone {
  claim succeeds and every it in result.buildings {
    own = if user is some(reader) { access.own_limits(db, reader) } else { none }
    db.buildings.row(it.id)?.details == it.details
      and sums_up(it, access.plan(db, it.id), db.reports, own)
  }

  limits = if user is some(known) { access.own_limits(db, known) } else { none }
  page = matching(db.buildings, search, after)
  planned = page.items.map(((id, details)) => (id, details, access.plan(db, id)))
  BuildingPage { buildings: all_listed(planned, db.reports, limits), next: page.next }
}

// Like `matching`, this is given just one table, for the sake of the proof in secrecy.stet.
fn all_listed(
  planned: [(Text, BuildingDetails, Plan)],
  reports: Reports,
  limits: Limits?,
) -> List<ListedBuilding> {
  proved require every it in planned { it.2.places.all_distinct(place => place.id) }

  planned.map(((id, details, plan)) => listed(id, details, plan, reports, limits))
}

// This is given just one table, so that a proof knows that nobody's limits affect which are listed.
fn matching(
  buildings: store.Table<Text, SavedBuilding, store.InMemory, BuildingIndexes>,
  search: Search,
  after: Text?,
) -> store.Page<(Text, BuildingDetails)> {
  claim every (id, details) in result.items { buildings.row(id)?.details == details }

  folded = text_search.fold(search)
  buildings.all_by(it => it.name).page(after else "", page_size, (id, building) => {
    if not matches(building.details, folded) { return none }
    (id, building.details)
  })
}

fn listed(
  id: Str,
  details: BuildingDetails,
  plan: Plan,
  reports: Reports,
  limits: Limits?,
) -> ListedBuilding {
  proved require plan.places.all_distinct(it => it.id)
  claim result.id == id and result.details == details and sums_up(result, plan, reports, limits)

  entrances = starts_of(plan, none)
  prove every place in plan.places { entrances.has(place.id) == (place.details.kind == :entrance) }
  prove plan.places.filter(place => not entrances.has(place.id))
    == plan.places.filter(place => place.details.kind != :entrance)
  destinations = limits.map(own => {
    reported = problems.reported_in(reports, plan)
    directions.destinations(Visit { plan, limits: own, reported, starts: entrances })
  }) else []

  ListedBuilding {
    id,
    details,
    unmeasured_count: plan.unmeasured().size,
    fits: destinations.map(it => it.fit),
    usable_count: destinations.count(it => it.fit == :usable),
    reported_count: destinations.count(it => it.fit == :usable and it.is_reported),
  }
}

// Each place but the entrances has the verdict that she'd get by asking for the way there, and is
// counted only if that's usable.
spec fn sums_up(shown: ListedBuilding, plan: Plan, reports: Reports, limits: Limits?) -> Bool {
  own = limits
    else return shown.fits.is_empty() and shown.usable_count == 0 and shown.reported_count == 0
  reported = problems.reported_in(reports, plan)
  visit = Visit { plan, limits: own, reported, starts: starts_of(plan, none) }
  destinations = directions.destinations(visit)
  shown.fits == destinations.map(it => it.fit)
    and shown.fits.size == plan.places.count(place => place.details.kind != :entrance)
    and shown.usable_count == destinations.count(it => it.fit == :usable)
    and shown.reported_count == destinations.count(it => it.fit == :usable and it.is_reported)
}

fn matches(details: BuildingDetails, folded_search: Str) -> Bool {
  described = text_search.fold("{details.name} {details.town} {details.kind.label}")
  folded_search.words().all(word => described.contains(word))
}

pub data ShownBuilding {
  id: Text,
  details: BuildingDetails,
  plan: Plan,
  may_survey: Bool,
  may_remove: Bool,
}

export query get(user: User?, db: State, id: Text) -> ShownBuilding by anyone {
  ShownBuilding {
    id,
    details: access.building(db, id).details,
    plan: access.plan(db, id),
    may_survey: user is some(known) and access.may_survey(known.role),
    may_remove: user is some(known) and access.is_admin(known.role),
  }
}

export mutation add(edit db: State, edit tx: Tx, details: BuildingDetails) -> Text {
  access.check_surveyor(tx.role)
  (id, building) = (tx.new_id(), SavedBuilding { details })
  check_name_is_free(db, id, building)
  db.buildings.insert(id, building)
  id
}

export mutation update(
  edit db: State,
  edit tx: Tx,
  id: Text,
  change: Edit<BuildingDetails>,
) -> BuildingDetails {
  access.check_surveyor(tx.role)
  var building = access.building(db, id)
  building.details = change.over(building.details)
  check_name_is_free(db, id, building)
  db.buildings.put(id, building)
  building.details
}

// All that goes when a building is removed.
pub data Contents { id: Text, details: BuildingDetails, plan: Plan }

export mutation remove(_: Staff, edit db: State, seen: Seen<Contents>) {
  id = seen.value.id
  plan = access.plan(db, id)
  seen.check_unchanged(Contents { id, details: access.building(db, id).details, plan })
  for passage in plan.passages {
    // The passages that are left are as they were.
    invariant every other: Text {
      db.passages.row(other) is none
        or identical(db.passages.row(other), (old db).passages.row(other))
    }

    // So is their history.
    invariant every key: (Text, Text) {
      identical(db.history.row(key), (old db).history.row(key))
        or (db.history.row(key) is none and db.passages.row(key.0) is none)
    }

    db.remove_passage(passage.id)
  }

  for place in plan.places { db.places.remove(place.id) }
  db.buildings.remove(id)
}

pub fn check_name_is_free(db: State, id: Str, building: SavedBuilding) {
  namesakes = db.buildings.all_with_key(it => it.name, building.name_key()).keys()
  if namesakes.any(other_id => other_id != id) {
    fail calls.invalid("The guide already has a building of that name in that town.", field: "name")
  }
}
