// Who may do what. Every test of who the user is goes here, and exports get their rows from it.
import calls
import server/backend { User }
import server/private_rows { Private }
import ../share/limits { Limits }
import ../share/measure { Amount }
import ../share/passage { Passage }
import ../share/place { Place }
import ../share/plan { Plan }
import ./roles { Role }
import ./rows {
  Reports, SavedBuilding, SavedEntry, SavedPassage, SavedPlace, SavedReport, UncappedLimits,
  UncappedLimitsRow,
}
import ./state { State }

pub fn may_survey(rank: Int) -> Bool { rank >= Role.surveyor.rank() }
pub fn is_admin(rank: Int) -> Bool { rank >= Role.admin.rank() }

pub fn check_surveyor(rank: Int) {
  if not may_survey(rank) {
    fail calls.forbidden("Only the group's surveyors can do that. An admin can make you one.")
  }
}

// Ways start at an entrance, so the passages up to a new one would count for nothing.
pub fn check_may_make_entrance(db: State, rank: Int, place_id: Text) {
  if not is_admin(rank) and db.has_passage_at(place_id) {
    fail calls.forbidden("This place has a passage, so ask an admin to make it an entrance.")
  }
}

// A passage takes its history and its reports with it.
pub fn check_may_remove_passage(db: State, rank: Int, user_id: Str, passage_id: Str) {
  if is_admin(rank) { return }
  if db.history.all().under(passage_id).values().any(entry => entry.surveyor_id != user_id) {
    fail calls.forbidden(
      "A colleague has measured this passage, so close it or ask an admin to remove it."
    )
  }

  if db.reports.count_by(it => it.waiting, passage_id) > 0 {
    fail calls.forbidden("This passage has a report waiting, so only an admin can remove it.")
  }
}

// ## The guide, which anyone may read

pub fn building(db: State, id: Str) -> SavedBuilding {
  db.buildings.get(id) else fail calls.not_found("That building isn't in the guide.")
}

pub fn place(db: State, id: Str) -> SavedPlace {
  db.places.get(id) else fail calls.not_found("That place has been removed from the guide.")
}

pub fn passage(db: State, id: Str) -> SavedPassage {
  db.passages.get(id) else fail calls.not_found("That passage has been removed from the guide.")
}

pub fn plan(db: State, building_id: Str) -> Plan {
  claim is_plan_of(result, db, building_id)

  Plan { places: places_in(db, building_id), passages: passages_in(db, building_id) }
}

fn places_in(db: State, building_id: Str) -> List<Place> {
  claim result.all_distinct(it => it.id)
  claim every it in result { is_place_of(it, db, building_id) }
  claim every it: Place {
    if is_place_of(it, db, building_id) { result.has(it) }
  }

  found = db.places.all_with_key(it => it.building, building_id).to_list()
  found.map(((id, saved)) => saved.shown(id))
}

fn passages_in(db: State, building_id: Str) -> List<Passage> {
  claim result.all_distinct(it => it.id)
  claim every it in result { is_passage_of(it, db, building_id) }
  claim every it: Passage {
    if is_passage_of(it, db, building_id) { result.has(it) }
  }

  found = db.passages.all_with_key(it => it.building, building_id).to_list()
  found.map(((id, saved)) => saved.shown(id))
}

// It has each of that building's places and passages once, just as they're saved, and no others.
pub spec fn is_plan_of(shown: Plan, db: State, building_id: Str) -> Bool {
  shown.places.all_distinct(it => it.id)
    and shown.passages.all_distinct(it => it.id)
    and (every it: Place { shown.places.has(it) == is_place_of(it, db, building_id) })
    and every it: Passage { shown.passages.has(it) == is_passage_of(it, db, building_id) }
}

pub spec fn is_place_of(shown: Place, db: State, building_id: Str) -> Bool {
  db.places.row(shown.id) is some(saved)
    and saved.building_id == building_id
    and saved.details == shown.details
}

pub spec fn is_passage_of(shown: Passage, db: State, building_id: Str) -> Bool {
  db.passages.row(shown.id) is some(saved)
    and saved.building_id == building_id
    and (saved.from, saved.to, saved.kind) == (shown.from, shown.to, shown.kind)
    and saved.details == shown.details
    and saved.readings == shown.readings
    and saved.closure == shown.closure
}

// ## What only surveyors may read

// Oldest first, with each entry's key.
pub fn history(db: State, user: User, passage_id: Str) -> List<((Text, Text), SavedEntry)> {
  check_surveyor(user.role)
  db.history.all().under(passage_id).to_list()
}

// Oldest first, with each report's key. Later ids sort after earlier ones, whatever the clock does.
pub fn waiting_reports(reports: Reports, user: User) -> List<((Text, Text), SavedReport)> {
  check_surveyor(user.role)
  reports.all_by(it => it.waiting).to_list().sorted_by(row => row.0.1[..])
}

// ## What only its owner may read

pub fn own_limits(db: State, user: User) -> Limits? {
  claim if result is not none { db.limits.row(user.id)?.owner == user.id }
  claim every limits: Limits {
    (result == limits) == has_limits_in_force(db, user.id, limits)
  }

  stored = try db.limits.get(user.id)
  stored.read(private_rows.read_as(user.id))?.limits.in_force()
}

// These are the limits that she's judged by. A slope of over 30%, which an earlier release saved,
// counts as blank.
pub spec fn has_limits_in_force(db: State, reader_id: Str, limits: Limits) -> Bool {
  has_row_with_slope(db, reader_id, limits, limits.steepest_ramp)
    or (limits.steepest_ramp is none and any slope: Amount {
      slope > 30 and has_row_with_slope(db, reader_id, limits, slope)
    })
}

// Her row has just these limits, but with that slope, which may be an old one of over 30%.
pub spec fn has_row_with_slope(db: State, reader_id: Str, limits: Limits, slope: Amount?) -> Bool {
  db.limits.row(reader_id) == Private(reader_id, UncappedLimitsRow {
    limits: UncappedLimits {
      narrowest_door: limits.narrowest_door,
      highest_step: limits.highest_step,
      steepest_ramp: slope,
      avoids_stairs: limits.avoids_stairs,
    },
  })
}

pub fn own_report_keys(db: State, user_id: Text) -> List<(Text, Text)> {
  db.report_authors.all_with_key(it => it.author, user_id).keys()
}

// Someone else's report gets the same answer as one that doesn't exist.
pub fn own_report(db: State, user_id: Str, key: (Text, Text)) -> SavedReport {
  if db.report_authors.get(key) == user_id and db.reports.get(key) is some(report) { return report }
  fail calls.not_found("That report has already gone.")
}
