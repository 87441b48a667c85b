// These tests break each rule on purpose. The mutations never do, so nothing else would notice if a
// rule were weakened or removed.
import ../share/building { BuildingDetails }
import ../share/limits { Limits }
import ../share/measure { Readings }
import ../share/passage { PassageDetails }
import ../share/place { PlaceDetails }
import ../share/report { Settlement }
import ./rows { SavedReport }

const clinic = SavedBuilding { details: BuildingDetails { name: "Clinic", town: "Embu" } }
const gate = SavedPlace { building_id: "clinic", details: PlaceDetails { name: "Gate" } }
const yard = SavedPlace { building_id: "clinic", details: PlaceDetails { name: "Yard" } }
const desk = SavedPlace { building_id: "clinic", details: PlaceDetails { name: "Desk" } }

const ramp = SavedPassage {
  building_id: "clinic",
  from: "gate",
  to: "desk",
  kind: :ramp,
  details: PassageDetails { name: "Ramp" },
}

const earlier = Moment.epoch() - 24h
const old_width = Reading { amount: 80, taken_at: earlier }
const door = SavedPassage { ..ramp, kind: :door, readings: Readings { width: old_width } }

const entry = SavedEntry {
  measure: :width,
  was: none,
  now: 90,
  surveyor_id: "ann",
  at: Moment.epoch(),
}

// Cy has reported the door.
const locked = SavedReport { problem: :locked, note: "", at: earlier }
const locked_key: (Text, Text) = ("door", "1")

fn sample_state() -> State {
  var sample = State {}
  sample.buildings.insert("clinic", clinic)
  sample.places.insert("gate", gate)
  sample.places.insert("desk", desk)
  sample.places.insert("store", SavedPlace { ..gate, details: PlaceDetails { name: "Store" } })
  sample.passages.insert("ramp", ramp)
  sample.passages.insert("door", door)
  sample.history.insert(("ramp", "1"), entry)
  sample.reports.insert(locked_key, locked)
  sample.report_authors.insert(locked_key, "cy")
  sample
}

// Returns whether the rules let Ann, or another user, make this edit to the sample in this role.
fn is_allowed(
  role: Role,
  make_edit: fn(edit State),
  user_id: Str = "ann",
  before: State = sample_state(),
) -> Bool {
  var after = copy before, tx = saved_state.fake_tx(user_id, Moment.epoch(), role.rank())
  make_edit(edit after)
  saved_state.run_rules(before, after, edit tx)
  tx.broken_rule is none
}

test "only an admin can set someone else's name" {
  expect is_allowed(:reader, db => db.names.put("ann", "Ann"))
  expect not is_allowed(each(Role.reader, Role.surveyor), db => db.names.put("bo", "Bo"))
  expect is_allowed(:admin, db => db.names.put("bo", "Bo"))
}

test "only surveyors change the guide" {
  role = each(Role.reader, Role.surveyor, Role.admin)
  may_survey = role != :reader
  court = SavedBuilding { details: BuildingDetails { name: "Court", town: "Embu" } }
  expect is_allowed(role, db => db.buildings.put(each("clinic", "court"), court)) == may_survey
  expect is_allowed(role, db => db.places.put("yard", yard)) == may_survey
  expect is_allowed(role, db => db.passages.put("another", ramp)) == may_survey
}

test "only an admin can turn a place that has a passage into an entrance" {
  (role, id) = (each(Role.surveyor, Role.admin), each("gate", "desk", "store", "new"))
  entrance = SavedPlace { ..gate, details: PlaceDetails { name: "Porch", kind: :entrance } }
  expect is_allowed(role, db => db.places.put(id, entrance))
    == (role == :admin or id == "store" or id == "new")
}

test "no building or place takes another's name" {
  expect not is_allowed(:admin, db => db.buildings.put("another", clinic))
  expect not is_allowed(:admin, db => db.places.put(each("another", "desk"), gate))
}

test "every place is in a building" {
  expect not is_allowed(:admin, db => db.places.put("yard", SavedPlace {
    ..yard,
    building_id: "gone",
  }))

  expect not is_allowed(:admin, db => db.buildings.remove("clinic"))
}

test "a passage joins two places of its building" {
  expect not is_allowed(:admin, db => db.places.remove(each("gate", "desk")))
  astray = each(
    SavedPassage { ..ramp, from: "gone" },
    SavedPassage { ..ramp, to: "gone" },
    SavedPassage { ..ramp, building_id: "court" },
  )
  expect not is_allowed(:admin, db => db.passages.put("another", astray))
}

test "a passage's ends and its kind never change" {
  changed =
    each(SavedPassage { ..ramp, kind: :path }, SavedPassage { ..ramp, from: "desk", to: "gate" })
  expect not is_allowed(:admin, db => db.passages.put("ramp", changed))
}

const reading = Reading { amount: 90, taken_at: Moment.epoch() }

test "saving one figure never renews another's date" {
  (width, step): (Amount?, Amount?) = (each(none, some(80), some(90)), each(none, some(2)))

  // The door's width was 80, and none leaves a figure alone.
  is_saved = is_allowed(:surveyor, db => {
    var tx = saved_state.fake_tx("ann", Moment.epoch(), Role.surveyor.rank())
    if width is not none { db.set_measurement(edit tx, "door", :width, width) }
    if step is not none { db.set_measurement(edit tx, "door", :step, step) }
  })

  expect is_saved == (width != 80 or step is none)
}

test "every change to a measurement is recorded" {
  readings =
    each(Readings { width: reading }, Readings { step: reading }, Readings { slope: reading })
  measured = SavedPassage { ..ramp, readings }
  expect not is_allowed(:admin, db => db.passages.put(each("ramp", "another"), measured))
}

test "a figure isn't withdrawn or given a new date without an entry" {
  readings =
    each(Readings {}, Readings { width: Reading { ..old_width, taken_at: Moment.epoch() } })
  expect not is_allowed(:admin, db => db.passages.put("door", SavedPassage { ..door, readings }))
}

test "one entry doesn't do for two of a new passage's figures" {
  step: Reading? = each(none, some(reading))
  is_saved = is_allowed(:admin, db => {
    db.passages.put("another", SavedPassage { ..ramp, readings: Readings { width: reading, step } })
    db.history.insert(("another", "1"), entry)
  })

  expect is_saved == (step is none)
}

// Whether Ann may correct the door's width from 80 to `width`, and leave this entry.
fn may_correct(width: Reading, passage_id: Str, told: SavedEntry) -> Bool {
  is_allowed(:admin, db => {
    db.passages.put("door", SavedPassage { ..door, readings: Readings { width } })
    db.history.insert((passage_id, "2"), told)
  })
}

test "a history entry has the true surveyor, time and figures" {
  truth = SavedEntry { ..entry, was: 80 }
  expect may_correct(reading, "door", truth)
  expect not may_correct(reading, "ramp", truth)
  expect not may_correct(Reading { ..reading, taken_at: earlier }, "door", truth)
  expect not may_correct(
    reading,
    "door",
    each(
      SavedEntry { ..truth, measure: :step },
      SavedEntry { ..truth, was: none },
      SavedEntry { ..truth, was: 85 },
      SavedEntry { ..truth, now: none },
      SavedEntry { ..truth, now: 95 },
      SavedEntry { ..truth, surveyor_id: "bo" },
      SavedEntry { ..truth, at: earlier },
    ),
  )
}

test "there's no entry for a measurement that wasn't taken" {
  told = SavedEntry { ..entry, surveyor_id: each("ann", "bo") }
  expect not is_allowed(:admin, db => db.history.put((each("ramp", "gone"), "2"), told))
}

test "a passage's history lasts as long as it does" {
  expect not is_allowed(:admin, db => db.history.remove(("ramp", "1")))
  expect not is_allowed(:admin, db => db.history.put(("ramp", "1"), SavedEntry {
    ..entry,
    now: 80,
  }))

  expect is_allowed(:surveyor, db => db.remove_passage("ramp"))
}

test "only an admin can remove another person's entries from the history" {
  (role, user_id) = (each(Role.surveyor, Role.admin), each("ann", "bo"))
  expect is_allowed(role, db => db.remove_passage("ramp"), user_id: user_id)
    == (role == :admin or user_id == "ann")
}

test "only a reader can change her limits" {
  figures = UncappedLimitsRow.of(Limits { narrowest_door: 80, highest_step: 2 })
  expect is_allowed(:reader, db => db.limits.put("ann", Private("ann", figures)))
  expect not is_allowed(:admin, db => db.limits.put("bo", Private(each("ann", "bo"), figures)))
  expect not is_allowed(:admin, db => db.limits.put("ann", Private("bo", figures)))
}

test "only an admin can remove a building" {
  role = each(Role.surveyor, Role.admin)

  // With no report, no other rule stands in a surveyor's way.
  var before = sample_state()
  delete_report(edit before)
  is_removed = is_allowed(role, db => {
    for id in ["ramp", "door"] { db.remove_passage(id) }
    for id in ["gate", "desk", "store"] { db.places.remove(id) }
    db.buildings.remove("clinic")
  }, before: before)

  expect is_removed == (role == :admin)
}

fn delete_report(edit db: State) {
  db.reports.remove(locked_key)
  db.report_authors.remove(locked_key)
}

test "a report waits until its author deletes it, a surveyor settles it or an admin removes its passage" {
  (role, user_id) = (each(Role.all), each("ann", "cy"))
  expect is_allowed(role, db => delete_report(edit db), user_id: user_id) == (user_id == "cy")
  expect is_allowed(role, db => db.remove_passage("door")) == (role == :admin)

  settled = SavedReport { ..locked, settlement: Settlement { outcome: :closed, at: earlier } }
  expect is_allowed(role, db => db.reports.put(locked_key, settled), user_id: user_id)
    == (role != :reader)
  reworded = SavedReport { ..locked, problem: :open_again }
  expect not is_allowed(role, db => db.reports.put(locked_key, reworded), user_id: user_id)
}

// Whether Ann may save a report of that passage, in that name.
fn may_report(passage_id: Text, author: Text) -> Bool {
  is_allowed(:reader, db => {
    db.reports.insert((passage_id, "2"), locked)
    db.report_authors.insert((passage_id, "2"), author)
  })
}

test "a report is its maker's until she deletes it or its passage is removed" {
  expect may_report("ramp", "ann") and not may_report("ramp", "cy")
  expect not is_allowed(:admin, db => db.report_authors.put(locked_key, "ann"))
  expect not is_allowed(:admin, db => db.report_authors.remove(locked_key))
}

test "every report is of a passage, and every author has her report" {
  expect not may_report("gone", "ann")
  expect not is_allowed(:admin, db => db.passages.remove("door"))
  expect not is_allowed(:reader, db => db.reports.remove(locked_key), user_id: "cy")
  expect not is_allowed(:reader, db => db.report_authors.put(("ramp", "2"), "ann"))
}
