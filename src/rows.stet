// The rows that the server saves, and their indexes. `State.rules` keeps names apart, and not a
// unique index, which would stop the server from starting if two saved names came to share a key.
import unicode
import server/store
import ../share/building { BuildingDetails }
import ../share/limits { DoorLimit, Limits, SlopeLimit, StepLimit }
import ../share/measure { Amount, Measure, Readings }
import ../share/passage { Closure, Passage, PassageDetails, PassageKind }
import ../share/place { Place, PlaceDetails }
import ../share/report { Problem, ReportNote, Settlement }

// A reader's limits as any release may have saved them. Unlike a Limits, this may hold an old slope
// of up to 300%, so judge nothing by it but through `in_force`.
pub data UncappedLimits {
  narrowest_door: DoorLimit,
  highest_step: StepLimit,
  steepest_ramp: Amount? = none,
  avoids_stairs: Bool = false,
}

// Only a wrapper. Saved rows are nested like this, and flattening them would take a migration,
// after which no earlier release would start on the data.
pub data UncappedLimitsRow { limits: UncappedLimits }

pub fn UncappedLimitsRow.of(limits: Limits) -> UncappedLimitsRow {
  Limits { narrowest_door, highest_step, steepest_ramp, avoids_stairs } = limits
  UncappedLimitsRow {
    limits: UncappedLimits { narrowest_door, highest_step, steepest_ramp, avoids_stairs },
  }
}

// A slope that would now be refused counts as blank.
pub fn UncappedLimits.in_force(self) -> Limits {
  UncappedLimits { narrowest_door, highest_step, steepest_ramp: uncapped, avoids_stairs } = self
  steepest_ramp = if uncapped is some(slope) { SlopeLimit.of(slope) } else { none }
  Limits { narrowest_door, highest_step, steepest_ramp, avoids_stairs }
}

// Two names have the same key if they read the same, whatever their case, their spacing, their
// apostrophes or any invisible characters.
fn key_of(name: Str) -> Text {
  var visible = ""
  for char in name.chars {
    if unicode.is_default_ignorable(char) { continue }
    visible.push_char(if char is '’' | '‘' | 'ʼ' | '`' | '´' { '\'' } else { char })
  }

  unicode.name_key(unicode.words(visible).join(" "))
}

pub data SavedBuilding { details: BuildingDetails }

pub fn SavedBuilding.name_key(self) -> (Text, Text) {
  (key_of(@details.name), key_of(@details.town))
}

// `name` also gives the guide its order, which is by name and then by town.
pub data BuildingIndexes { name: store.Index<(Text, Text)> }

pub BuildingIndexes is store.Indexes<Text, SavedBuilding> {
  fn add_keys(edit self, _id: Text, building: SavedBuilding) { @name.add(building.name_key()) }
}

pub data SavedPlace { building_id: Text, details: PlaceDetails }

pub fn SavedPlace.shown(self, id: Str) -> Place { Place { id, details: @details } }

pub fn SavedPlace.name_key(self) -> (Text, Text) { (@building_id, key_of(@details.name)) }

pub data PlaceIndexes { building: store.Index<Text>, name: store.Index<(Text, Text)> }

pub PlaceIndexes is store.Indexes<Text, SavedPlace> {
  fn add_keys(edit self, _id: Text, place: SavedPlace) {
    @building.add(place.building_id)
    @name.add(place.name_key())
  }
}

pub data SavedPassage {
  building_id: Text,
  from: Text,
  to: Text,
  kind: PassageKind,
  details: PassageDetails,
  readings: Readings = Readings {},
  closure: Closure? = none,
} where from != to

pub fn SavedPassage.shown(self, id: Str) -> Passage {
  Passage {
    id,
    from: @from,
    to: @to,
    kind: @kind,
    details: @details,
    readings: @readings,
    closure: @closure,
  }
}

pub data PassageIndexes { building: store.Index<Text>, place: store.Index<Text> }

pub PassageIndexes is store.Indexes<Text, SavedPassage> {
  fn add_keys(edit self, _id: Text, passage: SavedPassage) {
    @building.add(passage.building_id)
    @place.add(passage.from)
    @place.add(passage.to)
  }
}

// One change to one of a passage's measurements.
pub data SavedEntry { measure: Measure, was: Amount?, now: Amount?, surveyor_id: Text, at: Moment }

// It waits while `settlement` is none. Its author is in a table of its own.
pub data SavedReport {
  problem: Problem,
  note: ReportNote,
  at: Moment,
  settlement: Settlement? = none,
}

// `waiting` has the waiting reports, by their passage's id, and `warning` has those of them that
// make it count as reported.
pub data ReportIndexes { waiting: store.Index<Text>, warning: store.Index<Text> }

pub ReportIndexes is store.Indexes<(Text, Text), SavedReport> {
  fn add_keys(edit self, key: (Text, Text), report: SavedReport) {
    if report.settlement is not none { return }
    @waiting.add(key.0)
    if report.problem != :open_again { @warning.add(key.0) }
  }
}

pub type Reports = store.Table<(Text, Text), SavedReport, store.InMemory, ReportIndexes>

pub data AuthorIndexes { author: store.Index<Text> }

pub AuthorIndexes is store.Indexes<(Text, Text), Text> {
  fn add_keys(edit self, _key: (Text, Text), user_id: Text) { @author.add(user_id) }
}
