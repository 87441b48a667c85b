// Who may do what. Every test of who the user is goes here, and exports get their rows from it.
import calls
import server/backend { User }
import server/private_rows
import ../share/limits { Limits }
import ../share/plan { Plan }
import ./roles { Role }
import ./rows { SavedBuilding, SavedEntry, SavedPassage, SavedPlace }
import ./state { State }

pub fn may_survey(rank: Int) -> Bool { rank >= Role.surveyor.rank() }
pub fn is_admin(rank: Int) -> Bool { rank >= Role.admin.rank() }

pub fn check_surveyor(rank: Int) {
  if not may_survey(rank) {
    fail calls.forbidden("Only the group's surveyors can do that. An admin can make you one.")
  }
}

// ## The guide, which anyone may read

pub fn building(db: State, id: Str) -> SavedBuilding {
  db.buildings.get(id) else fail calls.not_found("That building isn't in the guide.")
}

pub fn place(db: State, id: Str) -> SavedPlace {
  db.places.get(id) else fail calls.not_found("That place has been removed from the guide.")
}

pub fn passage(db: State, id: Str) -> SavedPassage {
  db.passages.get(id) else fail calls.not_found("That passage has been removed from the guide.")
}

pub fn plan(db: State, building_id: Str) -> Plan {
  places = db.places.all_with_key(it => it.building, building_id)
  passages = db.passages.all_with_key(it => it.building, building_id)
  Plan {
    places: places.map(row => row.value().shown(row.key())),
    passages: passages.map(row => row.value().shown(row.key())),
  }
}

// ## What only surveyors may read

// Oldest first, with each entry's key.
pub fn history(db: State, user: User, passage_id: Str) -> List<((Text, Text), SavedEntry)> {
  check_surveyor(user.role)
  db.history.all().under(passage_id).to_list()
}

// ## What only its owner may read

pub fn own_limits(db: State, user: User) -> Limits? {
  claim if result is not none { db.limits.row(user.id)?.owner == user.id }

  stored = try db.limits.get(user.id)
  stored.read(private_rows.read_as(user.id))?.limits
}
