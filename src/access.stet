// Who may do what. Every test of who the user is goes here, and exports get their rows from it.
import calls
import ./roles { Role }
import ./state { Building, State }

pub fn may_survey(rank: Int) -> Bool { rank >= Role.surveyor.rank() }
pub fn is_admin(rank: Int) -> Bool { rank >= Role.admin.rank() }

pub fn check_surveyor(rank: Int) {
  if not may_survey(rank) {
    fail calls.forbidden("Only the group's surveyors can do that. An admin can make you one.")
  }
}

// ## The guide, which anyone may read

pub fn building(db: State, id: Str) -> Building {
  db.buildings.get(id) else fail calls.not_found("That building isn't in the guide.")
}
