// Who may do what. Every test of who the user is goes here.
import ./roles { Role }

pub fn may_survey(rank: Int) -> Bool { rank >= Role.surveyor.rank() }
pub fn is_admin(rank: Int) -> Bool { rank >= Role.admin.rank() }
