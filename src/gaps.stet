// What surveyors still have to measure.
import server/backend { User }
import ../share/measure { Measure }
import ./access
import ./state { State }

pub data Gap {
  key id: Text,
  name: Text,
  ends: Text,
  building: Text,
  town: Text,
  missing: List<Measure>,
}

pub data Survey { passage_count: Int, gaps: List<Gap> }

// A building's gaps are together, so that one visit can fill them all.
export query list(user: User, db: State) -> Survey {
  access.check_surveyor(user.role)
  by_name = db.buildings.all_by(it => it.name).keys()
  Survey { passage_count: db.passages.size(), gaps: by_name.flat_map(id => gaps_in(db, id)) }
}

fn gaps_in(db: State, building_id: Str) -> List<Gap> {
  (building, plan) = (access.building(db, building_id).details, access.plan(db, building_id))
  plan.unmeasured().map(passage => Gap {
    id: passage.id,
    name: passage.details.name,
    ends: plan.ends_of(passage),
    building: building.name,
    town: building.town,
    missing: passage.missing(),
  })
}
