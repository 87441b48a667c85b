// What surveyors still have to measure.
import server/backend { User }
import ../share/measure { Measure }
import ./access
import ./roles { Role }
import ./rows { SavedPassage }
import ./state { State }

pub data Gap {
  key id: Text,
  name: Text,
  ends: Text,
  building: Text,
  town: Text,
  missing: List<Measure>,
}

pub data Survey { passage_count: Int, gaps: List<Gap> }

// A building's gaps are together, so that one visit can fill them all.
export query list(user: User, db: State) -> Survey {
  claim succeeds == (user.role >= Role.surveyor.rank())
  claim if succeeds { result.gaps.all_distinct(gap => gap.id) }
  claim if succeeds {
    every gap in result.gaps { is_true_gap(gap, db) }
  }

  // `State.invariants` sees to it that every passage's building exists.
  claim if succeeds {
    every id: Text {
      if db.passages.row(id) is some(saved)
          and is_unmeasured(saved)
          and db.buildings.row(saved.building_id) is not none {
        any gap in result.gaps { gap.id == id }
      }
    }
  }

  access.check_surveyor(user.role)
  by_name = building_ids(db)
  var gaps = List<Gap>()
  for done, building_id in by_name {
    invariant are_the_gaps_of(gaps, db, by_name[..done])

    gaps.append(gaps_in(db, building_id))
  }

  Survey { passage_count: db.passages.size(), gaps }
}

// In order of name. An index may give a row twice, for all that a proof knows, but a Map can't.
fn building_ids(db: State) -> List<Text> {
  claim result.all_distinct(id => id)
  claim every id: Text { result.has(id) == (db.buildings.row(id) is not none) }

  db.buildings.all_by(it => it.name).to_map().keys()
}

fn gaps_in(db: State, building_id: Text) -> List<Gap> {
  claim succeeds == (db.buildings.row(building_id) is not none)
  claim if succeeds { are_the_gaps_of(result, db, [building_id]) }

  (building, plan) = (access.building(db, building_id).details, access.plan(db, building_id))
  prove every id: Text {
    if db.passages.row(id) is some(saved) and saved.building_id == building_id {
      plan.passages.has(saved.shown(id))
    }
  }

  plan.unmeasured().map(passage => Gap {
    id: passage.id,
    name: passage.details.name,
    ends: plan.ends_of(passage),
    building: building.name,
    town: building.town,
    missing: passage.missing(),
  })
}

// ## What's proved

// Every passage needs a width and a step, and a ramp needs its slope too. For stairs, a step of
// under 5 cm doesn't count. This calls none of the code that it judges.
spec fn lacks(passage: SavedPassage, measure: Measure) -> Bool {
  match measure {
    :width => passage.readings.width is none
    :step => match passage.readings.step {
      some(step) => passage.kind == :stairs and step.amount < 5
      none => true
    }
    :slope => passage.readings.slope is none and passage.kind == :ramp
  }
}

spec fn is_unmeasured(passage: SavedPassage) -> Bool {
  any measure: Measure { lacks(passage, measure) }
}

// It names a saved passage and its building, and just what that passage lacks.
spec fn is_true_gap(gap: Gap, db: State) -> Bool {
  opaque

  db.passages.row(gap.id) is some(passage)
    and db.buildings.row(passage.building_id)?.details is some(building)
    and (gap.name == passage.details.name
      and gap.building == building.name
      and gap.town == building.town)
    and is_unmeasured(passage)
    and every measure: Measure { gap.missing.has(measure) == lacks(passage, measure) }
}

// Each unmeasured passage of those buildings is there once, and nothing else is.
spec fn are_the_gaps_of(gaps: [Gap], db: State, ids: [Text]) -> Bool {
  gaps.all_distinct(gap => gap.id)
    and (every gap in gaps {
      is_true_gap(gap, db) and db.passages.row(gap.id) is some(saved) and ids.has(saved.building_id)
    })
    and every id: Text {
      if db.passages.row(id) is some(saved)
          and is_unmeasured(saved)
          and ids.has(saved.building_id) {
        any gap in gaps { gap.id == id }
      }
    }
}
