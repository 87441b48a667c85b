// What everyone may know of the waiting reports. These are given just the one table, so that a
// proof knows that neither the authors nor anyone's limits affect them.
import ../share/plan { Plan }
import ../share/report { Problem, Tally }
import ./rows { Reports }
import ./directions { Directions }

pub fn tallies(reports: Reports, passage_id: Text) -> List<Tally> {
  waiting = reports.all_with_key(it => it.waiting, passage_id).values()
  Problem.all.filter_map(problem => {
    times = waiting.filter(it => it.problem == problem).map(it => it.at)
    Tally { problem, count: times.size, latest: try times.max() }
  })
}

// For each passage that has a card in the answer, by its id.
pub fn tallies_on(reports: Reports, found: Directions?) -> Map<Text, List<Tally>> {
  legs = found.map(it => it.legs + it.other_barriers) else []
  Map.of(legs, leg => (leg.passage.id, tallies(reports, leg.passage.id)))
}

// The ids of the plan's reported passages.
pub fn reported_in(reports: Reports, plan: Plan) -> Set<Text> {
  claim every passage in plan.passages {
    result.has(passage.id) == is_reported(reports, passage.id)
  }

  Set.of(plan.passages.map(it => it.id).filter(id => has_warning(reports, id)))
}

fn has_warning(reports: Reports, passage_id: Text) -> Bool {
  claim result == is_reported(reports, passage_id)

  reports.count_by(it => it.warning, passage_id) > 0
}

// ## What's proved

// It has a waiting report other than "Open again". This goes by the rows, and not by an index.
pub spec fn is_reported(reports: Reports, passage_id: Text) -> Bool {
  any key: (Text, Text) {
    key.0 == passage_id
      and reports.row(key) is some(report)
      and report.settlement is none
      and report.problem != :open_again
  }
}
