// What everyone may know of the waiting reports. These are given just the one table, so that a
// proof knows that neither the authors nor anyone's limits affect them.
import ../share/report { Problem, Tally }
import ./rows { Reports }

pub fn tallies(reports: Reports, passage_id: Text) -> List<Tally> {
  waiting = reports.all_with_key(it => it.waiting, passage_id).values()
  Problem.all.filter_map(problem => {
    times = waiting.filter(it => it.problem == problem).map(it => it.at)
    Tally { problem, count: times.size, latest: try times.max() }
  })
}
