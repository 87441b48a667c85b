// Calls to the server that several files' scenes make, and refusals that they expect.
import calls { Edit, ExportCall, Seen }
import server/scenarios { TestClient, anonymous }
import ../../share/measure { Amount, Measure }
import ../../share/passage { Passage, Reason }
import ../../share/report { Outcome, Problem, ReportNote }
import ../buildings { Contents, ShownBuilding }
import ../measurements
import ../passages
import ../reports { OwnReport }
import ../settling { Shown }

pub fn current(id: Str) -> Passage { anonymous().send(Server.passages.get(id)).passage }

// The width, step and slope that are saved.
pub fn figures(id: Str) -> List<Text> {
  readings = current(id).readings
  Measure.all.map(it => readings.get(it).map(reading => it.show(reading.amount)) else "-")
}

pub fn recording(id: Str, measure: Measure, was: Amount?, now: Amount?) -> ExportCall<Amount?> {
  Server.measurements.record(id, measure, Edit.of(was, now))
}

pub fn removing_building(id: Str) -> ExportCall<()> {
  ShownBuilding { details, plan, .. } = anonymous().send(Server.buildings.get(id))
  Server.buildings.remove(Seen.of(Contents { id, details, plan }))
}

pub fn reporting(passage_id: Str, problem: Problem, note: ReportNote = "") -> ExportCall<()> {
  Server.reports.add(passage_id, problem, note)
}

pub fn reports_of(author: TestClient) -> List<OwnReport> { author.send(Server.reports.mine()) }

pub fn deleting_newest(author: TestClient) -> ExportCall<()> {
  newest = copy reports_of(author)[0]
  Server.reports.delete(newest.passage_id, newest.id)
}

// It settles what the passage has now, however much later it's sent.
pub fn settling_all(by: TestClient, passage_id: Str, outcome: Outcome) -> ExportCall<()> {
  listed = by.send(Server.settling.list()).first_where(it => it.id == passage_id) else never
  reason: Reason? = if outcome == :closed { "Padlocked" } else { none }
  shown = Shown { passage_id, closure: listed.closure, report_ids: listed.reports.map(it => it.id) }
  Server.settling.settle(Seen.of(shown), outcome, reason)
}

pub const too_low_for_stairs = "A step on stairs is at least 5 cm. Enter it in centimetres. A lower sill belongs on a door or a path."

pub const close_it_or_ask =
  "A colleague has measured this passage, so close it or ask an admin to remove it."
