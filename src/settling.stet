// The reports that wait for a surveyor, and settling them.
import calls { Seen }
import server/backend { Tx, User }
import ../share/passage { Closure, Reason }
import ../share/report { Outcome, Problem, Settlement }
import ./access
import ./rows { SavedPassage, SavedReport }
import ./state { State }

pub data WaitingReport { key id: Text, problem: Problem, note: Text, at: Moment }

// `reports` has the oldest first.
pub data WaitingPassage {
  key id: Text,
  name: Text,
  building: Text,
  town: Text,
  closure: Closure?,
  reports: List<WaitingReport>,
}

// The longest-waiting first.
export query list(user: User, db: State) -> List<WaitingPassage> {
  var by_passage = Map<Text, List<WaitingReport>>()
  for ((passage_id, id), saved) in access.waiting_reports(db.reports, user) {
    report = WaitingReport { id, problem: saved.problem, note: saved.note, at: saved.at }
    by_passage.get_or_insert(passage_id, []).push(report)
  }

  by_passage.map((id, reports) => {
    passage = access.passage(db, id)
    building = access.building(db, passage.building_id).details
    WaitingPassage {
      id,
      name: passage.details.name,
      building: building.name,
      town: building.town,
      closure: passage.closure,
      reports,
    }
  })
}

// All that a surveyor's decision rests on. A report is never edited, so its id stands for it.
pub data Shown { passage_id: Text, closure: Closure?, report_ids: List<Text> }

// `reason` is only for "Closed".
export mutation settle(
  edit db: State,
  edit tx: Tx,
  seen: Seen<Shown>,
  outcome: Outcome,
  reason: Reason?,
) {
  access.check_surveyor(tx.role)
  Shown { passage_id, report_ids, .. } = seen.value
  passage = access.passage(db, passage_id)
  unsettled = report_ids.filter(id => db.reports.get((passage_id, id))?.settlement is none)
  seen.check_unchanged(
    Shown { passage_id, closure: passage.closure, report_ids: unsettled },
    message: "Nothing was saved, since a colleague has settled one of these reports, or has closed or reopened the passage. Please look again.",
  )

  closure = closure_after(passage.closure, outcome, reason, tx.now)
  if closure != passage.closure {
    db.passages.put(passage_id, SavedPassage { ..passage, closure })
  }

  settlement = Settlement { outcome, at: tx.now }
  for id in report_ids {
    report = db.reports.get((passage_id, id)) else continue  // Its author has deleted it.
    db.reports.put((passage_id, id), SavedReport { ..report, settlement })
  }
}

fn closure_after(closure: Closure?, outcome: Outcome, reason: Reason?, now: Moment) -> Closure? {
  if not outcome.is_choice(closure is not none) {
    fail calls.invalid("Only an open passage can be closed, and only a closed one reopened.")
  }

  match outcome {
    :closed => Closure {
      reason: reason else fail calls.invalid("Say why it's closed.", field: "reason"),
      since: now,
    }
    :reopened => none
    :guide_corrected | :nothing_to_change => closure
  }
}
