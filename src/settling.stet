// The reports that wait for a surveyor, and settling them.
import calls { Seen }
import server/backend { Tx, User }
import ../share/passage { Closure, Reason }
import ../share/report { Outcome, Problem, Settlement }
import ./access
import ./roles { Role }
import ./rows { SavedPassage, SavedReport }
import ./state { State }

pub data WaitingReport { key id: Text, problem: Problem, note: Text, at: Moment }

// `reports` has the oldest first.
pub data WaitingPassage {
  key id: Text,
  name: Text,
  building: Text,
  town: Text,
  closure: Closure?,
  reports: List<WaitingReport>,
}

// The longest-waiting first.
export query list(user: User, db: State) -> List<WaitingPassage> {
  claim if succeeds { user.role >= Role.surveyor.rank() }

  var by_passage = Map<Text, List<WaitingReport>>()
  for ((passage_id, id), saved) in access.waiting_reports(db.reports, user) {
    report = WaitingReport { id, problem: saved.problem, note: saved.note, at: saved.at }
    by_passage.get_or_insert(passage_id, []).push(report)
  }

  by_passage.map((id, reports) => {
    passage = access.passage(db, id)
    building = access.building(db, passage.building_id).details
    WaitingPassage {
      id,
      name: passage.details.name,
      building: building.name,
      town: building.town,
      closure: passage.closure,
      reports,
    }
  })
}

// All that a surveyor's decision rests on. A report is never edited, so its id stands for it.
pub data Shown { passage_id: Text, closure: Closure?, report_ids: List<Text> }

// `reason` is only for "Closed".
export mutation settle(
  edit db: State,
  edit tx: Tx,
  seen: Seen<Shown>,
  outcome: Outcome,
  reason: Reason?,
) {
  claim if succeeds { is_as_shown(old db, seen.value) }
  claim if succeeds {
    settles_just(old db, db, seen.value, Settlement { outcome, at: old tx.now })
  }

  claim if succeeds {
    has_outcome(old db, db, seen.value.passage_id, outcome, reason, old tx.now)
  }

  access.check_surveyor(tx.role)
  Shown { passage_id, report_ids, .. } = seen.value
  passage = access.passage(db, passage_id)
  unsettled = report_ids.filter(id => db.reports.get((passage_id, id))?.settlement is none)
  seen.check_unchanged(
    Shown { passage_id, closure: passage.closure, report_ids: unsettled },
    message: "Nothing was saved, since a colleague has settled one of these reports, or has closed or reopened the passage. Please look again.",
  )

  closure = closure_after(passage.closure, outcome, reason, tx.now)
  if closure != passage.closure {
    db.passages.put(passage_id, SavedPassage { ..passage, closure })
  }

  settlement = Settlement { outcome, at: tx.now }
  for id in report_ids {
    report = db.reports.get((passage_id, id)) else continue  // Its author has deleted it.
    db.reports.put((passage_id, id), SavedReport { ..report, settlement })
  }
}

fn closure_after(closure: Closure?, outcome: Outcome, reason: Reason?, now: Moment) -> Closure? {
  if not outcome.is_choice(closure is not none) {
    fail calls.invalid("Only an open passage can be closed, and only a closed one reopened.")
  }

  match outcome {
    :closed => Closure {
      reason: reason else fail calls.invalid("Say why it's closed.", field: "reason"),
      since: now,
    }
    :reopened => none
    :guide_corrected | :nothing_to_change => closure
  }
}

// ## What's proved

// The passage has the closure that she saw, and none of the reports that she saw has been settled.
spec fn is_as_shown(db: State, shown: Shown) -> Bool {
  db.passages.row(shown.passage_id) is some(passage)
    and passage.closure == shown.closure
    and every id in shown.report_ids { db.reports.row((shown.passage_id, id))?.settlement is none }
}

// Each report that she saw is settled, if it's still there, and every other is as it was.
spec fn settles_just(before: State, after: State, shown: Shown, settlement: Settlement) -> Bool {
  every key: (Text, Text) {
    if key.0 == shown.passage_id
        and shown.report_ids.has(key.1)
        and before.reports.row(key) is some(was) {
      after.reports.row(key) == SavedReport { ..was, settlement }
    } else {
      after.reports.row(key) == before.reports.row(key)
    }
  }
}

// Apart from the reports, only that passage's closure changes, and only as the outcome says.
spec fn has_outcome(
  before: State,
  after: State,
  id: Text,
  outcome: Outcome,
  reason: Reason?,
  now: Moment,
) -> Bool {
  (some(was), some(passage)) = (before.passages.row(id), after.passages.row(id)) else return false
  identical(after, State { ..before, reports: after.reports, passages: after.passages })
    and after.passages.differs_only_at(before.passages, id)
    and passage == SavedPassage { ..was, closure: passage.closure }
    and match outcome {
      :closed => was.closure is none
        and reason is some(why)
        and passage.closure == Closure { reason: why, since: now }
      :reopened => was.closure is not none and passage.closure is none
      :guide_corrected | :nothing_to_change => passage.closure == was.closure
    }
}
