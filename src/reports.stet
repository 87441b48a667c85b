// A reader's own reports. No export takes anyone's id, so there's no way to ask for another's.
import calls
import server/backend { Tx, User }
import ../share/report { Problem, ReportNote, Settlement }
import ./access
import ./rows { SavedReport }
import ./state { State }

const most_waiting = 10

// Here and in `delete`, nothing is called `id`, which the log would show beside her account.
export mutation add(
  edit db: State,
  edit tx: Tx,
  passage_id: Text,
  problem: Problem,
  note: ReportNote,
) {
  is_closed = access.passage(db, passage_id).closure is not none
  if not problem.is_choice(is_closed) {
    fail calls.invalid(
      if is_closed {
        "This passage is marked as closed, so you can only report that it's open again."
      } else {
        "This passage isn't marked as closed, so choose another problem."
      }
    )
  }

  waiting = access.own_report_keys(db, tx.user_id).filter(key => db.is_waiting(key))
  if waiting.any(key => key.0 == passage_id) {
    fail calls.invalid(
      "You already have a report waiting on this passage. To change it, delete it in My reports."
    )
  }

  if waiting.size >= most_waiting {
    fail calls.invalid(
      "You already have {most_waiting} reports waiting. Delete one in My reports, or wait until one is settled."
    )
  }

  key = (copy passage_id, tx.new_id())
  db.reports.insert(key, SavedReport { problem, note, at: tx.now })
  db.report_authors.insert(key, tx.user_id)
}

pub data OwnReport {
  key id: Text,
  passage_id: Text,
  passage: Text,
  building: Text,
  problem: Problem,
  note: Text,
  at: Moment,
  settlement: Settlement?,
}

// Newest first.
export query mine(user: User, db: State) -> List<OwnReport> {
  keys = access.own_report_keys(db, user.id).sorted_by(key => key.1[..]).reversed()
  keys.map(key => own_report(db, key))
}

fn own_report(db: State, key: (Text, Text)) -> OwnReport {
  SavedReport { problem, note, at, settlement } =
    db.reports.get(key) else panic("an author's report is saved")
  passage = access.passage(db, key.0)
  OwnReport {
    id: key.1,
    passage_id: key.0,
    passage: passage.details.name,
    building: access.building(db, passage.building_id).details.name,
    problem,
    note,
    at,
    settlement,
  }
}

export mutation delete(edit db: State, edit tx: Tx, passage_id: Text, report_id: Text) {
  key = (copy passage_id, copy report_id)
  report = access.own_report(db, tx.user_id, key)
  db.report_authors.remove(key)
  if report.settlement is none { return db.reports.remove(key) }

  // A surveyor who still has it open has to be told that it was settled, so the row stays, with
  // neither its author nor her words.
  db.reports.put(key, SavedReport { ..report, note: "" })
}
