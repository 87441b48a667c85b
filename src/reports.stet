// A reader's own reports. No export takes anyone's id, so there's no way to ask for another's.
import calls
import server/backend { Tx, User }
import ../share/report { Problem, ReportNote, Settlement }
import ./access
import ./rows { SavedReport }
import ./state { State }

const most_waiting = 10

// Here and in `delete`, nothing is called `id`, which the log would show beside her account.
export mutation add(
  edit db: State,
  edit tx: Tx,
  passage_id: Text,
  problem: Problem,
  note: ReportNote,
) {
  claim changes_only_reports(old db, db)

  // It's accepted just when the problem suits the passage, and she has room for it.
  spec own = waiting_keys(old db, old tx.user_id)
  claim succeeds
    == ((old db).passages.row(passage_id) is some(passage)
      and (problem == :open_again) == (passage.closure is not none)
      and own.size < 10
      and not own.any(key => key.0 == passage_id))

  claim if succeeds {
    any key: (Text, Text) {
      key.0 == passage_id
        and db.reports.row(key) == SavedReport { problem, note, at: old tx.now }
        and db.report_authors.row(key) == old tx.user_id
        and db.reports.differs_only_at(old db.reports, key)
    }
  }

  is_closed = access.passage(db, passage_id).closure is not none
  if not problem.is_choice(is_closed) {
    fail calls.invalid(
      if is_closed {
        "This passage is marked as closed, so you can only report that it's open again."
      } else {
        "This passage isn't marked as closed, so choose another problem."
      }
    )
  }

  waiting = waiting_keys(db, tx.user_id)
  if waiting.any(key => key.0 == passage_id) {
    fail calls.invalid(
      "You already have a report waiting on this passage. To change it, delete it in My reports."
    )
  }

  if waiting.size >= most_waiting {
    fail calls.invalid(
      "You already have {most_waiting} reports waiting. Delete one in My reports, or wait until one is settled."
    )
  }

  key = (copy passage_id, tx.new_id())
  db.reports.insert(key, SavedReport { problem, note, at: tx.now })
  db.report_authors.insert(key, tx.user_id)
}

fn waiting_keys(db: State, user_id: Text) -> List<(Text, Text)> {
  claim result.all_distinct(key => key)
  claim every key: (Text, Text) {
    result.has(key)
      == (db.report_authors.row(key) == user_id
        and db.reports.row(key) is some(report)
        and report.settlement is none)
  }

  access.own_report_keys(db, user_id).filter(key => db.is_waiting(key))
}

pub data OwnReport {
  key id: Text,
  passage_id: Text,
  passage: Text,
  building: Text,
  problem: Problem,
  note: Text,
  at: Moment,
  settlement: Settlement?,
}

// Newest first.
export query mine(user: User, db: State) -> List<OwnReport> {
  // She's sent all of her own, and nobody else's.
  claim if succeeds {
    every key: (Text, Text) {
      (db.report_authors.row(key) == user.id) == any it in result { (it.passage_id, it.id) == key }
    }
  }

  keys = access.own_report_keys(db, user.id).sorted_by(key => key.1[..]).reversed()
  keys.map(key => own_report(db, key))
}

fn own_report(db: State, key: (Text, Text)) -> OwnReport {
  claim if succeeds { (result.passage_id, result.id) == key }

  SavedReport { problem, note, at, settlement } =
    db.reports.get(key) else panic("an author's report is saved")
  passage = access.passage(db, key.0)
  OwnReport {
    id: key.1,
    passage_id: key.0,
    passage: passage.details.name,
    building: access.building(db, passage.building_id).details.name,
    problem,
    note,
    at,
    settlement,
  }
}

export mutation delete(edit db: State, edit tx: Tx, passage_id: Text, report_id: Text) {
  claim changes_only_reports(old db, db)
  claim db.reports.differs_only_at(old db.reports, (passage_id, report_id))
  claim if succeeds {
    (old db).report_authors.row((passage_id, report_id)) == old tx.user_id
  }

  key = (copy passage_id, copy report_id)
  report = access.own_report(db, tx.user_id, key)
  db.report_authors.remove(key)
  if report.settlement is none { return db.reports.remove(key) }

  // A surveyor who still has it open has to be told that it was settled, so the row stays, with
  // neither its author nor her words.
  db.reports.put(key, SavedReport { ..report, note: "" })
}

// So a report changes no figure or closure, and makes no entry in the history. Nor does it leave a
// trace of its author in a table that secrecy.stet doesn't vary.
spec fn changes_only_reports(before: State, after: State) -> Bool {
  identical(after, State { ..before, reports: after.reports, report_authors: after.report_authors })
}
