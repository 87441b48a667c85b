// Adding, editing and removing the passages between places.
import calls { Edit, Seen }
import server/backend { Tx, User }
import ../share/passage { Passage, PassageDetails, PassageKind }
import ../share/report { Tally }
import ./access
import ./problems
import ./rows { SavedPassage }
import ./state { State }

pub data ShownPassage {
  passage: Passage,
  ends: Text,
  building_id: Text,
  building_name: Text,
  tallies: List<Tally>,
  may_report: Bool,
  may_survey: Bool,
}

export query get(user: User?, db: State, id: Text) -> ShownPassage by anyone {
  saved = access.passage(db, id)
  passage = saved.shown(id)
  ShownPassage {
    passage,
    ends: access.plan(db, saved.building_id).ends_of(passage),
    building_id: saved.building_id,
    building_name: access.building(db, saved.building_id).details.name,
    tallies: problems.tallies(db.reports, id),
    may_report: user is not none,
    may_survey: user is some(known) and access.may_survey(known.role),
  }
}

export mutation add(
  edit db: State,
  edit tx: Tx,
  from: Text,
  to: Text,
  kind: PassageKind,
  details: PassageDetails,
) -> Text {
  access.check_surveyor(tx.role)
  building_id = access.place(db, from).building_id
  if from == to or access.place(db, to).building_id != building_id {
    fail calls.invalid("Choose two different places in the same building.", field: "to")
  }

  id = tx.new_id()
  db.passages.insert(id, SavedPassage { building_id, from, to, kind, details })
  id
}

export mutation update(
  edit db: State,
  edit tx: Tx,
  id: Text,
  change: Edit<PassageDetails>,
) -> PassageDetails {
  // A new name or note leaves the passage's figures and its closure alone.
  claim if succeeds {
    (old db).passages.row(id) is some(was)
      and change.over(was.details) == result
      and db.passages.row(id) == SavedPassage { ..was, details: result }
      and db.passages.differs_only_at(old db.passages, id)
  }

  access.check_surveyor(tx.role)
  var passage = access.passage(db, id)
  passage.details = change.over(passage.details)
  db.passages.put(id, passage)
  passage.details
}

export mutation remove(edit db: State, edit tx: Tx, seen: Seen<Passage>) {
  access.check_surveyor(tx.role)
  id = seen.value.id
  access.check_may_remove_passage(db, tx.role, tx.user_id, id)
  seen.check_unchanged(access.passage(db, id).shown(id))
  db.remove_passage(id)
}
