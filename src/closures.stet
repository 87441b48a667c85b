// Closing a passage for a while, as when a lift breaks down or a side door is kept locked.
import calls { Seen }
import server/backend { Tx }
import ../share/passage { Closure, Reason }
import ./access
import ./rows { SavedPassage }
import ./state { State }

export mutation close(edit db: State, edit tx: Tx, id: Text, reason: Reason) {
  claim if succeeds {
    sets_only_closure(old db, db, id, Closure { reason, since: tx.now })
  }

  access.check_surveyor(tx.role)
  var passage = access.passage(db, id)
  if passage.closure is not none {
    fail calls.invalid("Someone has already marked it as closed.")
  }

  passage.closure = Closure { reason, since: tx.now }
  db.passages.put(id, passage)
}

// `seen` keeps an old screen from ending a newer closure.
export mutation reopen(edit db: State, edit tx: Tx, id: Text, seen: Seen<Closure>) {
  claim if succeeds { sets_only_closure(old db, db, id, none) }

  access.check_surveyor(tx.role)
  var passage = access.passage(db, id)
  seen.check_unchanged(passage.closure else return)
  passage.closure = none
  db.passages.put(id, passage)
}

spec fn sets_only_closure(before: State, after: State, id: Text, closure: Closure?) -> Bool {
  before.passages.row(id) is some(was)
    and after.passages.row(id) == SavedPassage { ..was, closure }
    and every other: Text {
      other == id or after.passages.row(other) == before.passages.row(other)
    }
}
