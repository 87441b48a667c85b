// A reader's own limits. No export takes anyone's id, so there's no way to ask for another's.
import calls { Edit }
import server/backend { Tx, User }
import server/private_rows { Private }
import ../share/limits { Limits }
import ./access
import ./rows { UncappedLimitsRow }
import ./state { State }

export query get(user: User, db: State) -> Limits? { access.own_limits(db, user) }

export mutation save(user: User, edit db: State, edit tx: Tx, change: Edit<Limits?>) -> Limits? {
  claim if succeeds {
    result is some(saved) and access.has_row_with_slope(db, tx.user_id, saved, saved.steepest_ramp)
  }

  claim if succeeds { change.over(access.own_limits(old db, user)) == result }
  claim changes_only_limits(old db, db)

  limits = change.over(access.own_limits(db, user))
    else fail calls.invalid("Enter your narrowest door and your highest step.")

  db.limits.put(tx.user_id, Private(tx.user_id, UncappedLimitsRow.of(limits)))
  limits
}

export mutation delete(edit db: State, edit tx: Tx) {
  claim if succeeds { db.limits.row(tx.user_id) is none }
  claim changes_only_limits(old db, db)

  db.limits.remove(tx.user_id)
}

// secrecy.stet varies only that table, so it would miss a trace that was left in another.
spec fn changes_only_limits(before: State, after: State) -> Bool {
  identical(after, State { ..before, limits: after.limits })
}
