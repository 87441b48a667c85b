// Proves that one reader's limits make no difference to what anyone else is shown. Nothing calls
// it.
import server/backend { User }
import server/private_rows { Private }
import ../share/limits { Limits }
import ./account
import ./my_limits
import ./rows { SavedLimits }
import ./state { State }
import ./ways

// `secret` is what the reader saves, or none if she deletes her limits.
pub fn limits_stay_hidden(
  edit db: State,
  reader_id: Text,
  secret: SavedLimits?,
  asker: User,
  building_id: Text,
  from: Text?,
  to: Text?,
) -> ProofOnly<Bool> fails nothing {
  claim result

  if asker.id == reader_id { return proof_only(true) }

  before = outcome(() => replies_to(asker, db, building_id, from, to))
  match secret {
    some(saved) => db.limits.put(reader_id, Private(reader_id, saved))
    none => db.limits.remove(reader_id)
  }

  after = outcome(() => replies_to(asker, db, building_id, from, to))
  proof_only(identical(before, after))
}

fn replies_to(
  asker: User,
  db: State,
  building_id: Text,
  from: Text?,
  to: Text?,
) -> (Limits?, account.Me?, ways.Guide?) {
  (my_limits.get(asker, db), account.me(asker, db), ways.find(asker, db, building_id, from, to))
}

// A refusal could give a secret away too.
type Outcome<T, E> = replied(T) | refused(E)

fn outcome<T, E>(ask: fn() -> T fails E) -> Outcome<T, E> {
  :replied(ask() catch refusal { return :refused(refusal) })
}
