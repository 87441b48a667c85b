// Proves that neither a reader's limits nor who made a report makes any difference to what anyone
// else is shown. Nothing calls it.
import calls { Edit }
import server/backend { Tx, User }
import server/private_rows { Private }
import ../share/building { Search }
import ../share/limits { Limits }
import ./account
import ./buildings
import ./gaps
import ./measurements
import ./my_limits
import ./passages
import ./reports
import ./rows { UncappedLimitsRow }
import ./settling
import ./state { State }
import ./ways

// `saved` is none if she deletes her limits.
pub type Secret =
  | limits(reader_id: Text, saved: UncappedLimitsRow?)
  | author(report_key: (Text, Text), user_id: Text)

// In each of these, `asker` is none for a visitor. Add one for each new query.

pub fn hidden_from_ways(
  edit db: State,
  secret: Secret,
  asker: User?,
  id: Text,
  from: Text?,
  to: Text?,
) -> ProofOnly<Bool> fails nothing {
  claim result

  stays_hidden(edit db, secret, asker, state => ways.find(asker, state, id, from, to))
}

pub fn hidden_from_building_list(
  edit db: State,
  secret: Secret,
  asker: User?,
  search: Search,
  after: Text?,
) -> ProofOnly<Bool> fails nothing {
  claim result

  stays_hidden(edit db, secret, asker, state => buildings.list(asker, state, search, after))
}

pub fn hidden_from_me(edit db: State, secret: Secret, asker: User?) -> ProofOnly<Bool>
    fails nothing {
  claim result

  stays_hidden(edit db, secret, asker, state => account.me(asker, state))
}

pub fn hidden_from_profile(edit db: State, secret: Secret, asker: User) -> ProofOnly<Bool>
    fails nothing {
  claim result

  stays_hidden(edit db, secret, asker, state => account.profile(asker, state))
}

pub fn hidden_from_own_limits(edit db: State, secret: Secret, asker: User) -> ProofOnly<Bool>
    fails nothing {
  claim result

  stays_hidden(edit db, secret, asker, state => my_limits.get(asker, state))
}

pub fn hidden_from_saving_limits(
  edit db: State,
  secret: Secret,
  asker: User,
  tx: Tx,
  change: Edit<Limits?>,
) -> ProofOnly<Bool> fails nothing {
  claim result

  stays_hidden(edit db, secret, asker, state => {
    var draft = copy state, own_tx = copy tx

    // allow(lost-edit): Only the reply is compared.
    my_limits.save(asker, edit draft, edit own_tx, change)
  })
}

pub fn hidden_from_building(
  edit db: State,
  secret: Secret,
  asker: User?,
  id: Text,
) -> ProofOnly<Bool> fails nothing {
  claim result

  stays_hidden(edit db, secret, asker, state => buildings.get(asker, state, id))
}

pub fn hidden_from_passage(
  edit db: State,
  secret: Secret,
  asker: User?,
  id: Text,
) -> ProofOnly<Bool> fails nothing {
  claim result

  stays_hidden(edit db, secret, asker, state => passages.get(asker, state, id))
}

pub fn hidden_from_history(edit db: State, secret: Secret, asker: User, id: Text) -> ProofOnly<Bool>
    fails nothing {
  claim result

  stays_hidden(edit db, secret, asker, state => measurements.history(asker, state, id))
}

pub fn hidden_from_gaps(edit db: State, secret: Secret, asker: User) -> ProofOnly<Bool>
    fails nothing {
  claim result

  stays_hidden(edit db, secret, asker, state => gaps.list(asker, state))
}

pub fn hidden_from_waiting_reports(edit db: State, secret: Secret, asker: User) -> ProofOnly<Bool>
    fails nothing {
  claim result

  stays_hidden(edit db, secret, asker, state => settling.list(asker, state))
}

// This list has to depend on the authors. Its own claim says that it has only the asker's reports.
pub fn hidden_from_own_reports(
  edit db: State,
  reader_id: Text,
  saved: UncappedLimitsRow?,
  asker: User,
) -> ProofOnly<Bool> fails nothing {
  claim result

  stays_hidden(edit db, :limits(reader_id, saved), asker, state => reports.mine(asker, state))
}

// Whether `ask` gives the same before the secret changes and after, unless it's the asker's limits.
fn stays_hidden<T: Owned, E: Owned>(
  edit db: State,
  secret: Secret,
  asker: User?,
  ask: fn(State) -> T fails E,
) -> ProofOnly<Bool> fails nothing {
  if secret is :limits(reader_id, _) and asker?.id == reader_id { return proof_only(true) }

  before = outcome(() => ask(db))
  match secret {
    :limits(reader_id, some(saved)) => db.limits.put(reader_id, Private(reader_id, saved))
    :limits(reader_id, none) => db.limits.remove(reader_id)
    :author(report_key, user_id) => db.report_authors.put(report_key, user_id)
  }

  after = outcome(() => ask(db))
  proof_only(identical(before, after))
}

// A refusal could give a secret away too.
type Outcome<T, E> = replied(T) | refused(E)

fn outcome<T, E>(ask: fn() -> T fails E) -> Outcome<T, E> {
  :replied(ask() catch refusal { return :refused(refusal) })
}
