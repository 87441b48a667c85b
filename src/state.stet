// What the server saves, and the rules that it follows. Rows are held in memory, and each change is
// synced to a log on disk before the reply is sent.
import server/members
import server/private_rows { Private }
import server/saved_state
import server/store
import ../share/measure { Amount, Measure, Reading }
import ./conditions
import ./roles { Role }
import ./rows {
  AuthorIndexes, BuildingIndexes, PassageIndexes, PlaceIndexes, Reports, SavedBuilding, SavedEntry,
  SavedPassage, SavedPlace, UncappedLimitsRow,
}

// A form shows the message that follows each `where`.
pub type UserName = Text
  where not it.is_blank() and it.char_count() <= 100, "Enter a name of up to 100 characters."

pub type State {
  // By user id. Show these to others, and not email addresses.
  pub names: store.Table<Text, UserName> = store.Table(),
  pub limits: store.Table<Text, Private<UncappedLimitsRow>> = store.Table(),  // by user id

  pub places: store.Table<Text, SavedPlace, store.InMemory, PlaceIndexes> = store.Table(),
  pub passages: store.Table<Text, SavedPassage, store.InMemory, PassageIndexes> = store.Table(),

  // By the passage's id, and then the entry's.
  pub history: store.Table<(Text, Text), SavedEntry> = store.Table(),
  pub buildings: store.Table<Text, SavedBuilding, store.InMemory, BuildingIndexes> = store.Table(),

  // Both are by the passage's id, and then the report's. The authors' user ids are kept apart, so
  // that secrecy.stet can prove that they make no difference to what others are shown.
  pub reports: Reports = store.Table(),
  pub report_authors: store.Table<(Text, Text), Text, store.InMemory, AuthorIndexes> =
    store.Table(),
}

pub State is store.Tables

pub const database = saved_state.Database<State>.new()

// Users sign in with an email address that they've shown is theirs. Their session is in a cookie.
pub const store_options: saved_state.Options = saved_state.Options {
  members: members.Options {
    token_transport: :cookie,
    names: :confirmed_emails,
    // So that an admin who leaves can be removed by another.
    top_role: Role.admin.rank(),
  },
}

pub State is saved_state.Stored {
  keeps_members = true
  keeps_jobs = true
  staff_role = Role.admin.rank()  // The lowest rank for an export that takes `Staff`.

  // This runs after every change, whichever mutation, job or sign-up made it. If a rule is broken,
  // nothing is saved. Those with a `proved require` are also proved for every mutation.
  fn rules(before: State, after: State, edit tx: saved_state.Tx) {
    (is_surveyor, is_admin) = (tx.role >= Role.surveyor.rank(), tx.role >= Role.admin.rank())

    kept_limits = tx.keeps_rule(
      "only a reader can change her limits",
      conditions.only_own_limits(before, after, tx.user_id),
    )
    proved require kept_limits

    kept_surveyors = tx.keeps_rule(
      "only surveyors change the guide",
      is_surveyor or conditions.guide_is_unchanged(before, after),
    )
    proved require kept_surveyors

    kept_buildings = tx.keeps_rule(
      "only an admin can remove a building",
      is_admin or conditions.keeps_buildings(before, after),
    )
    proved require kept_buildings

    kept_entrances = tx.keeps_rule(
      "only an admin can turn a place that has a passage into an entrance",
      is_admin or conditions.makes_no_joined_place_an_entrance(before, after),
    )
    proved require kept_entrances

    kept_ends = tx.keeps_rule(
      "a passage's ends and its kind never change",
      conditions.keeps_ends_and_kinds(before, after),
    )
    proved require kept_ends

    kept_others = tx.keeps_rule(
      "saving one figure never renews another's date",
      conditions.confirms_one_at_a_time(before, after),
    )
    proved require kept_others

    kept_recorded = tx.keeps_rule(
      "every change to a measurement is recorded",
      conditions.measurements_are_recorded(before, after),
    )
    proved require kept_recorded

    kept_true = tx.keeps_rule(
      "a history entry has the true surveyor, time and figures",
      conditions.entries_are_true(before, after, tx.user_id, tx.now),
    )
    proved require kept_true

    kept_history = tx.keeps_rule(
      "a passage's history lasts as long as it does",
      conditions.history_lasts(before, after),
    )
    proved require kept_history

    kept_colleagues = tx.keeps_rule(
      "only an admin can remove another person's entries from the history",
      is_admin or conditions.removes_only_own_entries(before, after, tx.user_id),
    )
    proved require kept_colleagues

    kept_waiting = tx.keeps_rule(
      "a report waits until its author deletes it, a surveyor settles it or an admin removes its passage",
      conditions.reports_keep_waiting(before, after, tx.user_id, is_surveyor, is_admin),
    )
    proved require kept_waiting

    kept_authors = tx.keeps_rule(
      "a report is its maker's until she deletes it or its passage is removed",
      conditions.keeps_authors(before, after, tx.user_id),
    )
    proved require kept_authors

    tx.guard_rule(
      "no building or place takes another's name",
      conditions.new_names_are_free(before, after),
    )

    tx.guard_rule(
      "only an admin can set someone else's name",
      is_admin or conditions.only_own_name(before, after, tx.user_id),
    )
  }

  // These are also tested on all of the saved rows when a new release starts.
  fn invariants(before: State, after: State, edit checks: saved_state.Checks) {
    checks.guard_rule(
      "every place is in a building",
      conditions.places_have_buildings(before, after),
    )
    checks.guard_rule(
      "a passage joins two places of its building",
      conditions.passages_have_ends(before, after),
    )
    checks.guard_rule(
      "every report is of a passage, and every author has her report",
      conditions.reports_have_passages(before, after),
    )
  }
}

pub fn State.has_passage_at(self, place_id: Text) -> Bool {
  claim result == any id: Text {
    @passages.row(id) is some(passage) and (passage.from == place_id or passage.to == place_id)
  }

  @passages.count_by(it => it.place, place_id) > 0
}

pub fn State.is_waiting(self, report_key: (Text, Text)) -> Bool {
  @reports.get(report_key) is some(report) and report.settlement is none
}

pub fn State.set_measurement(
  edit self,
  edit tx: saved_state.Tx,
  passage_id: Str,
  measure: Measure,
  now: Amount?,
) {
  claim if succeeds { @passages.differs_only_at(old @passages, passage_id) }

  var passage = @passages.get(passage_id) else panic("the caller has found the passage")
  was = passage.readings.get(measure)?.amount
  passage.readings.set(measure, now.map(amount => Reading { amount, taken_at: tx.now }))
  @passages.put(passage_id, passage)

  entry = SavedEntry { measure, was, now, surveyor_id: tx.user_id, at: tx.now }
  @history.insert((passage_id, tx.new_id()), entry)
}

pub fn State.remove_passage(edit self, id: Str) {
  _ = @history.remove_range(:under(id))
  _ = @reports.remove_range(:under(id))
  _ = @report_authors.remove_range(:under(id))
  @passages.remove(id)
}
