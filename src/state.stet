// What the server saves, and the rules that it follows. Rows are held in memory, and each change is
// synced to a log on disk before the reply is sent.
import server/members
import server/private_rows { Private }
import server/saved_state
import server/store
import ../share/measure { Amount, Measure, Reading, Readings }
import ./roles { Role }
import ./rows {
  BuildingIndexes, PassageIndexes, PlaceIndexes, SavedBuilding, SavedEntry, SavedLimits,
  SavedPassage, SavedPlace,
}

// A form shows the message that follows each `where`.
pub type UserName = Text
  where not it.is_blank() and it.char_count() <= 100, "Enter a name of up to 100 characters."

pub type State {
  // By user id. Show these to others, and not email addresses.
  pub names: store.Table<Text, UserName> = store.Table(),
  pub limits: store.Table<Text, Private<SavedLimits>> = store.Table(),  // by user id

  pub places: store.Table<Text, SavedPlace, store.InMemory, PlaceIndexes> = store.Table(),
  pub passages: store.Table<Text, SavedPassage, store.InMemory, PassageIndexes> = store.Table(),

  // By the passage's id, and then the entry's.
  pub history: store.Table<(Text, Text), SavedEntry> = store.Table(),
  pub buildings: store.Table<Text, SavedBuilding, store.InMemory, BuildingIndexes> = store.Table(),
}

pub State is store.Tables

pub const database = saved_state.Database<State>.new()

// Users sign in with an email address that they've shown is theirs. Their session is in a cookie.
pub const store_options: saved_state.Options = saved_state.Options {
  members: members.Options {
    token_transport: :cookie,
    names: :confirmed_emails,
    // So that an admin who leaves can be removed by another.
    top_role: Role.admin.rank(),
  },
}

pub State is saved_state.Stored {
  keeps_members = true
  keeps_jobs = true
  staff_role = Role.admin.rank()  // The lowest rank for an export that takes `Staff`.

  // This runs after every change, whichever mutation, job or sign-up made it. If a rule is broken,
  // nothing is saved.
  fn rules(before: State, after: State, edit tx: saved_state.Tx) {
    State { names, limits, buildings, places, passages, history } = after

    only_own_name = names.all_changes(before.names, (member_id, _, _) => member_id == tx.user_id)
    tx.guard_rule(
      "only an admin can set someone else's name",
      only_own_name or tx.role >= Role.admin.rank(),
    )

    only_own_limits = limits.all_changes(before.limits, (reader_id, _, now) => {
      reader_id == tx.user_id and (now is none or now?.owner == reader_id)
    })

    kept_limits = tx.keeps_rule("only a reader can change her limits", only_own_limits)
    proved require kept_limits

    guide_is_unchanged = buildings.all_changes(before.buildings, (_, _, _) => false)
      and places.all_changes(before.places, (_, _, _) => false)
      and passages.all_changes(before.passages, (_, _, _) => false)
      and history.all_changes(before.history, (_, _, _) => false)
    kept_surveyors = tx.keeps_rule(
      "only surveyors change the guide",
      guide_is_unchanged or tx.role >= Role.surveyor.rank(),
    )
    proved require kept_surveyors

    none_removed = buildings.all_changes(before.buildings, (_, _, now) => now is not none)
    kept_buildings = tx.keeps_rule(
      "only an admin can remove a building",
      none_removed or tx.role >= Role.admin.rank(),
    )
    proved require kept_buildings

    stays_itself = passages.all_changes(before.passages, (_, old_row, new_row) => {
      (some(was), some(now)) = (old_row, new_row) else return true
      now.from == was.from and now.to == was.to and now.kind == was.kind
    })

    kept_ends = tx.keeps_rule("a passage's ends and its kind never change", stays_itself)
    proved require kept_ends

    one_at_a_time = passages.all_changes(before.passages, (_, old_row, new_row) => {
      (some(was), some(now)) = (old_row, new_row) else return true
      Measure.all.count(it => now.readings.get(it) != was.readings.get(it)) <= 1
    })

    kept_others = tx.keeps_rule("correcting one measurement never changes another", one_at_a_time)
    proved require kept_others

    is_recorded = passages.all_changes(before.passages, (id, was, now) => {
      now is none
        or now?.readings == (was?.readings else Readings {})
        or history.count_under(id) > before.history.count_under(id)
    })

    is_signed = history.all_new_values(before.history, it => it.surveyor_id, id => id == tx.user_id)
    tx.guard_rule("every measurement is recorded in its surveyor's name", is_recorded and is_signed)

    history_lasts = history.all_changes(before.history, ((passage_id, _), was, now) => {
      was is none or (now is none and not passages.has(passage_id))
    })

    tx.guard_rule("a passage's history lasts as long as it does", history_lasts)
  }

  // These are also tested on all of the saved rows when a new release starts.
  fn invariants(before: State, after: State, edit checks: saved_state.Checks) {
    State { buildings, places, passages, .. } = after

    has_building = places.all_new_values(
      before.places,
      place => place.building_id,
      id => buildings.has(id),
    )
      and buildings.all_changes(before.buildings, (id, _, _) => {
        buildings.has(id) or places.count_by(it => it.building, id) == 0
      })

    checks.guard_rule("every place is in a building", has_building)

    has_ends = passages.all_new_values(
      before.passages,
      passage => (passage.building_id, passage.from, passage.to),
      ((building_id, from, to)) => {
        places.get(from)?.building_id == building_id and places.get(to)?.building_id == building_id
      },
    )
    keeps_ends = places.all_changes(before.places, (id, was, now) => {
      was?.building_id == now?.building_id
        or was is none
        or passages.count_by(it => it.place, id) == 0
    })

    checks.guard_rule("a passage joins two places of its building", has_ends and keeps_ends)
  }
}

pub fn State.set_measurement(
  edit self,
  edit tx: saved_state.Tx,
  passage_id: Str,
  measure: Measure,
  now: Amount?,
) {
  var passage = @passages.get(passage_id) else panic("the caller has found the passage")
  was = passage.readings.get(measure)?.amount
  passage.readings.set(measure, now.map(amount => Reading { amount, taken_at: tx.now }))
  @passages.put(passage_id, passage)

  entry = SavedEntry { measure, was, now, surveyor_id: tx.user_id, at: tx.now }
  @history.insert((passage_id, tx.new_id()), entry)
}

pub fn State.remove_passage(edit self, id: Str) {
  for key in @history.all().under(id).keys() { @history.remove(key) }
  @passages.remove(id)
}
