// What the server saves, and the rules that it follows. Rows are held in memory, and each change is
// synced to a log on disk before the reply is sent.
import server/members
import server/saved_state
import server/store
import ./roles { Role }
import ./rows { BuildingIndexes, PlaceIndexes, SavedBuilding, SavedPlace }

// A form shows the message that follows each `where`.
pub type UserName = Text
  where not it.is_blank() and it.char_count() <= 100, "Enter a name of up to 100 characters."

pub type State {
  // By user id. Show these to others, and not email addresses.
  pub names: store.Table<Text, UserName> = store.Table(),

  pub places: store.Table<Text, SavedPlace, store.InMemory, PlaceIndexes> = store.Table(),
  pub buildings: store.Table<Text, SavedBuilding, store.InMemory, BuildingIndexes> = store.Table(),
}

pub State is store.Tables

pub const database = saved_state.Database<State>.new()

// Users sign in with an email address that they've shown is theirs. Their session is in a cookie.
pub const store_options: saved_state.Options = saved_state.Options {
  members: members.Options {
    token_transport: :cookie,
    names: :confirmed_emails,
    // So that an admin who leaves can be removed by another.
    top_role: Role.admin.rank(),
  },
}

pub State is saved_state.Stored {
  keeps_members = true
  keeps_jobs = true
  staff_role = Role.admin.rank()  // The lowest rank for an export that takes `Staff`.

  // This runs after every change, whichever mutation, job or sign-up made it. If a rule is broken,
  // nothing is saved.
  fn rules(before: State, after: State, edit tx: saved_state.Tx) {
    State { names, buildings, places } = after

    only_own_name = names.all_changes(before.names, (member_id, _, _) => member_id == tx.user_id)
    tx.guard_rule(
      "only an admin can set someone else's name",
      only_own_name or tx.role >= Role.admin.rank(),
    )

    guide_is_unchanged = buildings.all_changes(before.buildings, (_, _, _) => false)
      and places.all_changes(before.places, (_, _, _) => false)
    kept_surveyors = tx.keeps_rule(
      "only surveyors change the guide",
      guide_is_unchanged or tx.role >= Role.surveyor.rank(),
    )
    proved require kept_surveyors
  }

  // These are also tested on all of the saved rows when a new release starts.
  fn invariants(before: State, after: State, edit checks: saved_state.Checks) {
    State { buildings, places, .. } = after

    has_building = places.all_new_values(
      before.places,
      place => place.building_id,
      id => buildings.has(id),
    )
      and buildings.all_changes(before.buildings, (id, _, _) => {
        buildings.has(id) or places.count_by(it => it.building, id) == 0
      })

    checks.guard_rule("every place is in a building", has_building)
  }
}
