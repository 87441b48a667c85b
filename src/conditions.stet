// What each of the rules in state.stet tests, given the State before a change and after it.
import ../share/measure { Measure, Reading, Readings }
import ./rows { SavedReport }
import ./state { State }

pub fn only_own_name(before: State, after: State, user_id: Str) -> Bool {
  after.names.all_changes(before.names, (id, _, _) => id == user_id)
}

pub fn only_own_limits(before: State, after: State, user_id: Str) -> Bool {
  after.limits.all_changes(before.limits, (reader_id, _, now) => {
    reader_id == user_id and (now is none or now?.owner == reader_id)
  })
}

pub fn guide_is_unchanged(before: State, after: State) -> Bool {
  // A new table won't compile until it's listed here.
  State {
    names: _,
    limits: _,
    reports: _,
    report_authors: _,
    buildings,
    places,
    passages,
    history,
  } = after

  buildings.all_changes(before.buildings, (_, _, _) => false)
    and places.all_changes(before.places, (_, _, _) => false)
    and passages.all_changes(before.passages, (_, _, _) => false)
    and history.all_changes(before.history, (_, _, _) => false)
}

pub fn keeps_buildings(before: State, after: State) -> Bool {
  after.buildings.all_changes(before.buildings, (_, _, now) => now is not none)
}

pub fn makes_no_joined_place_an_entrance(before: State, after: State) -> Bool {
  after.places.all_changes(before.places, (id, old_row, new_row) => {
    (some(was), some(now)) = (old_row?.details, new_row?.details) else return true
    was.kind == :entrance or now.kind != :entrance or not before.has_passage_at(id)
  })
}

pub fn new_names_are_free(before: State, after: State) -> Bool {
  State { buildings, places, .. } = after
  for_buildings = buildings.all_new_values(
    before.buildings,
    it => it.name_key(),
    key => buildings.count_by(it => it.name, key) == 1,
  )

  for_places = places.all_new_values(
    before.places,
    it => it.name_key(),
    key => places.count_by(it => it.name, key) == 1,
  )

  for_buildings and for_places
}

pub fn keeps_ends_and_kinds(before: State, after: State) -> Bool {
  after.passages.all_changes(before.passages, (_, old_row, new_row) => {
    (some(was), some(now)) = (old_row, new_row) else return true
    now.from == was.from and now.to == was.to and now.kind == was.kind
  })
}

// A change may correct several figures, but one that only gets a new date has to be saved alone.
pub fn confirms_one_at_a_time(before: State, after: State) -> Bool {
  after.passages.all_changes(before.passages, (_, old_row, new_row) => {
    (some(was), some(now)) = (old_row?.readings, new_row?.readings) else return true
    [now.width != was.width, now.step != was.step, now.slope != was.slope].count(it => it) <= 1
      or Measure.all.all(
        it => now.get(it) == was.get(it) or now.get(it)?.amount != was.get(it)?.amount
      )
  })
}

// Each figure or date that changes gets a new entry, for that passage and that measure.
pub fn measurements_are_recorded(before: State, after: State) -> Bool {
  after.passages.all_changes(before.passages, (id, old_row, new_row) => {
    now = new_row?.readings else return true
    was = old_row?.readings else Readings {}
    Measure.all.all(it => now.get(it) == was.get(it) or has_new_entry(before, after, id, it))
  })
}

// The newest come first, so a long history doesn't slow a save.
fn has_new_entry(before: State, after: State, passage_id: Str, measure: Measure) -> Bool {
  claim result == adds_entry(before, after, passage_id, measure)

  for row in after.history.all().under(passage_id).reversed() {
    invariant every key: (Text, Text) {
      if key.0 == passage_id and is_new_entry(before, after, key, measure) {
        _rest.rows_left().get(key) is not none
      }
    }

    if row.value().measure == measure and not before.history.has(row.key()) { return true }
  }

  false
}

pub spec fn adds_entry(before: State, after: State, passage_id: Str, measure: Measure) -> Bool {
  any key: (Text, Text) {
    key.0 == passage_id and is_new_entry(before, after, key, measure)
  }
}

pub spec fn is_new_entry(before: State, after: State, key: (Text, Text), measure: Measure) -> Bool {
  before.history.row(key) is none and after.history.row(key)?.measure == measure
}

// Each new entry says who made this change and when, what the figure was, and what it is now.
pub fn entries_are_true(before: State, after: State, user_id: Str, time: Moment) -> Bool {
  after.history.all_changes(before.history, ((passage_id, _), _, new_row) => {
    entry = new_row else return true
    passage = after.passages.get(passage_id) else return false
    was = before.passages.get(passage_id)?.readings else Readings {}
    entry.surveyor_id == user_id
      and entry.at == time
      and entry.was == was.get(entry.measure)?.amount
      and passage.readings.get(entry.measure)
        == entry.now.map(amount => Reading { amount, taken_at: time })
  })
}

pub fn history_lasts(before: State, after: State) -> Bool {
  after.history.all_changes(before.history, ((passage_id, _), was, now) => {
    was is none or (now is none and not after.passages.has(passage_id))
  })
}

pub fn removes_only_own_entries(before: State, after: State, user_id: Str) -> Bool {
  after.history.all_old_rows(before.history, entry => entry.surveyor_id == user_id)
}

// Nor is it rewritten while it waits, which could turn a warning into "Open again".
pub fn reports_keep_waiting(
  before: State,
  after: State,
  user_id: Str,
  is_surveyor: Bool,
  is_admin: Bool,
) -> Bool {
  after.reports.all_changes(before.reports, (key, old_row, new_row) => {
    was = old_row else return true
    if was.settlement is not none { return true }
    match new_row {
      some(now) => is_surveyor and now == SavedReport { ..was, settlement: now.settlement }
      none =>
        before.report_authors.get(key) == user_id or (is_admin and not after.passages.has(key.0))
    }
  })
}

pub fn keeps_authors(before: State, after: State, user_id: Str) -> Bool {
  after.report_authors.all_changes(before.report_authors, (key, was, now) => match (was, now) {
    (none, _) => now == user_id and not before.reports.has(key)
    (some(author), none) => author == user_id or not after.passages.has(key.0)
    (some(_), some(_)) => false
  })
}

pub fn places_have_buildings(before: State, after: State) -> Bool {
  State { buildings, places, .. } = after
  none_left_behind = buildings.all_changes(before.buildings, (id, _, _) => {
    buildings.has(id) or places.count_by(it => it.building, id) == 0
  })

  none_left_behind
    and places.all_new_values(before.places, it => it.building_id, id => buildings.has(id))
}

pub fn passages_have_ends(before: State, after: State) -> Bool {
  State { places, passages, .. } = after
  none_left_behind = places.all_changes(before.places, (id, was, now) => {
    was is none
      or was?.building_id == now?.building_id
      or passages.count_by(it => it.place, id) == 0
  })

  ends_exist = passages.all_new_values(
    before.passages,
    passage => (passage.building_id, passage.from, passage.to),
    ((building_id, from, to)) => {
      places.get(from)?.building_id == building_id and places.get(to)?.building_id == building_id
    },
  )

  none_left_behind and ends_exist
}

pub fn reports_have_passages(before: State, after: State) -> Bool {
  State { passages, reports, report_authors, .. } = after
  passages.all_changes(
    before.passages,
    (id, _, _) => passages.has(id) or reports.count_under(id) == 0,
  )
    and reports.all_changes(before.reports, (key, _, now) => {
      if now is none { not report_authors.has(key) } else { passages.has(key.0) }
    })
    and report_authors.all_changes(
      before.report_authors,
      (key, _, now) => now is none or reports.has(key),
    )
}
