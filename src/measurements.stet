// Taking and correcting measurements.
import calls { CallError, Edit, LateEdit }
import server/backend { Tx, User }
import ../share/measure { Amount, Corrections, Measure, Reading, Readings }
import ./access
import ./account
import ./conditions
import ./roles { Role }
import ./rows { SavedEntry, SavedPassage }
import ./state { State }

// A call carries just one measurement, so it can't undo a colleague's change to another, however
// old the screen that it came from. None withdraws a figure, and the same figure renews its date.
export mutation record(
  edit db: State,
  edit tx: Tx,
  id: Text,
  measure: Measure,
  change: Edit<Amount?>,
) -> Amount? {
  // It's accepted just when it suits the passage, and a surveyor has been shown the figure that it
  // replaces. `over` gives what was typed, and only for the figure that was seen.
  claim every seen: Amount? {
    if change.over(seen) returns given {
      succeeds
          == (old tx.role >= Role.surveyor.rank() and may_replace(old db, id, measure, seen, given))
        and if succeeds { result == given }
    }
  }

  // It saves the figure given, where it was asked to, and changes nothing else but the history.
  claim if succeeds {
    (old db).passages.row(id) is some(before)
      and db.passages.row(id) is some(after)
      and change.over(before.readings.get(measure)?.amount) == result
      and sets_one_figure(before, after, measure, result, old tx.now)
      and db.passages.differs_only_at(old db.passages, id)
      and identical(db, State { ..old db, passages: db.passages, history: db.history })
  } else {
    identical(db, old db)
  }

  access.check_surveyor(tx.role)
  passage = access.passage(db, id)
  was = passage.readings.get(measure)?.amount
  now = change.over(was)
  passage.kind.check(measure, now)
  if was is none and now is none { fail calls.invalid("Enter the figure that you measured.") }

  db.set_measurement(edit tx, id, measure, now)
  now
}

// "Save all". It's one change, so all of her new figures are saved or none. It returns their
// measures.
export mutation record_all(
  edit db: State,
  edit tx: Tx,
  id: Text,
  corrections: Corrections,
) -> List<Measure> {
  // It's accepted just when it's from a surveyor, and each new figure would be accepted by itself.
  claim succeeds
    == (old tx.role >= Role.surveyor.rank()
      and (old db).passages.row(id) is some(before)
      and every measure: Measure {
        box = corrections.get(measure)
        not is_new(before, measure, box) or may_replace(old db, id, measure, box.was, box.now)
      })

  // It saves all of her new figures or none, and changes nothing else but the history.
  claim if succeeds {
    (old db).passages.row(id) is some(before)
      and db.passages.row(id) is some(after)
      and result == Measure.all.filter(it => is_new(before, it, corrections.get(it)))
      and sets_listed_figures(before, after, result, corrections, old tx.now)
      and db.passages.differs_only_at(old db.passages, id)
      and identical(db, State { ..old db, passages: db.passages, history: db.history })
  } else {
    identical(db, old db)
  }

  // Each gets exactly one entry. That it's true, and in her name, is one of `State.rules`.
  claim if succeeds { adds_one_entry_each(old db, db, id, result) }

  // A figure or its date is only ever lost to someone who was shown it and changed it.
  claim every measure: Measure {
    was = (old db).passages.row(id)?.readings.get(measure)
    box = corrections.get(measure)
    db.passages.row(id)?.readings.get(measure) == was
      or (box.was == was?.amount and box.now != box.was)
  }

  access.check_surveyor(tx.role)
  passage = access.passage(db, id)

  // A box that she didn't change is skipped even if it's out of date, so a colleague's figure
  // stays.
  new_measures = Measure.all.filter(measure => {
    LateEdit { was, now } = corrections.get(measure)
    now != was and now != passage.readings.get(measure)?.amount
  })

  for i, measure in new_measures {
    invariant every done in new_measures[..i] {
      may_replace(db, id, done, corrections.get(done).was, corrections.get(done).now)
    }

    check_correction(passage, measure, corrections.get(measure)) catch e {
      fail CallError { ..e, field: measure.name }
    }
  }

  for i, measure in new_measures {
    invariant db.passages.row(id) is some(so_far)
      and sets_listed_figures(passage, so_far, new_measures[..i], corrections, tx.now)
    invariant db.passages.differs_only_at(old db.passages, id)
    invariant adds_one_entry_each(old db, db, id, new_measures[..i])
    invariant conditions.entries_are_true(old db, db, tx.user_id, tx.now)
    invariant conditions.history_lasts(old db, db)

    db.set_measurement(edit tx, id, measure, corrections.get(measure).now)
  }

  new_measures
}

fn check_correction(passage: SavedPassage, measure: Measure, correction: LateEdit<Amount?>) {
  passage.kind.check(measure, correction.now)
  if correction.was != passage.readings.get(measure)?.amount {
    fail calls.invalid(
      "The {measure.noun} has changed since you saw it. Please check it and try again."
    )
  }
}

spec fn may_replace(db: State, id: Str, measure: Measure, seen: Amount?, given: Amount?) -> Bool {
  db.passages.row(id) is some(passage)
    and (measure != :slope or passage.kind == :ramp)
    and not (measure == :step and passage.kind == :stairs and given is some(step) and step < 5)
    and passage.readings.get(measure)?.amount == seen
    and (seen is not none or given is not none)
}

// The passage has that figure and date, and its other figures, its closure and the rest are as they
// were.
spec fn sets_one_figure(
  before: SavedPassage,
  after: SavedPassage,
  measure: Measure,
  given: Amount?,
  taken_at: Moment,
) -> Bool {
  reading = given.map(amount => Reading { amount, taken_at })
  readings = match measure {
    :width => Readings { ..before.readings, width: reading }
    :step => Readings { ..before.readings, step: reading }
    :slope => Readings { ..before.readings, slope: reading }
  }

  after == SavedPassage { ..before, readings }
}

// She has changed the box, and not to what's already saved.
spec fn is_new(passage: SavedPassage, measure: Measure, box: LateEdit<Amount?>) -> Bool {
  box.now != box.was and box.now != passage.readings.get(measure)?.amount
}

// Those measures have her figures and that date, and all the rest of the passage is as it was.
spec fn sets_listed_figures(
  before: SavedPassage,
  after: SavedPassage,
  measures: [Measure],
  corrections: Corrections,
  taken_at: Moment,
) -> Bool {
  after == SavedPassage { ..before, readings: after.readings } and every measure: Measure {
    after.readings.get(measure)
      == if measures.has(measure) {
        corrections.get(measure).now.map(amount => Reading { amount, taken_at })
      } else {
        before.readings.get(measure)
      }
  }
}

// The passage gains one entry for each of those measures, and the history gains no others.
spec fn adds_one_entry_each(before: State, after: State, id: Str, measures: [Measure]) -> Bool {
  (every measure in measures { conditions.adds_entry(before, after, id, measure) })
    and every key: (Text, Text) {
      if before.history.row(key) is none and after.history.row(key) is some(entry) {
        key.0 == id and measures.has(entry.measure) and every other: (Text, Text) {
          other == key or not conditions.is_new_entry(before, after, other, entry.measure)
        }
      }
    }
}

pub data Entry { key id: Text, surveyor: Text, deed: Text, at: Moment }

// Newest first.
export query history(user: User, db: State, id: Text) -> List<Entry> {
  access.history(db, user, id).reversed().map(((key, saved)) => Entry {
    id: key.1,
    surveyor: account.name_of(db, saved.surveyor_id),
    deed: deed_of(saved),
    at: saved.at,
  })
}

fn deed_of(entry: SavedEntry) -> Text {
  measure = entry.measure
  match (entry.was, entry.now) {
    (_, none) => "withdrew the {measure.noun}"
    (none, some(now)) => "measured the {measure.noun} as {measure.show(now)}"
    (some(was), some(now)) if was == now => "confirmed the {measure.noun} as {measure.show(now)}"
    (some(was), some(now)) =>
      "corrected the {measure.noun} from {measure.show(was)} to {measure.show(now)}"
  }
}
