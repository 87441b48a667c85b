// Taking and correcting measurements.
import calls { Edit }
import server/backend { Tx, User }
import ../share/measure { Amount, Measure }
import ./access
import ./account
import ./rows { SavedEntry }
import ./state { State }

// A call carries just one measurement, so it can't undo a colleague's change to another, however
// old the screen that it came from. None withdraws a figure, and the same figure renews its date.
export mutation record(
  edit db: State,
  edit tx: Tx,
  id: Text,
  measure: Measure,
  change: Edit<Amount?>,
) -> Amount? {
  access.check_surveyor(tx.role)
  passage = access.passage(db, id)
  if not passage.kind.needs(measure) { fail calls.invalid("Only a ramp has a slope to measure.") }

  was = passage.readings.get(measure)?.amount
  now = change.over(was)
  if was is none and now is none { fail calls.invalid("Enter the figure that you measured.") }

  db.set_measurement(edit tx, id, measure, now)
  now
}

pub data Entry { key id: Text, surveyor: Text, deed: Text, at: Moment }

// Newest first.
export query history(user: User, db: State, id: Text) -> List<Entry> {
  access.history(db, user, id).reversed().map(((key, saved)) => Entry {
    id: key.1,
    surveyor: account.name_of(db, saved.surveyor_id),
    deed: deed_of(saved),
    at: saved.at,
  })
}

fn deed_of(entry: SavedEntry) -> Text {
  measure = entry.measure
  match (entry.was, entry.now) {
    (_, none) => "withdrew the {measure.noun}"
    (none, some(now)) => "measured the {measure.noun} as {measure.show(now)}"
    (some(was), some(now)) if was == now => "confirmed the {measure.noun} as {measure.show(now)}"
    (some(was), some(now)) =>
      "corrected the {measure.noun} from {measure.show(was)} to {measure.show(now)}"
  }
}
