// Taking and correcting measurements.
import calls { Edit }
import server/backend { Tx }
import ../share/measure { Amount, Measure, Reading }
import ./access
import ./state { State }

// A call carries just one measurement, so it can't undo a colleague's change to another, however
// old the screen that it came from. None withdraws a figure, and the same figure renews its date.
export mutation record(
  edit db: State,
  edit tx: Tx,
  id: Text,
  measure: Measure,
  change: Edit<Amount?>,
) -> Amount? {
  access.check_surveyor(tx.role)
  var passage = access.passage(db, id)
  if not passage.kind.needs(measure) { fail calls.invalid("Only a ramp has a slope to measure.") }

  was = passage.readings.get(measure)?.amount
  now = change.over(was)
  passage.readings.set(measure, now.map(amount => Reading { amount, taken_at: tx.now }))
  db.passages.put(id, passage)
  now
}
