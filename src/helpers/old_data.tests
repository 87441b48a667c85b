// Gives a scene figures that earlier releases saved, and that this one refuses.
import server/backend
import server/http { SignedIn }
import server/private_rows { Private }
import server/saved_state
import server/scenarios { TestClient, kill, start }
import server/verbs { Verbs }
import ../../share/measure { Amount, Tenths }
import ../routes
import ../rows { UncappedLimits, UncappedLimitsRow }
import ../state { database }

pub fn save_step_in_metres(by: TestClient, stairs_id: Str) {
  post_to_earlier_release(by, "/steps/{stairs_id}")
}

// Her door is 80 cm, and her step 2 cm.
pub fn save_slope_limit(by: TestClient, slope: Amount) {
  post_to_earlier_release(by, "/limits/{slope.units}")
}

// Afterwards, the real server starts on what was saved.
fn post_to_earlier_release(by: TestClient, path: Str) {
  kill()
  start(["RELEASE=earlier"])
  expect by.post(path, "").status() == 204
  kill()
  start(["RELEASE=this"])
}

pub fn earlier_release() {
  with saved_state.Store = database.open(state.store_options) {
    http.serve(
      "127.0.0.1",
      scenarios.port,
      routes.config(),
      routes.identify,
      backend.error_response,
      store: database.upkeep(),
      router => {
        router.write("POST /steps/:id", save_step)
        router.write("POST /limits/:tenths", save_limits)
      },
    )
  }
}

fn save_step(caller: SignedIn<Text>, id: Text) {
  database.change(caller, (db, tx) => db.set_measurement(edit tx, id, :step, 0.2))
}

fn save_limits(caller: SignedIn<Text>, tenths: Int) {
  slope = Amount.of(Tenths.units(tenths)) else never
  limits = UncappedLimits { narrowest_door: 80, highest_step: 2, steepest_ramp: slope }
  database.change(
    caller,
    (db, tx) => db.limits.put(tx.user_id, Private(tx.user_id, UncappedLimitsRow { limits })),
  )
}
