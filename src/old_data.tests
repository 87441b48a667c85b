// Gives a scene figures that earlier releases saved, and that this one refuses.
import server/backend
import server/http { SignedIn }
import server/saved_state
import server/scenarios { TestClient, kill, start }
import server/verbs { Verbs }
import ./routes
import ./state { database }

// Afterwards, the real server starts on what was saved.
pub fn save_step_in_metres(by: TestClient, stairs_id: Str) {
  kill()
  start(["RELEASE=earlier"])
  expect by.post("/steps/{stairs_id}", "").status() == 204
  kill()
  start(["RELEASE=this"])
}

pub fn earlier_release() {
  with saved_state.Store = database.open(state.store_options) {
    http.serve(
      "127.0.0.1",
      scenarios.port,
      routes.config(),
      routes.identify,
      backend.error_response,
      store: database.upkeep(),
      router => router.write("POST /steps/:id", save_step),
    )
  }
}

fn save_step(caller: SignedIn<Text>, id: Text) {
  database.change(caller, (db, tx) => db.set_measurement(edit tx, id, :step, 0.2))
}
