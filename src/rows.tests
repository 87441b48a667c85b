import calls { Edit }
import server/saved_state
import ../share/building { Name }
import ./buildings
import ./places
import ./roles { Role }
import ./state { State }

// What a person reads, and the ways that it can be typed.
type Sign = n | u | u_tilde | apostrophe | space

fn typings(sign: Sign) -> List<Text> {
  match sign {
    :n => ["n", "N", "n\u{200b}", "\u{ad}n", "\u{200e}N"]
    :u => ["u", "U", "u\u{feff}"]
    :u_tilde => ["ũ", "Ũ", "u\u{303}", "U\u{200d}\u{303}"]
    :apostrophe => ["'", "’", "‘", "ʼ", "`", "´"]
    :space => [" ", "  ", "\u{a0}", "\t", "\n", " \u{200b} "]
  }
}

// Each sign has a choice of how it's typed, for each of two surveyors.
type Spelling = [(Sign, [u8; 2]); 5]

fn typed(spelling: Spelling, surveyor: Int) -> Name {
  parts = spelling.map(((sign, choices)) => {
    ways = typings(sign)
    ways[Int(choices[surveyor]) % ways.size]
  })

  Name.of("M{parts.join("")}") else never
}

type Route = add_building | add_in_town | rename_building | add_place | rename_place

// Whether the route saves `second`, in a guide that already has `first`.
fn saves_both(route: Route, first: Name, second: Name) -> Bool {
  var db = State {}, tx = saved_state.fake_tx("ann", Moment.epoch(), Role.surveyor.rank())
  taken = BuildingDetails { name: first, town: first }
  (annex, hall) = (BuildingDetails { name: "Annex", town: first }, PlaceDetails { name: "Hall" })
  _ = buildings.add(edit db, edit tx, taken)
  annex_id = buildings.add(edit db, edit tx, annex)
  _ = places.add(edit db, edit tx, annex_id, PlaceDetails { name: first })
  hall_id = places.add(edit db, edit tx, annex_id, hall)

  (building, place) = (BuildingDetails { ..taken, name: second }, PlaceDetails { name: second })
  {
    match route {
      :add_building => _ = buildings.add(edit db, edit tx, building)
      :add_in_town => _ = buildings.add(edit db, edit tx, BuildingDetails { ..taken, town: second })
      :rename_building => _ = buildings.update(edit db, edit tx, annex_id, Edit.of(annex, building))
      :add_place => _ = places.add(edit db, edit tx, annex_id, place)
      :rename_place => _ = places.update(edit db, edit tx, hall_id, Edit.of(hall, place))
    }
  } catch calls.CallError(refusal) {
    expect refusal.message.contains("of that name")
    return false
  }

  true
}

test "a name is taken, however it's typed" (spelling: Spelling, route: Route) {
  expect not saves_both(route, typed(spelling, 0), typed(spelling, 1))
}

test "a name that reads differently is free" (spelling: Spelling, other: Sign, route: Route) {
  var changed = spelling
  changed[2].0 = other
  expect saves_both(route, typed(spelling, 0), typed(changed, 1)) == (other != spelling[2].0)
}
