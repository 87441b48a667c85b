import test_tabs { open_tab }
import server/scenarios
import ../share/building { Name }
import ./main { play }

fn guide_of(buildings: [BuildingDetails]) -> State {
  var db = State {}
  for i, details in buildings { db.buildings.insert("{i}", state.Building { details }) }
  db
}

test "a search needs every word, from the name, the town or the kind" {
  db = guide_of([
    BuildingDetails { name: "Law Courts", town: "Nakuru", kind: :court },
    BuildingDetails { name: "huduma Centre", town: "Nakuru" },
    BuildingDetails { name: "Law Courts", town: "Kisumu", kind: :court },
  ])

  expect found_ids(db, "") == ["1", "2", "0"]
  expect found_ids(db, "NAKURU law") == ["0"]
  expect found_ids(db, "government") == ["1"]
  expect found_ids(db, "Kisumu huduma").is_empty()
}

fn found_ids(db: State, search: Str) -> List<Text> {
  list(none, db, search, none).buildings.map(it => it.id)
}

test "the second page starts where the first one ends" {
  db = guide_of(List.filled_by(26, i => {
    BuildingDetails { name: Name.of("Hall {10 + i}") else never, town: "Meru" }
  }))

  first = list(none, db, "", none)
  expect first.buildings.size == 24
  expect list(none, db, "", first.next).buildings.map(it => it.id) == ["24", "25"]
}

test "a visitor is told that a new guide is empty" with scenarios, test_tabs {
  play(() => {
    expect open_tab("/").is_visible("No buildings have been surveyed yet.")
  })
}
