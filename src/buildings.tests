import test_tabs { css, open_tab }
import server/scenarios { anonymous, wait }
import ../share/building { BuildingKind, Name }
import ./helpers/users { joined, surveyor }
import ./main { play }

fn guide_of(buildings: [BuildingDetails]) -> State {
  var db = State {}
  for i, details in buildings { db.buildings.insert("{i}", SavedBuilding { details }) }
  db
}

test "a search needs every word, from the name, the town or the kind" {
  db = guide_of([
    BuildingDetails { name: "Law Courts", town: "Nakuru", kind: :court },
    BuildingDetails { name: "huduma Centre", town: "Nakuru" },
    BuildingDetails { name: "Law Courts", town: "Kisumu", kind: :court },
  ])

  expect found_ids(db, "") == ["1", "2", "0"]
  expect found_ids(db, "NAKURU law") == ["0"]
  expect found_ids(db, "government") == ["1"]
  expect found_ids(db, "Kisumu huduma").is_empty()
}

test "a search has room for the longest name, town and kind" {
  (name, kind) = (Name.of("ũ".repeat(80)) else never, each(BuildingKind.all))
  db = guide_of([BuildingDetails { name, town: name, kind }])
  expect found_ids(db, Search.of("{name} {name} {kind.label}") else never) == ["0"]
}

fn found_ids(db: State, search: Search) -> List<Text> {
  list(none, db, search, none).buildings.map(it => it.id)
}

test "the second page starts where the first one ends" {
  db = guide_of(List.filled_by(26, i => {
    BuildingDetails { name: Name.of("Hall {10 + i}") else never, town: "Meru" }
  }))

  first = list(none, db, "", none)
  expect first.buildings.size == 24
  expect list(none, db, "", first.next).buildings.map(it => it.id) == ["24", "25"]
}

test "a visitor is told that a new guide is empty" with scenarios, test_tabs {
  play(() => {
    expect open_tab("/").is_visible("No buildings have been surveyed yet.")
  })
}

test "a surveyor adds a building and corrects its town, and a visitor finds it"
    with scenarios, test_tabs {
  play(() => {
    tab = surveyor("otieno").open_tab("/")
    tab.click("Add a building")
    tab.type("Name", "Law Courts")
    tab.type("Town", "Kisii")
    tab.type("Kind of building", "Court or police station")
    tab.click("Add building")
    tab.click("Edit building")
    tab.type("Town", "Kisumu")
    tab.click("Save")

    visitor = open_tab("/", browser: "visitor")
    visitor.type("Search buildings", "kisii")
    wait(1s)
    expect visitor.is_visible("No building matches “kisii”.")
    visitor.type("Search buildings", "kisumu")
    wait(1s)
    expect not visitor.is_visible("Add a building")
    visitor.click("Law Courts")
    expect visitor.texts(css("hgroup p")) == ["Kisumu · Court or police station"]
    expect not visitor.is_visible("Edit building")
  })
}

test "a visitor can't have every building checked for ten thousand words" with scenarios {
  play(() => {
    search = "e ".repeat(10_000)
    expect anonymous().post("/_calls/buildings/list", `{"search":"` + search + `"}`).status() == 400
  })
}

const clinic = BuildingDetails { name: "Clinic", town: "Embu" }

test "a building is listed once, however its name is typed" with scenarios {
  play(() => {
    otieno = surveyor("otieno")
    _ = otieno.send(Server.buildings.add(clinic))
    expect otieno.send(Server.buildings.add(BuildingDetails {
      name: " CLINIC",
      town: "embu ",
    })) fails e and e.message.contains("already has a building")

    elsewhere = BuildingDetails { ..clinic, town: "Meru" }
    id = otieno.send(Server.buildings.add(elsewhere))
    expect otieno.send(Server.buildings.update(id, Edit.of(elsewhere, clinic))) fails e
      and e.message.contains("already has a building")
  })
}

test "Murang'a is one town, whichever apostrophe a phone types" with scenarios {
  play(() => {
    otieno = surveyor("otieno")
    _ = otieno.send(Server.buildings.add(BuildingDetails { ..clinic, town: "Murang'a" }))
    again = Server.buildings.add(BuildingDetails { ..clinic, town: "Murang’a" })
    expect otieno.send(again) fails e and e.message.contains("already has a building")
  })
}

test "a reader or a visitor can't add or edit a building" with scenarios {
  play(() => {
    id = surveyor("otieno").send(Server.buildings.add(clinic))
    moved = BuildingDetails { ..clinic, town: "Meru" }
    amina = joined("amina")
    expect amina.send(Server.buildings.add(moved)) fails e and e.kind is :forbidden
    expect amina.send(Server.buildings.update(id, Edit.of(clinic, moved))) fails e
      and e.kind is :forbidden
    expect anonymous().send(Server.buildings.add(moved)) fails e and e.kind is :signed_out
  })
}
