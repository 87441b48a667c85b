// The buildings in a scene.
import server/scenarios { TestClient, anonymous }
import ../../share/building { BuildingDetails, Name }
import ../../share/measure { Amount, Measure }
import ../../share/passage { PassageDetails, PassageKind }
import ../../share/place { PlaceDetails }
import ../buildings { ShownBuilding }
import ../passages
import ../places
import ../practice
import ./requests { recording }
import ./users { signed_in }

// ## Any building

pub fn new_building(by: TestClient, name: Name = "Clinic") -> Text {
  by.send(Server.buildings.add(BuildingDetails { name, town: "Embu" }))
}

// `ends` are the names of places. `figures` are the width, the step and the slope, as far as
// they've been measured.
pub data Link { name: Name, kind: PassageKind, ends: (Name, Name), figures: List<Amount> = [] }

pub fn entrance(name: Name) -> PlaceDetails { PlaceDetails { name, kind: :entrance } }
pub fn room(name: Name) -> PlaceDetails { PlaceDetails { name } }

// Adds a building with these places and passages, in this order.
pub fn surveyed(by: TestClient, name: Name, spots: [PlaceDetails], links: [Link]) -> ShownBuilding {
  id = new_building(by, name)
  ids = Map.of(spots, spot => (spot.name, by.send(Server.places.add(id, spot))))
  for link in links {
    (some(from), some(to)) = (ids.get(link.ends.0), ids.get(link.ends.1)) else never
    passage = by.send(Server.passages.add(from, to, link.kind, PassageDetails { name: link.name }))
    record_first(by, passage, link.figures)
  }

  by.send(Server.buildings.get(id))
}

// `amounts` are as in a Link.
pub fn record_first(by: TestClient, passage: Str, amounts: [Amount]) {
  for i, amount in amounts {
    _ = by.send(recording(passage, Measure.all[i], none, amount))
  }
}

pub fn place_id(building: ShownBuilding, name: Str) -> Text {
  building.plan.places.first_where(it => it.details.name == name)?.id else never
}

pub fn passage_id(building: ShownBuilding, name: Str) -> Text {
  building.plan.passages.first_where(it => it.details.name == name)?.id else never
}

// ## Those that many scenes use

pub fn practice_building() -> ShownBuilding {
  anonymous().send(Server.buildings.get(signed_in("admin").send(Server.practice.add())))
}

pub data Clinic { id: Text, gate: Text, desk: Text, ramp: Text }

pub fn new_clinic(by: TestClient, name: Name = "Clinic") -> Clinic {
  spots = [entrance("Gate"), PlaceDetails { name: "Desk", kind: :counter }]
  clinic = surveyed(by, name, spots, [Link { name: "Ramp", kind: :ramp, ends: ("Gate", "Desk") }])
  Clinic {
    id: clinic.id,
    gate: place_id(clinic, "Gate"),
    desk: place_id(clinic, "Desk"),
    ramp: passage_id(clinic, "Ramp"),
  }
}

// Adds another passage from the gate to the desk.
pub fn Clinic.add(self, by: TestClient, kind: PassageKind, name: Name) -> Text {
  by.send(Server.passages.add(@gate, @desk, kind, PassageDetails { name }))
}

// The passages are in two buildings.
pub fn eleven_passages(by: TestClient) -> List<Text> {
  clinics = [new_clinic(by), new_clinic(by, name: "Annex")]
  List.filled_by(11, i => clinics[i % 2].add(by, :door, "Door"))
}

pub data Hall { id: Text, ramp: Text, stairs: Text }

pub fn new_hall(by: TestClient, ramp_figures: List<Amount> = []) -> Hall {
  hall = surveyed(
    by,
    "Hall",
    [entrance("Gate"), room("Lobby"), room("Landing")],
    [
      Link { name: "Ramp", kind: :ramp, ends: ("Gate", "Lobby"), figures: ramp_figures },
      Link { name: "Stairs", kind: :stairs, ends: ("Lobby", "Landing") },
    ],
  )

  Hall { id: hall.id, ramp: passage_id(hall, "Ramp"), stairs: passage_id(hall, "Stairs") }
}

pub const ramp_as_measured: List<Amount> = [110, 1, 7.5]

pub data Office { id: Text, counter: Text, ramp: Text, door: Text, path: Text, side_door: Text }

// It has two ways from Gate to Lobby.
pub fn new_office(by: TestClient) -> Office {
  spots = [entrance("Gate"), room("Lobby"), room("Counter"), room("Yard")]
  office = surveyed(by, "Office", spots, [
    Link { name: "Ramp", kind: :ramp, ends: ("Gate", "Lobby"), figures: [100, 0, 5] },
    Link { name: "Door", kind: :door, ends: ("Lobby", "Counter"), figures: [100, 0] },
    Link { name: "Path", kind: :path, ends: ("Gate", "Yard"), figures: [100, 0] },
    Link { name: "Side door", kind: :door, ends: ("Yard", "Lobby"), figures: [100, 0] },
  ])

  Office {
    id: office.id,
    counter: place_id(office, "Counter"),
    ramp: passage_id(office, "Ramp"),
    door: passage_id(office, "Door"),
    path: passage_id(office, "Path"),
    side_door: passage_id(office, "Side door"),
  }
}
