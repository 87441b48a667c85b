// The buildings in a scene.
import server/scenarios { TestClient, anonymous }
import ../../share/building { BuildingDetails, Name }
import ../../share/passage { PassageDetails, PassageKind }
import ../../share/place { PlaceDetails }
import ../buildings { ShownBuilding }
import ../passages
import ../places
import ../practice
import ./requests { recording }
import ./users { signed_in }

pub fn new_building(by: TestClient, name: Name = "Clinic") -> Text {
  by.send(Server.buildings.add(BuildingDetails { name, town: "Embu" }))
}

pub fn practice_building() -> ShownBuilding {
  anonymous().send(Server.buildings.get(signed_in("admin").send(Server.practice.add())))
}

pub fn passage_id(building: ShownBuilding, name: Str) -> Text {
  building.plan.passages.first_where(it => it.details.name == name)?.id else never
}

pub fn place_id(building: ShownBuilding, name: Str) -> Text {
  building.plan.places.first_where(it => it.details.name == name)?.id else never
}

// The ids in a building whose gate is joined to its desk by one ramp.
pub data Clinic { id: Text, gate: Text, desk: Text, ramp: Text }

pub fn new_clinic(by: TestClient, name: Name = "Clinic") -> Clinic {
  id = new_building(by, name)
  gate = by.send(Server.places.add(id, PlaceDetails { name: "Gate", kind: :entrance }))
  desk = by.send(Server.places.add(id, PlaceDetails { name: "Desk", kind: :counter }))
  ramp = by.send(Server.passages.add(gate, desk, :ramp, PassageDetails { name: "Ramp" }))
  Clinic { id, gate, desk, ramp }
}

// Adds another passage from the gate to the desk.
pub fn Clinic.add(self, by: TestClient, kind: PassageKind, name: Name) -> Text {
  by.send(Server.passages.add(@gate, @desk, kind, PassageDetails { name }))
}

// The ids in a building where Ramp joins Gate to Lobby, and Stairs join Lobby to Landing.
pub data Hall { id: Text, ramp: Text, stairs: Text }

pub fn new_hall(by: TestClient) -> Hall {
  id = new_building(by, "Hall")
  gate = by.send(Server.places.add(id, PlaceDetails { name: "Gate", kind: :entrance }))
  lobby = by.send(Server.places.add(id, PlaceDetails { name: "Lobby" }))
  landing = by.send(Server.places.add(id, PlaceDetails { name: "Landing" }))
  Hall {
    id,
    ramp: by.send(Server.passages.add(gate, lobby, :ramp, PassageDetails { name: "Ramp" })),
    stairs: by.send(Server.passages.add(lobby, landing, :stairs, PassageDetails {
      name: "Stairs",
    })),
  }
}

pub fn Hall.measure_ramp(self, by: TestClient) {
  _ = by.send(recording(@ramp, :width, none, 110))
  _ = by.send(recording(@ramp, :step, none, 1))
  _ = by.send(recording(@ramp, :slope, none, 7.5))
}

// The ids in a building with two ways from Gate to Lobby: Ramp, or Path and Side door by way of
// Yard. Door goes on to Counter. Each is 100 cm wide and level, and Ramp has a slope of 5%.
pub data Office { id: Text, counter: Text, ramp: Text, door: Text, path: Text, side_door: Text }

pub fn new_office(by: TestClient) -> Office {
  id = new_building(by, name: "Office")
  gate = by.send(Server.places.add(id, PlaceDetails { name: "Gate", kind: :entrance }))
  lobby = by.send(Server.places.add(id, PlaceDetails { name: "Lobby" }))
  counter = by.send(Server.places.add(id, PlaceDetails { name: "Counter" }))
  yard = by.send(Server.places.add(id, PlaceDetails { name: "Yard" }))
  Office {
    id,
    counter,
    ramp: new_passage(by, "Ramp", :ramp, gate, lobby),
    door: new_passage(by, "Door", :door, lobby, counter),
    path: new_passage(by, "Path", :path, gate, yard),
    side_door: new_passage(by, "Side door", :door, yard, lobby),
  }
}

fn new_passage(by: TestClient, name: Name, kind: PassageKind, from: Text, to: Text) -> Text {
  id = by.send(Server.passages.add(from, to, kind, PassageDetails { name }))
  _ = by.send(recording(id, :width, none, 100))
  _ = by.send(recording(id, :step, none, 0))
  if kind == :ramp { _ = by.send(recording(id, :slope, none, 5)) }
  id
}

// The passages are in two buildings.
pub fn eleven_passages(by: TestClient) -> List<Text> {
  clinics = [new_clinic(by), new_clinic(by, name: "Annex")]
  List.filled_by(11, i => clinics[i % 2].add(by, :door, "Door"))
}
