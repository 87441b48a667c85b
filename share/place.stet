// A place is somewhere in a building that a person can be, such as the gate or a counter.
import fields
import ./building { Name }

pub table PlaceKind | label: Str {
  entrance          | "Entrance from the street"
  outdoors          | "Yard or car park"
  hall              | "Lobby or landing"
  counter           | "Service counter"
  room              | "Office or room"
  toilet            | "Toilet"
}

pub type Floor = Int where -9 <= it <= 99, "Enter a floor from -9 to 99. The ground floor is 0."

pub data PlaceDetails { name: Name, kind: PlaceKind = :room, floor: Floor = 0 }
pub data Place { key id: Text, details: PlaceDetails }

pub Place is fields.Fields

pub fn Place.is_entrance(self) -> Bool { @details.kind is :entrance }

pub fn floor_name(floor: Floor) -> Text {
  if floor == 0 {
    "Ground floor"
  } else if floor > 0 {
    "Floor {floor}"
  } else {
    "Basement {-floor}"
  }
}
