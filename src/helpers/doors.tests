// Passages for the tests that need no server.
import ../../share/measure { Amount, Reading, Readings }
import ../../share/passage { Passage, PassageDetails, PassageKind }
import ../fit { Fit }

pub fn measured(
  kind: PassageKind,
  width: Amount?,
  step: Amount?,
  slope: Amount? = none,
) -> Passage {
  Passage {
    id: "passage",
    from: "a",
    to: "b",
    kind,
    details: PassageDetails { name: "Passage" },
    readings: Readings { width: taken(width), step: taken(step), slope: taken(slope) },
  }
}

fn taken(amount: Amount?) -> Reading? { Reading { amount: try amount, taken_at: Moment.epoch() } }

// A door that's named for its ends, which fits `wheelchair` as it's told to.
pub fn door(from: Str, to: Str, wanted: Fit) -> Passage {
  width: Amount? = match wanted {
    :usable => 90
    :unknown => none
    :blocked => 60
  }

  Passage { ..measured(:door, width, 0), id: "{from}{to}", from, to }
}

pub type Room = Int where 0 <= it <= 4

pub fn doors_between(links: [(Room, Room, Fit)]) -> List<Passage> {
  links[..min(links.size, 10)].map(((from, to, wanted)) => door("{from}", "{to}", wanted))
}
