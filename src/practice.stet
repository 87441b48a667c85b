// A made-up building that an admin can add, for training surveyors and showing the guide to
// readers.
import server/backend { Staff, Tx }
import ../share/building { BuildingDetails, Name, Note }
import ../share/measure { Amount, Measure, Reading }
import ../share/passage { Closure, PassageDetails, PassageKind }
import ../share/place { PlaceDetails }
import ./buildings
import ./conditions
import ./rows { SavedBuilding, SavedPassage, SavedPlace }
import ./state { State }

const details = BuildingDetails {
  name: "Practice Service Centre",
  town: "Mfano",
  note: "This building is made up. It's here for trying the guide, and for training surveyors.",
}

type Spot =
  | main_gate
  | side_gate
  | forecourt
  | lobby
  | counter
  | cashier
  | toilet
  | landing
  | office

table describe(spot: Spot) -> PlaceDetails {
  :main_gate => PlaceDetails { name: "Main gate", kind: :entrance }
  :side_gate => PlaceDetails { name: "Matatu stage gate", kind: :entrance }
  :forecourt => PlaceDetails { name: "Forecourt", kind: :outdoors }
  :lobby     => PlaceDetails { name: "Lobby", kind: :hall }
  :counter   => PlaceDetails { name: "ID card counter", kind: :counter }
  :cashier   => PlaceDetails { name: "Cash office", kind: :counter }
  :toilet    => PlaceDetails { name: "Toilets", kind: :toilet }
  :landing   => PlaceDetails { name: "Upper landing", kind: :hall, floor: 1 }
  :office    => PlaceDetails { name: "Bursary office", floor: 1 }
}

// `figures` are the width, the step and the slope, as far as they've been measured.
data Link {
  name: Name,
  kind: PassageKind,
  ends: (Spot, Spot),
  figures: List<Amount>,
  note: Note = "",
}

const links: List<Link> = [
  Link { name: "Cabro path", kind: :path, ends: (:main_gate, :forecourt), figures: [180, 0] },
  Link { name: "Wicket gate", kind: :door, ends: (:side_gate, :forecourt), figures: [68, 9] },
  Link { name: "Front steps", kind: :stairs, ends: (:forecourt, :lobby), figures: [240, 16] },
  Link {
    name: "Side ramp",
    kind: :ramp,
    ends: (:forecourt, :lobby),
    figures: [110, 1, 7.5],
    note: "To the left of the steps, behind the guard's hut.",
  },
  Link { name: "Glass doors", kind: :door, ends: (:counter, :lobby), figures: [150, 1.5] },
  Link { name: "Cash office door", kind: :door, ends: (:lobby, :cashier), figures: [85] },
  Link { name: "Toilet door", kind: :door, ends: (:lobby, :toilet), figures: [72, 4] },
  Link { name: "Main stairs", kind: :stairs, ends: (:lobby, :landing), figures: [130, 17] },
  Link { name: "Lift", kind: :lift, ends: (:lobby, :landing), figures: [] },
  Link { name: "Office door", kind: :door, ends: (:landing, :office), figures: [82, 0] },
]

export mutation add(_: Staff, edit db: State, edit tx: Tx) -> Text {
  (building_id, building) = (tx.new_id(), SavedBuilding { details })
  buildings.check_name_is_free(db, building_id, building)
  db.buildings.insert(building_id, building)

  place_ids = Spot.all.map(_ => tx.new_id())
  for spot in Spot.all {
    db.places.insert(place_ids[Int(spot)], SavedPlace { building_id, details: describe(spot) })
  }

  for link in links {
    invariant only_adds_passages(old db, db)
    invariant only_adds_first_entries(old db, db, tx.user_id, tx.now)
    invariant records_new_passages(old db, db)

    add_link(edit db, edit tx, building_id, place_ids, link)
  }

  building_id
}

fn add_link(edit db: State, edit tx: Tx, building_id: Str, place_ids: [Text], link: Link) {
  claim only_adds_passages(old db, db)
  claim only_adds_first_entries(old db, db, tx.user_id, tx.now)
  claim records_new_passages(old db, db)

  id = tx.new_id()
  db.passages.insert(id, SavedPassage {
    building_id,
    from: place_ids[Int(link.ends.0)],
    to: place_ids[Int(link.ends.1)],
    kind: link.kind,
    details: PassageDetails { name: link.name, note: link.note },
    closure: if link.kind == :lift {
      Closure { reason: "Out of order", since: tx.now }
    } else {
      none
    },
  })

  for i, amount in link.figures {
    invariant only_adds_passages(old db, db)
    invariant db.passages.row(id) is some(added)
      and every later: Measure { Int(later) < i or added.readings.get(later) is none }
    invariant only_adds_first_entries(old db, db, tx.user_id, tx.now)
    invariant records_new_passages(old db, db)

    db.set_measurement(edit tx, id, Measure.all[i], amount)
  }
}

// This shows the prover that the rules about changing a passage don't come into it.
spec fn only_adds_passages(before: State, after: State) -> Bool {
  every id: Text {
    before.passages.row(id) is none or identical(after.passages.row(id), before.passages.row(id))
  }
}

// The old entries are as they were, and each new one is true of a new passage.
spec fn only_adds_first_entries(before: State, after: State, user_id: Str, time: Moment) -> Bool {
  every key: (Text, Text) {
    identical(after.history.row(key), before.history.row(key))
      or (before.history.row(key) is none
        and before.passages.row(key.0) is none
        and after.history.row(key) is some(entry)
        and (entry.was is none and entry.surveyor_id == user_id and entry.at == time)
        and entry.now is some(amount)
        and after.passages.row(key.0) is some(passage)
        and passage.readings.get(entry.measure) == Reading { amount, taken_at: time })
  }
}

// Each figure of a new passage has a new entry.
spec fn records_new_passages(before: State, after: State) -> Bool {
  every id: Text, measure: Measure {
    if before.passages.row(id) is none
        and after.passages.row(id) is some(passage)
        and passage.readings.get(measure) is not none {
      conditions.adds_entry(before, after, id, measure)
    }
  }
}
