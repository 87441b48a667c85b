// Adding, editing and removing a building's places.
import calls { Edit, Seen }
import server/backend { Tx }
import ../share/place { Place, PlaceDetails }
import ./access
import ./rows { SavedPlace }
import ./state { State }

export mutation add(edit db: State, edit tx: Tx, building_id: Text, details: PlaceDetails) -> Text {
  access.check_surveyor(tx.role)
  _ = access.building(db, building_id)
  (id, place) = (tx.new_id(), SavedPlace { building_id, details })
  check_name_is_free(db, id, place)
  db.places.insert(id, place)
  id
}

export mutation update(
  edit db: State,
  edit tx: Tx,
  id: Text,
  change: Edit<PlaceDetails>,
) -> PlaceDetails {
  access.check_surveyor(tx.role)
  var place = access.place(db, id)
  details = change.over(place.details)
  if details.kind == :entrance and place.details.kind != :entrance {
    access.check_may_make_entrance(db, tx.role, id)
  }

  place.details = details
  check_name_is_free(db, id, place)
  db.places.put(id, place)
  place.details
}

export mutation remove(edit db: State, edit tx: Tx, seen: Seen<Place>) {
  access.check_surveyor(tx.role)
  id = seen.value.id
  seen.check_unchanged(access.place(db, id).shown(id))
  if db.has_passage_at(id) {
    fail calls.invalid("Passages still lead to that place. Remove them first.")
  }

  db.places.remove(id)
}

// Directions name the places on the way, so two with one name would mislead.
fn check_name_is_free(db: State, id: Str, place: SavedPlace) {
  namesakes = db.places.all_with_key(it => it.name, place.name_key()).keys()
  if namesakes.any(other_id => other_id != id) {
    fail calls.invalid("This building already has a place of that name.", field: "name")
  }
}
