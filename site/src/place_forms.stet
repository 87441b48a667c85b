// The dialogs in which a surveyor describes a place.
import editing { Draft }
import ../../share/place { Place, PlaceDetails, PlaceKind }
import ../../src/buildings { ShownBuilding }
import ../../src/places
import ./layout { FormButtons, FormDialog }
import ./locking { LockingField }

pub view NewPlaceDialog(building: ShownBuilding, on.close) {
  // A survey starts from the street.
  var draft = Draft<PlaceDetails>.blank().preset((edit new) => {
    if building.plan.places.is_empty() { new.kind.set(:entrance) }
  })

  <FormDialog title="New place" on.close={on.close()}>
    <form
      edits={edit @draft}
      key={building.id}
      on.submit={
        _ = await Server.places.add(building.id, form)
        on.close()
      }
    >
      <PlaceFields details={edit @draft}/>
      <FormButtons submit="Add place" on.cancel={on.close()}/>
    </form>
  </FormDialog>
}

pub view EditPlaceDialog(place: Place, on.close) {
  var draft = Draft.of(place.details)

  <FormDialog title="About this place" on.close={on.close()}>
    <form
      edits={edit @draft}
      key={place.id}
      on.submit={
        await Server.places.update(place.id, form)
        on.close()
      }
    >
      <PlaceFields details={edit @draft}/>
      <FormButtons submit="Save" on.cancel={on.close()}/>
    </form>
  </FormDialog>
}

view PlaceFields(edit details: Draft<PlaceDetails>) {
  <LockingField label="Name" value={edit @details.name} saves={:place} required autofocus/>
  <label>
    "Kind of place"
    <select value={edit @details.kind}>
      for kind in PlaceKind.all { <option value={kind.name}>{kind.label}</option> }
    </select>
  </label>
  if @details.kind.value() is some(:entrance) {
    <p class="muted">
      "Readers are taken to be able to get this far. If the gate itself could stop someone, make this the pavement outside it, and add the gate as a passage."
    </p>
  }
  <LockingField
    label="Floor (0 is the ground floor)"
    type="number"
    value={edit @details.floor}
    saves={:place}
    required
  />
}
