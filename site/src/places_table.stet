// A building's places, with the surveyors' buttons.
import calls
import icons { Icon }
import extra/data_table { column }
import widgets/dialog
import ../../share/place { Place, floor_name }
import ../../src/buildings { ShownBuilding }
import ../../src/places
import ./place_forms { EditPlaceDialog, NewPlaceDialog }

pub view PlacesTable(building: ShownBuilding) {
  var is_adding = false
  var edited_id: Text? = none
  live columns: List<data_table.Column> = [
    column("details.name", "Place"), column("details.kind", "Kind"),
    column("details.floor", "Floor"),
  ] + if building.may_survey { [data_table.actions_column("Change", width: 120)] } else { [] }

  live table = data_table.table(building.plan.places, place => place.id, @columns)

  <div class="row">
    <p class="muted">
      "A place is somewhere a person can be, such as the gate, the lobby or a counter."
    </p>
    if building.may_survey {
      <button class="primary end" on.click={@is_adding = true}>
        <Icon name={icons.plus}/>"Add a place"
      </button>
    }
  </div>
  <data_table.Table table={@table} label="Places" empty="No places have been described yet.">
    view cell(place, field) {
      match field {
        "details.name" => <strong>{place.details.name}</strong>
        "details.kind" => "{place.details.kind.label}"
        "details.floor" => "{floor_name(place.details.floor)}"
        else => <PlaceButtons place={place} on.open={@edited_id = place.id}/>
      }
    }
  </data_table.Table>
  if @table.page_count > 1 { <data_table.Footer table={@table}/> }
  if @is_adding {
    <NewPlaceDialog building={building} on.close={@is_adding = false}/>
  }
  if building.plan.places.first_where(it => it.id == @edited_id) is some(edited) {
    <EditPlaceDialog place={edited} on.close={@edited_id = none}/>
  }
}

view PlaceButtons(place: Place, on.open) {
  live name = place.details.name
  live decision = calls.deciding_on(place)

  <button class="ghost icon" aria-label="Edit {@name}" data-tip="Edit" on.click={on.open()}>
    <Icon name={icons.pencil}/>
  </button>
  <button
    class="ghost icon"
    aria-label="Remove {@name}"
    data-tip="Remove"
    on.click={
      if await dialog.confirm("Remove {@name}?", accept: "Remove", is_destructive: true) {
        await Server.places.remove(@decision.seen)
      }
    }
  >
    <Icon name={icons.trash_2}/>
  </button>
}
