// One building.
import icons { Icon }
import ../../src/buildings
import ./building_forms { EditBuildingDialog }
import ./layout { Shell }
import ./places_table { PlacesTable }

view BuildingScreen(id: Text) at "/buildings/{id}" in Shell {
  live building = await Server.buildings.get(id)
  live details = @building.details
  var is_editing = false

  <title>"{@details.name}, {@details.town}"</title>
  <header>
    <hgroup>
      <h1>{@details.name}</h1>
      <p>"{@details.town} · {@details.kind.label}"</p>
    </hgroup>
    if @building.may_survey {
      <button class="ghost" on.click={@is_editing = true}>
        <Icon name={icons.pencil}/>"Edit building"
      </button>
    }
  </header>
  if not @details.note.is_blank() { <p class="note">{@details.note}</p> }
  <PlacesTable building={@building}/>
  if @is_editing {
    <EditBuildingDialog building={@building} on.close={@is_editing = false}/>
  }
}
