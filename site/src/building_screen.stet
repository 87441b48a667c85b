// One building.
import icons { Icon }
import widgets/tabs
import ../../share/plan { Plan }
import ../../src/buildings
import ../../src/ways
import ./building_forms { EditBuildingDialog, RemoveBuildingButton }
import ./layout { Shell }
import ./passages_table { PassagesTable }
import ./places_table { PlacesTable }
import ./way_finder { AskForLimits, Choice, WayFinder }

table Tab  | label: Str {
  way      | "Find a way"
  places   | "Places"
  passages | "Passages"
}

view BuildingScreen(
  id: Text,
  edit tab: Tab = :way,
  from: Text? = none,
  to: Text? = none,
) at "/buildings/{id}" in Shell {
  live building = await Server.buildings.get(id)
  live guide = await Server.ways.find(id, from, to)
  live details = @building.details
  var is_editing = false

  <title>"{@details.name}, {@details.town}"</title>
  <header>
    <hgroup>
      <h1>{@details.name}</h1>
      <p>"{@details.town} · {@details.kind.label}"</p>
    </hgroup>
    if @building.may_survey {
      <button class="ghost" on.click={@is_editing = true}>
        <Icon name={icons.pencil}/>"Edit building"
      </button>
    }
    if @building.may_remove { <RemoveBuildingButton building={@building}/> }
  </header>
  if not @details.note.is_blank() { <p class="note">{@details.note}</p> }
  if @building.may_survey { <SurveyWarning plan={@building.plan}/> }
  <tabs.Tabs
    id="parts"
    aria-label="About this building"
    items={Tab.all}
    selected={@tab}
    on.select={@tab = value}
  >
    view label(item) { {item.label} }
  </tabs.Tabs>
  <tabs.Panel id="parts" class="stack">
    match @tab {
      :way => if @guide is some(guide) {
        <WayFinder building_id={id} guide={guide} answered={Choice { from, to }}/>
      } else {
        <AskForLimits building_id={id}/>
      }
      :places => <PlacesTable building={@building}/>
      :passages => <PassagesTable building={@building}/>
    }
  </tabs.Panel>
  if @is_editing {
    <EditBuildingDialog building={@building} on.close={@is_editing = false}/>
  }
}

// Says what keeps readers from being given any way at all.
view SurveyWarning(plan: Plan) {
  live unjoined = plan.unjoined().map(place => place.details.name)

  if not plan.places.any(place => place.is_entrance()) {
    <p class="alert warning">"This building needs an entrance, since that's where ways start."</p>
  } else if plan.places.size > 1 and not @unjoined.is_empty() {
    <p class="alert warning">"These places still need a passage: {@unjoined.join(", ")}."</p>
  }
}
