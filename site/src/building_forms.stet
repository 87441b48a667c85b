// The dialogs in which a surveyor describes a building.
import editing { Draft }
import router
import ../../share/building { BuildingDetails, BuildingKind }
import ../../src/buildings { ShownBuilding }
import ./layout { Field, FormButtons, FormDialog }

pub view NewBuildingDialog(on.close) {
  var draft = Draft<BuildingDetails>.blank()

  <FormDialog title="New building" on.close={on.close()}>
    <form
      edits={edit @draft}
      key="new"
      on.submit={
        id = await Server.buildings.add(form)
        router.push("/buildings/{id}")
      }
    >
      <BuildingFields details={edit @draft}/>
      <FormButtons submit="Add building" on.cancel={on.close()}/>
    </form>
  </FormDialog>
}

pub view EditBuildingDialog(building: ShownBuilding, on.close) {
  var draft = Draft.of(building.details)

  <FormDialog title="About this building" on.close={on.close()}>
    <form
      edits={edit @draft}
      key={building.id}
      on.submit={
        await Server.buildings.update(building.id, form)
        on.close()
      }
    >
      <BuildingFields details={edit @draft}/>
      <FormButtons submit="Save" on.cancel={on.close()}/>
    </form>
  </FormDialog>
}

view BuildingFields(edit details: Draft<BuildingDetails>) {
  <Field label="Name" value={edit @details.name} required autofocus/>
  <Field label="Town" value={edit @details.town} required/>
  <label>
    "Kind of building"
    <select value={edit @details.kind}>
      for kind in BuildingKind.all { <option value={kind.name}>{kind.label}</option> }
    </select>
  </label>
  <label>
    "Good to know"
    <textarea
      value={edit @details.note}
      placeholder="The street, the nearest matatu stage, opening hours"
    ></textarea>
  </label>
}
