// Adding, editing and removing a building.
import calls
import editing { Draft }
import icons { Icon }
import router
import widgets/dialog
import ../../share/building { BuildingDetails, BuildingKind }
import ../../src/buildings { Contents, ShownBuilding }
import ./layout { FormButtons, FormDialog }
import ./locking { GoodToKnow, LockingField }

pub view NewBuildingDialog(on.close) {
  var draft = Draft<BuildingDetails>.blank()

  <FormDialog title="New building" on.close={on.close()}>
    <form
      edits={edit @draft}
      key="new"
      on.submit={
        id = await Server.buildings.add(form)
        router.push("/buildings/{id}?tab=places")
      }
    >
      <BuildingFields details={edit @draft}/>
      <FormButtons submit="Add building" on.cancel={on.close()}/>
    </form>
  </FormDialog>
}

pub view EditBuildingDialog(building: ShownBuilding, on.close) {
  var draft = Draft.of(building.details)

  <FormDialog title="About this building" on.close={on.close()}>
    <form
      edits={edit @draft}
      key={building.id}
      on.submit={
        await Server.buildings.update(building.id, form)
        on.close()
      }
    >
      <BuildingFields details={edit @draft}/>
      <FormButtons submit="Save" on.cancel={on.close()}/>
    </form>
  </FormDialog>
}

view BuildingFields(edit details: Draft<BuildingDetails>) {
  <LockingField label="Name" value={edit @details.name} saves={:building} required autofocus/>
  <LockingField label="Town" value={edit @details.town} saves={:building} required/>
  <label>
    "Kind of building"
    <select value={edit @details.kind}>
      for kind in BuildingKind.all { <option value={kind.name}>{kind.label}</option> }
    </select>
  </label>
  <GoodToKnow
    value={edit @details.note}
    saves={:building}
    placeholder="The street, the nearest matatu stage, opening hours"
  />
}

pub view RemoveBuildingButton(building: ShownBuilding) {
  live decision =
    calls.deciding_on(Contents { id: building.id, details: building.details, plan: building.plan })

  <button
    class="ghost"
    on.click={
      question = "Remove {building.details.name}?"
      detail =
        "All of its places, passages, measurements and reports go with it. This can't be undone."
      if await dialog.confirm(question, detail, accept: "Remove", is_destructive: true) {
        await Server.buildings.remove(@decision.seen)
        router.push("/")
      }
    }
  >
    <Icon name={icons.trash_2}/>"Remove building"
  </button>
}
