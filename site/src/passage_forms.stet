// The dialogs in which a surveyor describes a passage.
import editing { Draft }
import router
import ../../share/passage { Passage, PassageKind }
import ../../share/place { Place }
import ../../src/passages
import ./layout { FormButtons, FormDialog, Labelled }
import ./locking { GoodToKnow, LockingField }

pub view NewPassageDialog(places: List<Place>, on.close) {
  <FormDialog title="New passage" on.close={on.close()}>
    <form
      on.submit={
        // allow(unchecked-edit): Every field starts blank.
        id = await Server.passages.add(form)
        router.push("/passages/{id}")
      }
    >
      <LockingField
        label="Name"
        name="name"
        placeholder="Front door"
        saves={:new_passage}
        required
        autofocus
      />
      <label>
        "Kind of passage"
        <select name="kind" required>
          <option value="">"Choose a kind"</option>
          for kind in PassageKind.all { <option value={kind.name}>{kind.label}</option> }
        </select>
      </label>
      <PlaceSelect label="From" name="from" places={places}/>
      <PlaceSelect label="To" name="to" places={places}/>
      <GoodToKnow name="note" placeholder="Heavy, and opens outwards" saves={:new_passage}/>
      <FormButtons submit="Add passage" on.cancel={on.close()}/>
    </form>
  </FormDialog>
}

view PlaceSelect(label: Str, places: List<Place>, ...select) {
  <Labelled label={label}>
    <select required ...>
      <option value="">"Choose a place"</option>
      for place in places { <option value={place.id}>{place.details.name}</option> }
    </select>
  </Labelled>
}

pub view EditPassageDialog(passage: Passage, on.close) {
  var draft = Draft.of(passage.details)

  <FormDialog title="About this passage" on.close={on.close()}>
    <form
      edits={edit @draft}
      key={passage.id}
      on.submit={
        await Server.passages.update(passage.id, form)
        on.close()
      }
    >
      <LockingField label="Name" value={edit @draft.name} saves={:passage} required autofocus/>
      <GoodToKnow value={edit @draft.note} saves={:passage}/>
      <p class="muted">
        "To change its kind or its ends, remove it and add the right passage. If a colleague has measured it, or a report is waiting, only an admin can remove it."
      </p>
      <FormButtons submit="Save" on.cancel={on.close()}/>
    </form>
  </FormDialog>
}
