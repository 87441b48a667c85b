// The dialogs in which a surveyor describes a passage.
import editing { Draft }
import router
import ../../share/passage { Passage, PassageKind }
import ../../share/place { Place }
import ../../src/passages
import ./layout { FormButtons, FormDialog }
import ./locking { LockingField }

pub view NewPassageDialog(places: List<Place>, on.close) {
  live is_saving = not Server.passages.add.pending.is_empty()

  <FormDialog title="New passage" on.close={on.close()}>
    <form
      on.submit={
        // allow(unchecked-edit): Every field starts blank.
        id = await Server.passages.add(form)
        router.push("/passages/{id}")
      }
    >
      <LockingField
        label="Name"
        name="name"
        placeholder="Front door"
        is_saving={@is_saving}
        required
        autofocus
      />
      <label>
        "Kind of passage"
        <select name="kind" required>
          <option value="">"Choose a kind"</option>
          for kind in PassageKind.all { <option value={kind.name}>{kind.label}</option> }
        </select>
      </label>
      <PlaceSelect label="From" name="from" places={places}/>
      <PlaceSelect label="To" name="to" places={places}/>
      <label>
        "Good to know"
        <textarea
          name="note"
          placeholder="Heavy, and opens outwards"
          disabled={@is_saving}
        ></textarea>
      </label>
      <FormButtons submit="Add passage" on.cancel={on.close()}/>
    </form>
  </FormDialog>
}

view PlaceSelect(label: Str, places: List<Place>, ...select) {
  <div>
    <label>
      {label}
      <select required ...>
        <option value="">"Choose a place"</option>
        for place in places { <option value={place.id}>{place.details.name}</option> }
      </select>
    </label>
  </div>
}

pub view EditPassageDialog(passage: Passage, on.close) {
  var draft = Draft.of(passage.details)
  live is_saving = not Server.passages.update.pending.is_empty()

  <FormDialog title="About this passage" on.close={on.close()}>
    <form
      edits={edit @draft}
      key={passage.id}
      on.submit={
        await Server.passages.update(passage.id, form)
        on.close()
      }
    >
      <LockingField
        label="Name"
        value={edit @draft.name}
        is_saving={@is_saving}
        required
        autofocus
      />
      <label>
        "Good to know" <textarea value={edit @draft.note} disabled={@is_saving}></textarea>
      </label>
      <p class="muted">
        "To change its kind or its ends, remove it and add the right passage. If a colleague has measured it, or a report is waiting, only an admin can remove it."
      </p>
      <FormButtons submit="Save" on.cancel={on.close()}/>
    </form>
  </FormDialog>
}
