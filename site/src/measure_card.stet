// One of a passage's measurements. Each has a form of its own, which its button saves by itself.
import browser
import editing { Draft }
import icons { Icon }
import widgets/relative_time { RelativeTime }
import ../../share/measure { Measure, digits }
import ../../share/passage { Passage, PassageKind, lowest_stair }
import ../../src/measurements
import ./locking { LockingInput }
import ./save_all { saving_all }
import ./save_message
import ./symbols
import ./wording

table how_to_take(measure: Measure, kind: PassageKind) -> Text {
  :width | _       => "The narrowest gap, with any door fully open. Enter 300 for anything wider."
  :step  | :stairs => "The tallest single step. On stairs that's at least {Measure.step.show(lowest_stair)}."
  :step  | _       => "The tallest single step, kerb or sill. Enter 0 if it's level."
  :slope | _       => "How many centimetres it rises in one level metre, at its steepest. 1 in 12 is 8.3."
}

pub view MeasureCard(passage: Passage, measure: Measure, may_survey: Bool, all: saving_all) {
  <div class="card stack measure" id="card-{measure.name}">
    <div class="row">
      <span class="emblem"><Icon name={symbols.of_measure(measure)}/></span>
      <h2>{measure.label}</h2>
    </div>
    <div>
      if passage.readings.get(measure) is some(reading) {
        <p class="figure">{measure.show(reading.amount)}</p>
        <p class="muted">"Measured " <RelativeTime at={reading.taken_at} is_past={true}/></p>
        if not passage.kind.can_have(measure, reading.amount) {
          <p class="warning">
            "Needs to be measured again, since it's too low for stairs. Until it is, no way through here is called usable."
          </p>
        }
      } else {
        <p class="figure warning">"Not measured"</p>
        <p class="muted">"Until it is, no way through here is called usable."</p>
      }
    </div>
    if may_survey {
      <MeasureForm passage={passage} measure={measure} all={all}/>
    }
  </div>
}

view MeasureForm(passage: Passage, measure: Measure, all: saving_all) {
  live saved = passage.readings.get(measure)?.amount
  var typed = ""
  var fresh_starts = 0

  live is_saving =
    all.is_running or Server.measurements.record.pending.any(it => it.args.measure == measure)

  // A draft shows 110 as "110.0". Rewriting that any later would count as her edit, and the box
  // would stop following the saved figure. So the form starts afresh whenever the ".0" is put back,
  // as it is by a save or by "Use theirs".
  var draft = Draft.of(@saved)
    .preset((edit new) => if @saved is some(amount) { editing.enter(edit new, digits(amount)) })

  task drop_point_zero {
    restart on @draft.text()

    if @saved is some(amount)
        and @draft.text() == "{digits(amount)}.0"
        and @draft.text() != @typed {
      @fresh_starts += 1
    }
  }

  <form
    edits={edit @draft}
    key="{passage.id} {measure.name} {@fresh_starts}"
    on.mount={all.add_form(measure, element)}
    on.submit={
      if all.is_asking {
        if await all.offer(measure, form) { form.reset() }
      } else {
        save_message.clear()
        figure = @draft.value()
        await Server.measurements.record(passage.id, measure, form)
        form.reset()
        save_message.show(wording.saved([(measure, figure)]), kind: :success)
      }
    }
  >
    <div class="entry">
      <div>
        // Stet puts a reason after the label, which keeps it outside the box.
        <label class="input">
          <LockingInput
            id="box-{measure.name}"
            aria-label="{measure.label} in {measure.unit}"
            aria-describedby="help-{measure.name}"
            inputmode="decimal"
            autocomplete="off"
            is_saving={@is_saving}
            value={edit @draft}
            on.input={@typed = @draft.text()}
          />
          <Icon name={icons.lock}/>
          <span>{measure.unit}</span>
        </label>
      </div>
      <button>"Save {measure.noun}"</button>
    </div>
    <small class="muted" id="help-{measure.name}">{how_to_take(measure, passage.kind)}</small>
  </form>
}
