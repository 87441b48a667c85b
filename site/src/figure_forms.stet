// Saving a passage's figures, by a box's own button or by "Save all".
//
// Each box has a form of its own. Stet checks a box, asks about a colleague's change to it and
// shows a refusal at it only while that form is being submitted, and only the form's one handler
// can read its Edit. So "Save all" submits each form, whose handler then has to hand its figure
// over in place of saving it.
import browser
import calls { CallError, Edit, LateEdit }
import editing { Draft }
import form_state
import icons { Icon }
import ../../share/measure { Amount, Corrections, Measure, still_blank }
import ../../share/passage { Passage, PassageKind, lowest_stair }
import ../../src/measurements
import ./locking { LockingInput }
import ./point_zero { dropping_point_zero }
import ./save_message
import ./wording

// ## One box

pub view FigureForm(passage: Passage, measure: Measure, all: saving_all) {
  live saved = passage.readings.get(measure)?.amount
  var draft = Draft.of(@saved).preset((edit new) => point_zero.leave_out(edit new, @saved))
  live whole = dropping_point_zero(@saved, @draft.text())

  <form
    edits={edit @draft}
    key="{passage.id} {measure.name} {@whole.fresh_starts}"
    on.mount={all.add_form(measure, element)}
    on.submit={
      if all.is_gathering {
        if await all.hand_over(measure, form) { form.reset() }
        return
      }

      save_message.clear()
      figure = @draft.value()
      await Server.measurements.record(passage.id, measure, form)
      form.reset()
      show_saved([(measure, figure)])
    }
  >
    <div class="entry">
      <div>
        // Stet puts a reason after the label, which keeps it outside the box.
        <label class="input">
          <LockingInput
            id="box-{measure.name}"
            aria-label="{measure.label} in {measure.unit}"
            aria-describedby="help-{measure.name}"
            inputmode="decimal"
            autocomplete="off"
            saves={:figure(measure)}
            is_held={all.is_running}
            value={edit @draft}
            on.input={@whole.note_typing(@draft.text())}
          />
          <Icon name={icons.lock}/>
          <span>{measure.unit}</span>
        </label>
      </div>
      <button>"Save {measure.noun}"</button>
    </div>
    <small class="muted" id="help-{measure.name}">{how_to_take(measure, passage.kind)}</small>
  </form>
}

table how_to_take(measure: Measure, kind: PassageKind) -> Text {
  :width | _       => "The narrowest gap, with any door fully open. Enter 300 for anything wider."
  :step  | :stairs => "The tallest single step. On stairs that's at least {Measure.step.show(lowest_stair)}."
  :step  | _       => "The tallest single step, kerb or sill. Enter 0 if it's level."
  :slope | _       => "How many centimetres it rises in one level metre, at its steepest. 1 in 12 is 8.3."
}

// ## "Save all"

type Figures = Map<Measure, LateEdit<Amount?>>

// A press is stopped at a box whose form didn't hand its figure over, and refused by the server.
type Outcome = saved(List<(Measure, Amount?)>) | stopped_at(Measure) | refused(CallError)

pub helper saving_all(passage: Passage) {
  var forms = Map<Measure, HTMLFormElement>()
  var gathered = Figures()
  var latest: Outcome? = none
  pub var is_running = false
  pub var is_gathering = false

  pub fn add_form(measure: Measure, element: HTMLFormElement) { @forms[measure] = element }

  // One press, from start to end.
  pub fn save() {
    save_message.clear()
    @is_running = true
    await gather()
    outcome = await send(passage, @gathered)
    (@latest, @is_running) = (outcome, false)
    announce(outcome)
  }

  fn gather() {
    // A form that's still saving its own figure would ignore being submitted.
    await until Server.measurements.record.pending.is_empty()

    (@gathered, @is_gathering) = (Map(), true)
    for element in @forms.values() { await element.request_submit() }
    @is_gathering = false
  }

  // Keeps the form busy until the press has ended. Returns whether it saved, and fails if this
  // figure is refused, which puts the reason at its box.
  pub fn hand_over(measure: Measure, change: Edit<Amount?>) -> Bool {
    figure = form_state.for_later(change)

    // The server checks this too, but isn't asked if another box is wrong.
    if figure.now != figure.was { passage.kind.check(measure, figure.now) }
    @gathered[measure] = figure

    await until not @is_running
    if @latest is some(:refused(e)) and e.field == measure.name {
      fail CallError { ..e, field: none }
    }

    @latest is some(:saved(_))
  }
}

fn send(passage: Passage, figures: Figures) -> Outcome {
  stopped = Measure.all.first_where(it => passage.kind.needs(it) and not figures.has(it))
  if stopped is some(measure) { return :stopped_at(measure) }

  corrections = Corrections {
    width: figures.get(:width) else still_blank,
    step: figures.get(:step) else still_blank,
    slope: figures.get(:slope) else still_blank,
  }

  saved = await Server.measurements.record_all(passage.id, corrections) catch e {
    return :refused(e)
  }

  :saved(saved.map(it => (it, corrections.get(it).now)))
}

fn announce(outcome: Outcome) {
  match outcome {
    :saved(figures) => show_saved(figures)
    :stopped_at(measure) => point_out(measure)

    // Stet's own notice of this couldn't be taken away by a later save from a box.
    :refused(e) if e.kind is :unreachable => save_message.show(e.message, kind: :error)
    :refused(e) => point_out(Measure.from_name(e.field else "") else fail e)
  }
}

fn show_saved(figures: [(Measure, Amount?)]) {
  save_message.show(wording.saved(figures), kind: if figures.is_empty() { :info } else { :success })
}

// On a phone, the box that has the reason may be out of sight.
fn point_out(measure: Measure) {
  save_message.show("Nothing was saved. Check the {measure.noun}.")
  Window.focus("box-{measure.name}")
}
