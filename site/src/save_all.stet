// "Save all". Each box has a form of its own, so this submits them all, and Stet checks each one
// and asks about a colleague's change just as it does for the box's own button. The forms offer
// their figures in place of saving them, and one call then saves them together.
import browser
import calls { CallError, Edit, LateEdit }
import form_state
import ../../share/measure { Amount, Corrections, Measure, still_blank }
import ../../share/passage { Passage }
import ../../src/measurements
import ./save_message
import ./wording

type Stage = idle | waiting | asking | sending | saved | refused(CallError)

pub helper saving_all(passage: Passage) {
  var forms = Map<Measure, HTMLFormElement>()
  var offers = Map<Measure, LateEdit<Amount?>>()
  var stage = Stage.idle
  pub live is_asking = @stage is :asking
  pub live is_running = @stage is :waiting | :asking | :sending

  pub fn add_form(measure: Measure, element: HTMLFormElement) { @forms[measure] = element }

  // Returns whether the figures were saved, and fails if this one is refused. Its form stays busy
  // until that's known.
  pub fn offer(measure: Measure, change: Edit<Amount?>) -> Bool {
    typed = form_state.for_later(change)

    // The server checks this too, but isn't asked if another box is wrong.
    if typed.now != typed.was { passage.kind.check(measure, typed.now) }
    @offers[measure] = typed

    await until @stage is not (:asking | :sending)
    if @stage is :refused(e) and e.field == measure.name { fail CallError { ..e, field: none } }
    @stage is :saved
  }

  pub fn save() {
    save_message.clear()

    // A form that's still saving its own figure would ignore being submitted.
    @stage = :waiting
    await until Server.measurements.record.pending.is_empty()

    (@offers, @stage) = (Map(), :asking)
    for element in @forms.values() { await element.request_submit() }
    if Measure.all.first_where(it => passage.kind.needs(it) and not @offers.has(it))
        is some(stopped) {
      @stage = :idle
      return point_out(stopped)
    }

    @stage = :sending
    corrections = Corrections {
      width: @offers.get(:width) else still_blank,
      step: @offers.get(:step) else still_blank,
      slope: @offers.get(:slope) else still_blank,
    }

    saved = await Server.measurements.record_all(passage.id, corrections) catch e {
      @stage = :refused(e)

      // Stet's own notice of this couldn't be taken away by a later save from a box.
      if e.kind is :unreachable { return save_message.show(e.message, kind: :error) }
      return point_out(Measure.from_name(e.field else "") else fail e)
    }

    @stage = :saved
    save_message.show(
      wording.saved(saved.map(it => (it, corrections.get(it).now))),
      kind: if saved.is_empty() { :info } else { :success },
    )
  }
}

// On a phone, the box that has the reason may be out of sight.
fn point_out(measure: Measure) {
  save_message.show("Nothing was saved. Check the {measure.noun}.")
  Window.focus("box-{measure.name}")
}
