// Marking a passage as closed, and as open again.
import calls
import locale
import ../../share/passage { Closure }
import ../../src/closures
import ./layout { FormButtons, FormDialog }
import ./locking { LockingField }

pub view CloseDialog(passage_id: Text, on.close) {
  <FormDialog title="Close this passage" on.close={on.close()}>
    <form
      on.submit={
        await Server.closures.close(passage_id, form)
        on.close()
      }
    >
      <p class="muted">"Nobody is sent this way until it's reopened. Its measurements are kept."</p>
      <LockingField
        label="Why is it closed?"
        name="reason"
        placeholder="Out of order"
        saves={:closure}
        required
        autofocus
      />
      <FormButtons submit="Close passage" on.cancel={on.close()}/>
    </form>
  </FormDialog>
}

pub view ClosureNotice(passage_id: Text, closure: Closure, may_survey: Bool) {
  live decision = calls.deciding_on(closure)

  <div class="alert danger row">
    <p>"Closed: {closure.reason} (since {locale.date_time(closure.since)})"</p>
    if may_survey {
      <button class="end" on.click={await Server.closures.reopen(passage_id, @decision.seen)}>
        "Reopen"
      </button>
    }
  </div>
}
