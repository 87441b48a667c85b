// Reporting a passage, and what everyone is shown of its reports.
import icons { Icon }
import locale
import ../../share/passage { Passage }
import ../../share/report { Problem, Tally, longest_note }
import ../../src/reports
import ./layout { FormButtons, FormDialog }
import ./locking { LockingTextArea }
import ./save_message

pub view ReportDialog(passage: Passage, on.close) {
  <FormDialog title="Report {passage.details.name}" on.close={on.close()}>
    // Phones are often shared, so what's typed here isn't kept on the device.
    <form
      data-never-store=""
      on.submit={
        await Server.reports.add(passage.id, form)
        save_message.show("Thank you. Your report is saved.", kind: :success)
        on.close()
      }
    >
      <fieldset name="problem">
        <legend>"What did you find?"</legend>
        for problem in Problem.all if problem.is_choice(passage.closure is not none) {
          <label>
            <input type="radio" name="problem" value={problem.name} required/>{problem.label}
          </label>
        }
      </fieldset>
      <div>
        <label>
          "Note (optional)"
          <LockingTextArea name="note" aria-describedby="note-hint" saves={:report}/>
        </label>
        <small class="muted" id="note-hint">
          "Up to {longest_note} characters. Only surveyors and admins read the note, and nobody is shown your name."
        </small>
      </div>
      <FormButtons submit="Send report" on.cancel={on.close()}/>
    </form>
  </FormDialog>
}

pub view ProblemList(tallies: List<Tally>) {
  <ul class="problems" aria-label="Reports that nobody has checked">
    for tally in tallies {
      <li>
        <Icon name={icons.flag}/>
        <span>
          <strong>{tally.problem.label}</strong>
          ": {tally.count.with_noun("report", "reports")}, latest {locale.moment_date(tally.latest)}"
        </span>
      </li>
    }
  </ul>
}
