// The surveyors' list of passages with waiting reports, and the form that settles them.
import calls { Seen }
import fields
import locale
import extra/data_table { DataTable, column }
import ../../share/report { Outcome }
import ../../src/settling { Shown, WaitingPassage, WaitingReport }
import ./layout { FormButtons, FormDialog, Shell }
import ./locking { LockingField }
import ./save_message

data Row { id: Text, name: Text, building: Text, town: Text }

Row is fields.Fields

view SettlingScreen() at "/to-settle" in Shell {
  live waiting = await Server.settling.list()
  live by_id = Map.of(@waiting, it => (it.id, it))
  live rows =
    @waiting.map(it => Row { id: it.id, name: it.name, building: it.building, town: it.town })
  live columns = [
    column("name", "Passage"),
    column("building", "Building", filter: true),
    column("town", "Town", filter: true),
    column("reports", "Reports", cell_class: "whole-card", has_data: false),
  ]

  live table = data_table.table(@rows, row => row.id, @columns)

  // A copy, which doesn't follow the list, so that she settles only what she has been shown.
  var opened: WaitingPassage? = none

  <title>"To settle"</title>
  <header>
    <hgroup>
      <h1>"To settle"</h1>
      <p>"What readers have reported, with the longest-waiting first."</p>
    </hgroup>
  </header>
  <DataTable table={@table} label="Passages with waiting reports" empty="No reports are waiting.">
    view cell(row, field) {
      passage = @by_id.get(row.id) else return
      match field {
        "name" => <div class="titled">
          <a href="/passages/{row.id}">{row.name}</a>
          if passage.closure is not none { <span class="badge danger">"Closed"</span> }
        </div>
        "reports" => <div class="titled waiting">
          <ReportList reports={passage.reports}/>
          <button
            class="small"
            aria-label="Settle {row.name}, {row.building}"
            on.click={@opened = passage}
          >
            "Settle"
          </button>
        </div>
        else => "{@table.cell_text(row, field)}"
      }
    }
  </DataTable>
  if @opened is some(passage) {
    <SettleDialog key={passage.id} passage={passage} on.close={@opened = none}/>
  }
}

view ReportList(reports: List<WaitingReport>) {
  <ul class="reports">
    for report in reports {
      <li>
        <p><strong>{report.problem.label}</strong>", {locale.moment_date(report.at)}"</p>
        if not report.note.is_blank() { <p class="note muted">{report.note}</p> }
      </li>
    }
  </ul>
}

view SettleDialog(passage: WaitingPassage, on.close) {
  var is_closing = false

  <FormDialog title="Settle {passage.name}" on.close={on.close()}>
    // An outcome that was chosen for other reports mustn't come back.
    <form
      data-never-store=""
      on.submit={
        shown = Shown {
          passage_id: passage.id,
          closure: passage.closure,
          report_ids: passage.reports.map(it => it.id),
        }

        // allow(unchecked-edit): `passage` is a copy, which no refresh changes.
        await Server.settling.settle(Seen.of(shown), form)
        save_message.show("Settled.", kind: :success)
        on.close()
      }
    >
      <p class="muted">"{passage.building}, {passage.town}"</p>
      if passage.closure is some(closure) { <p class="note danger">"Closed: {closure.reason}"</p> }
      <ReportList reports={passage.reports}/>
      <fieldset name="outcome">
        <legend>"Outcome"</legend>
        for outcome in Outcome.all if outcome.is_choice(passage.closure is not none) {
          <label>
            <input
              type="radio"
              name="outcome"
              value={outcome.name}
              required
              on.change={@is_closing = outcome == :closed}
            />
            {outcome.label}
          </label>
        }
      </fieldset>
      if @is_closing {
        <LockingField
          label="Why is it closed? Everyone can read this."
          name="reason"
          saves={:settlement}
          required
        />
      }
      <FormButtons
        submit="Settle {passage.reports.size.with_noun("report", "reports")}"
        on.cancel={on.close()}
      />
    </form>
  </FormDialog>
}
