// A reader's own reports, and what came of each.
import locale
import widgets/dialog
import ../../src/reports { OwnReport }
import ./layout { Shell }

view MyReportsScreen() at "/my-reports" in Shell {
  live own = await Server.reports.mine()

  <title>"My reports"</title>
  <header>
    <hgroup>
      <h1>"My reports"</h1>
      <p>"Each waits until a surveyor settles it. Nobody is shown that it's yours."</p>
    </hgroup>
  </header>
  if @own.is_empty() {
    <p class="empty">
      "You have no reports. You can report a passage from its screen, or from your way."
    </p>
  }
  <ul class="list own-reports" tabindex="-1">
    for report in @own { <ReportRow report={report}/> }
  </ul>
}

view ReportRow(report: OwnReport) {
  <li>
    <div class="titled">
      <a href="/passages/{report.passage_id}">"{report.passage}, {report.building}"</a>
      <p>"{report.problem.label}, reported {locale.moment_date(report.at)}"</p>
      if not report.note.is_blank() { <p class="note muted">{report.note}</p> }
      if report.settlement is some(settled) {
        <span class="badge wraps">"{settled.outcome.label}, {locale.moment_date(settled.at)}"</span>
      } else {
        <span class="badge warning">"Waiting"</span>
      }
    </div>
    <button
      aria-label="Delete my report of {report.passage}"
      on.click={
        question = "Delete your report of {report.passage}?"
        if await dialog.confirm(question, accept: "Delete", is_destructive: true) {
          await Server.reports.delete(report.passage_id, report.id)
        }
      }
    >
      "Delete"
    </button>
  </li>
}
