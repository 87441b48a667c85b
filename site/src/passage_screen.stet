// One passage, where surveyors measure it.
import calls
import icons { Icon }
import router
import widgets/dialog
import widgets/menus
import ../../share/measure { Measure }
import ../../src/passages { ShownPassage }
import ./closure_parts { CloseDialog, ClosureNotice }
import ./figure_forms { saving_all }
import ./history_list { HistoryList }
import ./layout { Shell }
import ./measure_card { MeasureCard }
import ./passage_forms { EditPassageDialog }
import ./report_parts { ProblemList, ReportDialog }

view PassageScreen(id: Text) at "/passages/{id}" in Shell {
  live shown = await Server.passages.get(id)
  live passage = @shown.passage
  live all = saving_all(@passage)

  <title>"{@passage.details.name}, {@shown.building_name}"</title>
  <a class="back" href="/buildings/{@shown.building_id}?tab=passages">
    <Icon name={icons.arrow_left}/>{@shown.building_name}
  </a>
  <header>
    <hgroup>
      <h1>{@passage.details.name}</h1>
      <p>"{@passage.kind.label} · {@shown.ends}"</p>
    </hgroup>
    if @shown.may_survey { <PassageMenu shown={@shown}/> }
  </header>
  if not @passage.details.note.is_blank() { <p class="note">{@passage.details.note}</p> }
  if @passage.closure is some(closure) {
    <ClosureNotice passage_id={id} closure={closure} may_survey={@shown.may_survey}/>
  }
  <Reports shown={@shown}/>
  <div class="columns">
    for measure in Measure.all if @passage.kind.needs(measure) {
      <MeasureCard passage={@passage} measure={measure} may_survey={@shown.may_survey} all={@all}/>
    }
  </div>
  if @shown.may_survey {
    <p><button class="primary" on.click={await @all.save()}>"Save all"</button></p>
    <p class="muted">
      "“Save all” saves what you've changed, and withdraws a figure whose box you've emptied. To say that a figure is still right, press its own button."
    </p>
    <HistoryList passage_id={id}/>
  }
}

view Reports(shown: ShownPassage) {
  var is_reporting = false

  if not shown.tallies.is_empty() {
    <div class="alert warning stack">
      <p>"Readers have reported this, and nobody has checked it yet."</p>
      <ProblemList tallies={shown.tallies}/>
    </div>
  }
  <p>
    if shown.may_report {
      <button on.click={@is_reporting = true}>
        <Icon name={icons.flag}/>"Report what you found"
      </button>
    } else {
      <a href="/sign-in">"Sign in to report what you found"</a>
    }
  </p>
  if @is_reporting {
    <ReportDialog passage={shown.passage} on.close={@is_reporting = false}/>
  }
}

view PassageMenu(shown: ShownPassage) {
  live decision = calls.deciding_on(shown.passage)
  var is_editing = false
  var is_closing = false

  action remove() {
    skip if running

    question = "Remove {shown.passage.details.name}?"
    detail = "Its measurements, their history and its reports go with it."
    if await dialog.confirm(question, detail, accept: "Remove", is_destructive: true) {
      await Server.passages.remove(@decision.seen)
      router.push("/buildings/{shown.building_id}?tab=passages")
    }
  }

  <menus.Menu>
    view label() { "Change" <Icon name={icons.chevron_down}/> }
    <menus.MenuItem on.click={@is_editing = true}>"Edit name and note"</menus.MenuItem>
    if shown.passage.closure is none {
      <menus.MenuItem on.click={@is_closing = true}>"Mark as closed"</menus.MenuItem>
    }
    <menus.MenuItem on.click={remove()}>"Remove passage"</menus.MenuItem>
  </menus.Menu>
  if @is_closing {
    <CloseDialog passage_id={shown.passage.id} on.close={@is_closing = false}/>
  }
  if @is_editing {
    <EditPassageDialog passage={shown.passage} on.close={@is_editing = false}/>
  }
}
