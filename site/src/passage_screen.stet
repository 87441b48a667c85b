// One passage, where surveyors measure it.
import calls
import icons { Icon }
import router
import widgets/dialog
import widgets/menus
import ../../share/measure { Measure }
import ../../src/passages { ShownPassage }
import ./history_list { HistoryList }
import ./layout { Shell }
import ./measure_card { MeasureCard }
import ./passage_forms { EditPassageDialog }

view PassageScreen(id: Text) at "/passages/{id}" in Shell {
  live shown = await Server.passages.get(id)
  live passage = @shown.passage

  <title>"{@passage.details.name}, {@shown.building_name}"</title>
  <a class="back" href="/buildings/{@shown.building_id}?tab=passages">
    <Icon name={icons.arrow_left}/>{@shown.building_name}
  </a>
  <header>
    <hgroup>
      <h1>{@passage.details.name}</h1>
      <p>"{@passage.kind.label} · {@shown.ends}"</p>
    </hgroup>
    if @shown.may_survey { <PassageMenu shown={@shown}/> }
  </header>
  if not @passage.details.note.is_blank() { <p class="note">{@passage.details.note}</p> }
  <div class="columns">
    for measure in Measure.all if @passage.kind.needs(measure) {
      <MeasureCard passage={@passage} measure={measure} may_survey={@shown.may_survey}/>
    }
  </div>
  if @shown.may_survey {
    <p class="muted">
      "Save a figure again to say that it's still right. Save it blank to withdraw it."
    </p>
    <HistoryList passage_id={id}/>
  }
}

view PassageMenu(shown: ShownPassage) {
  live decision = calls.deciding_on(shown.passage)
  var is_editing = false

  action remove() {
    skip if running

    question = "Remove {shown.passage.details.name}?"
    detail = "Its measurements and their history go with it."
    if await dialog.confirm(question, detail, accept: "Remove", is_destructive: true) {
      await Server.passages.remove(@decision.seen)
      router.push("/buildings/{shown.building_id}?tab=passages")
    }
  }

  <menus.Menu>
    view label() { "Change" <Icon name={icons.chevron_down}/> }
    <menus.MenuItem on.click={@is_editing = true}>"Edit name and note"</menus.MenuItem>
    <menus.MenuItem on.click={remove()}>"Remove passage"</menus.MenuItem>
  </menus.Menu>
  if @is_editing {
    <EditPassageDialog passage={shown.passage} on.close={@is_editing = false}/>
  }
}
