// The surveyors' list of passages that still lack measurements.
import fields
import extra/data_table { DataTable, column }
import ../../src/gaps { Gap }
import ./layout { Shell }

data Row { id: Text, name: Text, ends: Text, building: Text, town: Text, missing: Text }

Row is fields.Fields

fn Row.new(gap: Gap) -> Row {
  Gap { id, name, ends, building, town, missing } = gap
  Row { id, name, ends, building, town, missing: missing.map(it => Text(it.noun)).join(", ") }
}

view GapsScreen() at "/to-measure" in Shell {
  live survey = await Server.gaps.list()
  live done = @survey.passage_count - @survey.gaps.size
  live rows = @survey.gaps.map(gap => Row(gap))
  live columns = [
    column("name", "Passage", also_shows: ["ends"]),
    column("building", "Building", filter: true),
    column("town", "Town", filter: true),
    column("missing", "Still needs"),
  ]

  live table = data_table.table(@rows, row => row.id, @columns)

  <title>"To measure"</title>
  <header>
    <hgroup>
      <h1>"To measure"</h1>
      <p>"No way through these passages is called usable until they've been measured."</p>
    </hgroup>
  </header>
  if @survey.passage_count > 0 {
    <label class="slim">
      "Fully measured: {@done} of {@survey.passage_count.with_noun("passage", "passages")}"
      <progress value={@done} max={@survey.passage_count}></progress>
    </label>
  }
  <DataTable table={@table} label="Passages to measure" empty="There's nothing left to measure.">
    view cell(row, field) {
      match field {
        "name" => <div class="titled">
          <a class="row-link" href="/passages/{row.id}">{row.name}</a>
          <small>{row.ends}</small>
        </div>
        "missing" => <span class="badge warning">{row.missing}</span>
        else => "{@table.cell_text(row, field)}"
      }
    }
  </DataTable>
}
