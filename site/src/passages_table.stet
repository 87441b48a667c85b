// A building's passages, each of which links to its own screen.
import fields
import icons { Icon }
import extra/data_table { column }
import ../../share/measure { Amount, Measure }
import ../../share/passage { Passage, PassageKind }
import ../../share/plan { Plan }
import ../../src/buildings { ShownBuilding }
import ./passage_forms { NewPassageDialog }
import ./wording

data Row {
  id: Text,
  name: Text,
  ends: Text,
  kind: PassageKind,
  width: Amount?,
  step: Amount?,
  slope: Amount?,
  is_closed: Bool,
}

Row is fields.Fields

fn Row.new(plan: Plan, passage: Passage) -> Row {
  Row {
    id: passage.id,
    name: passage.details.name,
    ends: plan.ends_of(passage),
    kind: passage.kind,
    width: passage.readings.width?.amount,
    step: passage.readings.step?.amount,
    slope: passage.readings.slope?.amount,
    is_closed: passage.closure is not none,
  }
}

pub view PassagesTable(building: ShownBuilding) {
  var is_adding = false
  live rows = building.plan.passages.map(passage => Row(building.plan, passage))
  live columns = [
    column("name", "Passage"),
    column("kind", "Kind"),
    column("width", "Width"),
    column("step", "Step"),
    column("slope", "Slope"),
  ]

  live table = data_table.table(@rows, row => row.id, @columns)

  <div class="row">
    <p class="muted">"A passage is a door, path, ramp, stairway or lift that joins two places."</p>
    if building.may_survey and building.plan.places.size >= 2 {
      <button class="primary end" on.click={@is_adding = true}>
        <Icon name={icons.plus}/>"Add a passage"
      </button>
    } else if building.may_survey {
      <a class="end" href="/buildings/{building.id}?tab=places">"Add two places first"</a>
    }
  </div>
  <data_table.Table table={@table} label="Passages" empty="No passages have been described yet.">
    view cell(row, field) {
      match field {
        "name" => <div class="titled">
          <a class="row-link" href="/passages/{row.id}">{row.name}</a>
          <small>{row.ends}</small>
          if row.is_closed { <span class="badge danger">"Closed"</span> }
        </div>
        "kind" => "{row.kind.label}"
        "width" => <Figure kind={row.kind} measure={:width} amount={row.width}/>
        "step" => <Figure kind={row.kind} measure={:step} amount={row.step}/>
        else => <Figure kind={row.kind} measure={:slope} amount={row.slope}/>
      }
    }
  </data_table.Table>
  if @table.page_count > 1 { <data_table.Footer table={@table}/> }
  if @is_adding {
    <NewPassageDialog places={building.plan.places} on.close={@is_adding = false}/>
  }
}

view Figure(kind: PassageKind, measure: Measure, amount: Amount?) {
  if amount is some(measured) and kind.can_have(measure, measured) {
    {measure.show(measured)}
  } else if amount is some(measured) {
    <span class="badge warning wraps">{wording.doubted(measure, measured)}</span>
  } else if kind.needs(measure) {
    <span class="badge warning">"Not measured"</span>
  } else {
    <span class="muted">"–"</span>
  }
}
