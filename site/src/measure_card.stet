// One of a passage's measurements.
import icons { Icon }
import widgets/relative_time { RelativeTime }
import ../../share/measure { Measure }
import ../../share/passage { Passage }
import ./figure_forms { FigureForm, saving_all }
import ./symbols

pub view MeasureCard(passage: Passage, measure: Measure, may_survey: Bool, all: saving_all) {
  <div class="card stack measure" id="card-{measure.name}">
    <div class="row">
      <span class="emblem"><Icon name={symbols.of_measure(measure)}/></span>
      <h2>{measure.label}</h2>
    </div>
    <div>
      if passage.readings.get(measure) is some(reading) {
        <p class="figure">{measure.show(reading.amount)}</p>
        <p class="muted">"Measured " <RelativeTime at={reading.taken_at} is_past={true}/></p>
        if not passage.kind.can_have(measure, reading.amount) {
          <p class="warning">
            "Needs to be measured again, since it's too low for stairs. Until it is, no way through here is called usable."
          </p>
        }
      } else {
        <p class="figure warning">"Not measured"</p>
        <p class="muted">"Until it is, no way through here is called usable."</p>
      }
    </div>
    if may_survey {
      <FigureForm passage={passage} measure={measure} all={all}/>
    }
  </div>
}
