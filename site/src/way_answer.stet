// The answer for one destination: the way there, passage by passage, or what stops her.
import icons { Icon }
import locale
import ../../share/measure { Measure }
import ../../share/place { Place, floor_name }
import ../../src/directions { Directions }
import ../../src/search { Leg }
import ../../src/ways { Guide }
import ./report_parts { ProblemList, ReportDialog }
import ./symbols
import ./wording

pub view Answer(guide: Guide, goal: Place) {
  live fit = guide.directions?.fit
  live is_yes_but = @fit == :usable and guide.directions?.is_reported == true
  live tone: Literal = if @is_yes_but { "warning" } else { wording.tone(@fit) }

  // The form isn't in its passage's card, which goes if her way changes while she's typing.
  var reporting_id: Text? = none

  <div id="answer" class="verdict {@tone}" role="status" tabindex="-1">
    <Icon name={if @is_yes_but { icons.flag } else { symbols.of_fit(@fit) }}/>
    <div>
      if @is_yes_but {
        <h2>{wording.yes_but}</h2>
        <p>"Your way to {goal.details.name} has a report that nobody has checked yet."</p>
      } else {
        <h2>{wording.headline(@fit, goal.details.name)}</h2>
      }
      <p>{explanation(guide.directions)}</p>
    </div>
  </div>
  if guide.directions is some(found) {
    <ol class="way" aria-label="The way, passage by passage">
      for leg in found.legs key leg.passage.id {
        <li>
          <Stop place={guide.plan.end(leg.from)}/>
          <LegCard guide={guide} leg={leg} on.report={@reporting_id = leg.passage.id}/>
        </li>
      }
      <li><Stop place={goal}/></li>
    </ol>
    if not found.other_barriers.is_empty() {
      <OtherBarriers guide={guide} legs={found.other_barriers} on.report={@reporting_id = value}/>
    }
  }
  if @reporting_id is some(id)
      and guide.plan.passages.first_where(it => it.id == id) is some(passage) {
    <ReportDialog key={id} passage={passage} on.close={@reporting_id = none}/>
  }
}

fn explanation(directions: Directions?) -> Text {
  found = directions else return "There may be one, but the guide has no passages that lead there."
  count = found.legs.count(leg => leg.fit == found.fit)
  passages = count.with_noun("passage", "passages")
  match found.fit {
    :usable =>
      "Every passage on this way has been measured and meets your limits.{age_of(found.legs)}"
    :unknown =>
      "Nothing that's been measured stops you, but this way has {passages} still to measure."
    :blocked =>
      "Every surveyed way has a barrier. This one comes closest, and is blocked at {passages}."
  }
}

fn age_of(legs: [Leg]) -> Text {
  times = legs.flat_map(leg => Measure.all.filter_map(it => leg.passage.readings.get(it)?.taken_at))
  day = locale.local_date(times.min() else return "") else return ""
  " The oldest measurement is from {locale.date(day)}."
}

view Stop(place: Place) {
  <p>
    <span class="stop">{place.details.name}</span>
    <small class="muted">" · {floor_name(place.details.floor)}"</small>
  </p>
}

view OtherBarriers(guide: Guide, legs: List<Leg>, on.report: Text) {
  <h3>"What blocks the other ways"</h3>
  <ul class="others">
    for leg in legs key leg.passage.id {
      <li>
        <p class="muted">"From {guide.plan.end(leg.from).details.name}"</p>
        <LegCard guide={guide} leg={leg} on.report={on.report(leg.passage.id)}/>
      </li>
    }
  </ul>
}

view LegCard(guide: Guide, leg: Leg, on.report) {
  live passage = leg.passage

  <div class="leg fit-{leg.fit.name}">
    <span class="emblem"><Icon name={symbols.of_passage(@passage.kind)}/></span>
    <div>
      <p>
        <a href="/passages/{@passage.id}">{@passage.details.name}</a>
        <span class="muted">" · {@passage.kind.label}"</span>
      </p>
      for i, found in leg.barriers key i { <p class="barrier danger">{wording.barrier(found)}</p> }
      if guide.tallies.get(@passage.id) is some(tallies) and not tallies.is_empty() {
        <ProblemList tallies={tallies}/>
      }
      <p class="figures">
        for measure in Measure.all if @passage.kind.needs(measure) {
          match @passage.readings.get(measure)?.amount {
            some(amount) if @passage.kind.can_have(measure, amount) => <span class="badge">
              "{measure.noun} {measure.show(amount)}"
            </span>
            some(amount) => <span class="badge warning wraps">
              "{measure.noun} {wording.doubted(measure, amount)}"
            </span>
            none => <span class="badge warning">"{measure.noun} not measured"</span>
          }
        }
      </p>
      if not @passage.details.note.is_blank() { <p class="note muted">{@passage.details.note}</p> }
      <p>
        <button class="small" aria-label="Report {@passage.details.name}" on.click={on.report()}>
          <Icon name={icons.flag}/>"Report"
        </button>
      </p>
    </div>
  </div>
}
