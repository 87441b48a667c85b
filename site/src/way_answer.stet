// The answer for one destination: the way there, passage by passage, or what stops her.
import icons { Icon }
import locale
import ../../share/measure { Measure }
import ../../share/place { Place, floor_name }
import ../../share/plan { Plan }
import ../../src/directions { Directions }
import ../../src/search { Leg }
import ../../src/ways { Guide }
import ./symbols
import ./wording

pub view Answer(guide: Guide, goal: Place) {
  live fit = guide.directions?.fit

  <div id="answer" class="verdict {wording.tone(@fit)}" role="status" tabindex="-1">
    <Icon name={symbols.of_fit(@fit)}/>
    <div>
      <h2>{wording.headline(@fit, goal.details.name)}</h2>
      <p>{explanation(guide.directions)}</p>
    </div>
  </div>
  if guide.directions is some(found) {
    <ol class="way" aria-label="The way, passage by passage">
      for leg in found.legs key leg.passage.id {
        <li><Stop place={guide.plan.end(leg.from)}/><LegCard leg={leg}/></li>
      }
      <li><Stop place={goal}/></li>
    </ol>
    if not found.other_barriers.is_empty() {
      <OtherBarriers plan={guide.plan} legs={found.other_barriers}/>
    }
  }
}

fn explanation(directions: Directions?) -> Text {
  found = directions else return "There may be one, but the guide has no passages that lead there."
  count = found.legs.count(leg => leg.fit == found.fit)
  passages = count.with_noun("passage", "passages")
  match found.fit {
    :usable =>
      "Every passage on this way has been measured and meets your limits.{age_of(found.legs)}"
    :unknown =>
      "Nothing that's been measured stops you, but this way has {passages} still to measure."
    :blocked =>
      "Every surveyed way has a barrier. This one comes closest, and is blocked at {passages}."
  }
}

fn age_of(legs: [Leg]) -> Text {
  times = legs.flat_map(leg => Measure.all.filter_map(it => leg.passage.readings.get(it)?.taken_at))
  day = locale.local_date(times.min() else return "") else return ""
  " The oldest measurement is from {locale.date(day)}."
}

view Stop(place: Place) {
  <p>
    <span class="stop">{place.details.name}</span>
    <small class="muted">" · {floor_name(place.details.floor)}"</small>
  </p>
}

view OtherBarriers(plan: Plan, legs: List<Leg>) {
  <h3>"What blocks the other ways"</h3>
  <ul class="others">
    for leg in legs key leg.passage.id {
      <li><p class="muted">"From {plan.end(leg.from).details.name}"</p><LegCard leg={leg}/></li>
    }
  </ul>
}

view LegCard(leg: Leg) {
  live passage = leg.passage

  <div class="leg fit-{leg.fit.name}">
    <span class="emblem"><Icon name={symbols.of_passage(@passage.kind)}/></span>
    <div>
      <p>
        <a href="/passages/{@passage.id}">{@passage.details.name}</a>
        <span class="muted">" · {@passage.kind.label}"</span>
      </p>
      for i, found in leg.barriers key i { <p class="barrier danger">{wording.barrier(found)}</p> }
      <p class="figures">
        for measure in Measure.all if @passage.kind.needs(measure) {
          match @passage.readings.get(measure)?.amount {
            some(amount) if @passage.kind.can_have(measure, amount) => <span class="badge">
              "{measure.noun} {measure.show(amount)}"
            </span>
            some(amount) => <span class="badge warning wraps">
              "{measure.noun} {wording.doubted(measure, amount)}"
            </span>
            none => <span class="badge warning">"{measure.noun} not measured"</span>
          }
        }
      </p>
      if not @passage.details.note.is_blank() { <p class="note muted">{@passage.details.note}</p> }
    </div>
  </div>
}
