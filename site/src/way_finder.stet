// Where a reader picks a destination in a building.
import icons { Icon }
import router
import web
import ../../share/place { Place, floor_name }
import ../../share/plan { Plan, starts_of }
import ../../src/fit { Fit }
import ../../src/ways { Guide }
import ./building_map { BuildingMap }
import ./symbols
import ./way_answer { Answer }
import ./wording

// ## What she has chosen

// The ids of places. With no `from` she starts at the best entrance.
pub data Choice { from: Text?, to: Text? }

// Only an address has a blank for no place.
fn Choice.address(self, building_id: Str) -> Href {
  "/buildings/{building_id}?from={@from else ""}&to={@to else ""}"
}

fn choice_in(url: Str) -> Choice { Choice { from: id_in(url, "from"), to: id_in(url, "to") } }

fn id_in(url: Str, name: Str) -> Text? {
  (_, id) = try web.query_pairs(url).first_where(pair => pair.0 == name)
  if id.is_empty() { none } else { id }
}

// ## What she's shown

type Verdict = checking | judged(fit: Fit?, is_reported: Bool)
data Offer { place: Place, verdict: Verdict, is_marked: Bool }
type Panel = checking | answered(goal: Place?)
data Shown { offers: List<Offer>, panel: Panel }

// Until a new start is answered. No verdict for an earlier one is ever shown.
fn while_checking(plan: Plan, latest: Choice) -> Shown {
  starts = starts_of(plan, latest.from)
  offers = plan.places
    .filter(place => not starts.has(place.id))
    .map(place => Offer { place, verdict: :checking, is_marked: place.id == latest.to })

  Shown { offers, panel: :checking }
}

// If she has since picked another destination, this is still true, so it stays until the reply.
fn as_answered(guide: Guide, answered: Choice) -> Shown {
  offers = guide.destinations.map(it => Offer {
    place: it.place,
    verdict: :judged(it.fit, it.is_reported),
    is_marked: it.place.id == answered.to,
  })

  goal: Place? = offers.first_where(it => it.is_marked)?.place
  Shown { offers, panel: :answered(goal) }
}

// `guide` is the server's answer for `answered`. Stet keeps a screen's parameters as they were
// until the next reply has come, so her latest choice has to be read from the address.
pub view WayFinder(building_id: Text, guide: Guide, answered: Choice) {
  live latest = choice_in(router.shown_url())
  live is_new_start = @latest.from != answered.from
  live shown = if @is_new_start {
    while_checking(guide.plan, @latest)
  } else {
    as_answered(guide, answered)
  }

  live has_answer = @shown.panel is :answered(some(_))

  // A screen reader then reads out the answer, and a phone scrolls to it.
  task show_answer {
    restart on answered.to

    if @has_answer { Window.focus("answer") }
  }

  if is_gone(guide, @latest.from) or is_gone(guide, @latest.to) {
    <p class="alert warning">"That link is to a place that's no longer in the guide."</p>
  }
  <div class="finder" class.has-answer={@has_answer}>
    <div class="stack picker">
      <StartSelect
        places={guide.plan.places}
        start={if is_gone(guide, @latest.from) { none } else { @latest.from }}
        on.choose={router.replace(Choice { ..@latest, from: value }.address(building_id))}
      />
      <h2>"Where do you need to go?"</h2>
      if @shown.offers.is_empty() {
        <p class="empty">"Nothing inside has been surveyed yet."</p>
      }
      <ul class="destinations">
        for offer in @shown.offers key offer.place.id {
          <OfferLink
            offer={offer}
            href={Choice { ..@latest, to: offer.place.id }.address(building_id)}
          />
        }
      </ul>
    </div>
    <div class="stack result">
      match @shown.panel {
        :checking => <p class="empty" role="status">"Checking the ways from your start…"</p>
        :answered(goal) => {
          if goal is some(place) {
            <a class="back" href={Choice { ..@latest, to: none }.address(building_id)}>
              <Icon name={icons.arrow_left}/>"Choose another place"
            </a>
            <Answer guide={guide} goal={place}/>
          }
          if not guide.plan.passages.is_empty() { <BuildingMap guide={guide}/> }
        }
      }
      <p class="muted own-limits">
        <Icon name={icons.lock}/>
        <span>
          "Checked for {wording.summary(guide.limits)}. "
          <a href="/limits?building={building_id}">"Change my limits"</a>
        </span>
      </p>
    </div>
  </div>
}

fn is_gone(guide: Guide, place_id: Text?) -> Bool {
  place_id is some(id) and guide.plan.place(id) is none
}

view StartSelect(places: [Place], start: Text?, on.choose: Text?) {
  // Until the page's script has come, the verdicts and the links couldn't follow a new start.
  var has_script = false

  <label>
    "Starting from"
    <select
      value={start}
      disabled={not @has_script}
      on.mount={@has_script = true}
      on.change={on.choose(value)}
    >
      <option value="">"The best entrance for me"</option>
      for place in places { <option value={place.id}>{place.details.name}</option> }
    </select>
  </label>
}

view OfferLink(offer: Offer, href: Href) {
  live details = offer.place.details

  <li>
    <a href={href} aria-current={if offer.is_marked { "true" }}>
      <Icon name={symbols.of_place(@details.kind)}/>
      <span class="name">
        <strong>{@details.name}</strong><small class="muted">{floor_name(@details.floor)}</small>
        if offer.verdict is :judged(some(:usable), true) {
          <small class="warning reported"><Icon name={icons.flag}/>"Problem reported"</small>
        }
      </span>
      match offer.verdict {
        :checking => <small class="muted">"Checking…"</small>
        :judged(fit, _) => <span class="badge {wording.tone(fit)}">
          <Icon name={symbols.of_fit(fit)}/>{wording.verdict(fit)}
        </span>
      }
    </a>
  </li>
}

pub view AskForLimits(building_id: Text) {
  <div class="empty">
    <Icon name={icons.accessibility}/>
    <h2>"Can you get in? That depends on you."</h2>
    <p>
      "Save the narrowest door and the highest step that you can manage, and we'll look for a way that suits you. Nobody else sees them."
    </p>
    <a class="button primary" href="/limits?building={building_id}">"Set my limits"</a>
  </div>
}
