// Where a reader picks a destination in a building.
import icons { Icon }
import router
import web
import ../../share/place { floor_name }
import ../../share/plan { starts_of }
import ../../src/directions { Destination }
import ../../src/ways { Guide }
import ./building_map { BuildingMap }
import ./symbols
import ./way_answer { Answer }
import ./wording

// `guide` is the answer for `answered_from` and `answered_to`. They lag behind the address, which
// has her latest choices, until the server's reply comes.
pub view WayFinder(building_id: Text, guide: Guide, answered_from: Text?, answered_to: Text?) {
  live from = in_address(router.shown_url(), "from")
  live to = in_address(router.shown_url(), "to")
  live is_checking = @from != answered_from
  live marked = if @is_checking { @to } else { answered_to }
  live destinations = if @is_checking { unchecked(guide, @from) } else { guide.destinations }
  live chosen = if @is_checking {
    none
  } else {
    guide.destinations.first_where(it => it.place.id == answered_to)
  }

  // Until the page's script has come, the verdicts and the links couldn't follow a new start.
  var has_script = false

  // A screen reader then reads out the answer, and a phone scrolls to it.
  task show_answer {
    restart on answered_to

    if @chosen is not none { Window.focus("answer") }
  }

  if is_gone(guide, @from) or is_gone(guide, @to) {
    <p class="alert warning">"That link is to a place that's no longer in the guide."</p>
  }
  <div class="finder" class.has-answer={@chosen is not none}>
    <div class="stack picker">
      <label>
        "Starting from"
        <select
          value={guide.plan.place(@from else "")?.id else ""}
          disabled={not @has_script}
          on.mount={@has_script = true}
          on.change={router.replace(address(building_id, value, @to else ""))}
        >
          <option value="">"The best entrance for me"</option>
          for place in guide.plan.places { <option value={place.id}>{place.details.name}</option> }
        </select>
      </label>
      <h2>"Where do you need to go?"</h2>
      if @destinations.is_empty() {
        <p class="empty">"Nothing inside has been surveyed yet."</p>
      }
      <ul class="destinations">
        for it in @destinations key it.place.id {
          <DestinationLink
            destination={it}
            is_checking={@is_checking}
            href={address(building_id, @from else "", it.place.id)}
            aria-current={if it.place.id == @marked { "true" }}
          />
        }
      </ul>
    </div>
    <div class="stack result">
      if @chosen is some(destination) {
        <a class="back" href={address(building_id, @from else "", "")}>
          <Icon name={icons.arrow_left}/>"Choose another place"
        </a>
        <Answer guide={guide} goal={destination.place}/>
      }
      if @is_checking {
        <p class="empty" role="status">"Checking the ways from your start…"</p>
      } else if not guide.plan.passages.is_empty() {
        <BuildingMap guide={guide}/>
      }
      <p class="muted own-limits">
        <Icon name={icons.lock}/>
        <span>
          "Checked for {wording.summary(guide.limits)}. "
          <a href="/limits?building={building_id}">"Change my limits"</a>
        </span>
      </p>
    </div>
  </div>
}

fn is_gone(guide: Guide, place_id: Text?) -> Bool {
  place_id is some(id) and guide.plan.place(id) is none
}

// A blank id is read back as none.
fn address(building_id: Str, from: Str, to: Str) -> Href {
  "/buildings/{building_id}?from={from}&to={to}"
}

fn in_address(url: Str, name: Str) -> Text? {
  (_, id) = try web.query_pairs(url).first_where(pair => pair.0 == name)
  if id.is_empty() { none } else { id }
}

// The places that she can pick while their verdicts are on the way.
fn unchecked(guide: Guide, from: Text?) -> List<Destination> {
  starts = starts_of(guide.plan, from)
  places = guide.plan.places.filter(place => not starts.has(place.id))
  places.map(place => Destination { place, fit: none, is_reported: false })
}

view DestinationLink(destination: Destination, is_checking: Bool, ...a) {
  live details = destination.place.details

  <li>
    <a ...>
      <Icon name={symbols.of_place(@details.kind)}/>
      <span class="name">
        <strong>{@details.name}</strong><small class="muted">{floor_name(@details.floor)}</small>
        if destination.fit == :usable and destination.is_reported {
          <small class="warning reported"><Icon name={icons.flag}/>"Problem reported"</small>
        }
      </span>
      if is_checking {
        <small class="muted">"Checking…"</small>
      } else {
        <span class="badge {wording.tone(destination.fit)}">
          <Icon name={symbols.of_fit(destination.fit)}/>{wording.verdict(destination.fit)}
        </span>
      }
    </a>
  </li>
}

pub view AskForLimits(building_id: Text) {
  <div class="empty">
    <Icon name={icons.accessibility}/>
    <h2>"Can you get in? That depends on you."</h2>
    <p>
      "Save the narrowest door and the highest step that you can manage, and we'll look for a way that suits you. Nobody else sees them."
    </p>
    <a class="button primary" href="/limits?building={building_id}">"Set my limits"</a>
  </div>
}
