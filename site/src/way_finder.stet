// Where a reader picks a destination in a building.
import icons { Icon }
import router
import ../../share/place { floor_name }
import ../../src/directions { Destination }
import ../../src/ways { Guide }
import ./building_map { BuildingMap }
import ./symbols
import ./way_answer { Answer }
import ./wording

pub view WayFinder(building_id: Text, guide: Guide, from: Text?, to: Text?) {
  live chosen = guide.destinations.first_where(it => it.place.id == to)

  // A screen reader then reads out the answer, and a phone scrolls to it.
  task show_answer {
    restart on to

    if @chosen is not none { Window.focus("answer") }
  }

  if is_gone(guide, from) or is_gone(guide, to) {
    <p class="alert warning">"That link is to a place that's no longer in the guide."</p>
  }
  <div class="finder" class.has-answer={@chosen is not none}>
    <div class="stack picker">
      <label>
        "Starting from"
        <select
          value={guide.plan.place(from else "")?.id else ""}
          on.change={router.replace(address(building_id, value, to else ""))}
        >
          <option value="">"The best entrance for me"</option>
          for place in guide.plan.places { <option value={place.id}>{place.details.name}</option> }
        </select>
      </label>
      <h2>"Where do you need to go?"</h2>
      if guide.destinations.is_empty() {
        <p class="empty">"Nothing inside has been surveyed yet."</p>
      }
      <ul class="destinations">
        for it in guide.destinations key it.place.id {
          <DestinationLink
            destination={it}
            href={address(building_id, from else "", it.place.id)}
            aria-current={if it.place.id == to { "true" }}
          />
        }
      </ul>
    </div>
    <div class="stack result">
      if @chosen is some(destination) {
        <a class="back" href={address(building_id, from else "", "")}>
          <Icon name={icons.arrow_left}/>"Choose another place"
        </a>
        <Answer guide={guide} goal={destination.place}/>
      }
      if not guide.plan.passages.is_empty() { <BuildingMap guide={guide}/> }
      <p class="muted own-limits">
        <Icon name={icons.lock}/>
        <span>
          "Checked for {wording.summary(guide.limits)}. "
          <a href="/limits?building={building_id}">"Change my limits"</a>
        </span>
      </p>
    </div>
  </div>
}

fn is_gone(guide: Guide, place_id: Text?) -> Bool {
  place_id is some(id) and guide.plan.place(id) is none
}

// A blank id is read back as none.
fn address(building_id: Str, from: Str, to: Str) -> Href {
  "/buildings/{building_id}?from={from}&to={to}"
}

view DestinationLink(destination: Destination, ...a) {
  live details = destination.place.details

  <li>
    <a ...>
      <Icon name={symbols.of_place(@details.kind)}/>
      <span class="name">
        <strong>{@details.name}</strong><small class="muted">{floor_name(@details.floor)}</small>
        if destination.fit == :usable and destination.is_reported {
          <small class="warning reported"><Icon name={icons.flag}/>"Problem reported"</small>
        }
      </span>
      <span class="badge {wording.tone(destination.fit)}">
        <Icon name={symbols.of_fit(destination.fit)}/>{wording.verdict(destination.fit)}
      </span>
    </a>
  </li>
}

pub view AskForLimits(building_id: Text) {
  <div class="empty">
    <Icon name={icons.accessibility}/>
    <h2>"Can you get in? That depends on you."</h2>
    <p>
      "Save the narrowest door and the highest step that you can manage, and we'll look for a way that suits you. Nobody else sees them."
    </p>
    <a class="button primary" href="/limits?building={building_id}">"Set my limits"</a>
  </div>
}
