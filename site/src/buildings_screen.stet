// The first screen, which lists the buildings in the guide.
import icons { Icon }
import router
import ../../share/building { Search, longest_search }
import ../../src/account
import ../../src/buildings { ListedBuilding }
import ../../src/fit { Fit }
import ../../src/practice
import ./building_forms { NewBuildingDialog }
import ./layout { Shell }
import ./symbols

view BuildingsScreen(edit search: Search = "", edit after: Text? = none) at "/" in Shell {
  live page = await Server.buildings.list(@search, @after)
  live me = await Server.account.me()
  var is_adding = false

  <title>"Can I Get In"</title>
  <div class="hero">
    <h1>"Know before you go"</h1>
    <p>
      "The doors, steps and ramps inside Kenya's public buildings, measured by people who use them."
    </p>
    <input
      type="search"
      aria-label="Search buildings"
      placeholder="Search by building or town"
      maxlength={longest_search}
      value={edit @search}
      on.input={@after = none}
    />
  </div>
  if @me?.has_limits != true {
    <div class="card row">
      <span class="emblem"><Icon name={icons.accessibility}/></span>
      <p class="invitation">
        "Save the narrowest door and the highest step that you can manage, and see where you can get to. Nobody else sees them."
      </p>
      <a class="button primary" href="/limits">"Set my limits"</a>
    </div>
  }
  <header>
    <h2>"Buildings"</h2>
    if @me?.may_survey == true {
      <button on.click={@is_adding = true}><Icon name={icons.plus}/>"Add a building"</button>
    }
  </header>
  if @is_adding { <NewBuildingDialog on.close={@is_adding = false}/> }
  if @page.buildings.is_empty() and @search.is_blank() {
    <EmptyGuide is_admin={@me?.is_admin == true}/>
  } else if @page.buildings.is_empty() {
    <p class="empty" role="status">"No building matches “{@search}”."</p>
  }
  <ul class="buildings">
    for building in @page.buildings { <BuildingCard building={building}/> }
  </ul>
  <nav class="row" aria-label="Pages">
    if @after is not none { <a href="/?search={@search}">"Back to the first"</a> }
    if @page.next is some(next) {
      <a class="end" href="/?search={@search}&after={next}">"More buildings"</a>
    }
  </nav>
}

view EmptyGuide(is_admin: Bool) {
  <div class="empty">
    <p>"No buildings have been surveyed yet."</p>
    if is_admin {
      <button
        on.click={
          id = await Server.practice.add()
          router.push("/buildings/{id}")
        }
      >
        "Add a practice building"
      </button>
    }
  </div>
}

view BuildingCard(building: ListedBuilding) {
  live details = building.details

  <li class="card">
    <span class="emblem"><Icon name={symbols.of_building(@details.kind)}/></span>
    <div>
      <h3><a href="/buildings/{building.id}">{@details.name}</a></h3>
      <p class="muted">"{@details.town} · {@details.kind.label}"</p>
      if not building.fits.is_empty() {
        <Reach
          fits={building.fits}
          usable_count={building.usable_count}
          reported_count={building.reported_count}
        />
      }
      if building.unmeasured_count > 0 {
        <small class="muted">
          "{building.unmeasured_count.with_noun("passage", "passages")} still to measure"
        </small>
      }
    </div>
  </li>
}

view Reach(fits: List<Fit?>, usable_count: Int, reported_count: Int) {
  <div class="reach" aria-hidden="true">
    for i, fit in fits.sorted_by(it => it.map(known => Int(known)) else Fit.all.size) key i {
      if fit is some(known) { <span class="fit-{known.name}"></span> } else { <span></span> }
    }
  </div>
  <p>
    "You can get to {usable_count} of {fits.size.with_noun("place", "places")}"
    if reported_count > 0 { ", {reported_count} with a reported problem" }
  </p>
}
