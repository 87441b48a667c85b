// The buildings in the guide.
import text_search
import server/backend { User }
import ../share/building { BuildingDetails }
import ./state { State }

pub data ListedBuilding { key id: Text, details: BuildingDetails }

// `next` is what to pass as `after` for the following page, if there is one.
pub data BuildingPage { buildings: List<ListedBuilding>, next: Text? }

const page_size = 24

export query list(_user: User?, db: State, search: Text, after: Text?) -> BuildingPage by anyone {
  by_name = db.buildings.all_by(it => it.name)
  page = by_name.page(after else "", page_size, (id, building) => {
    if not matches(building.details, search) { return none }
    ListedBuilding { id, details: building.details }
  })

  BuildingPage { buildings: page.items, next: page.next }
}

fn matches(details: BuildingDetails, search: Str) -> Bool {
  described = "{details.name} {details.town} {details.kind.label}"
  search.words().all(word => text_search.contains(described, word))
}
