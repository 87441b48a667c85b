import tasks
import ../share/passage { Passage }
import ../share/place { PlaceDetails }
import ../share/plan { Plan, starts_of }
import ./helpers/doors { Room, door, doors_between }
import ./helpers/users { wheelchair }

fn told(passages: List<Passage>, start: Text, goal: Text) -> Directions? {
  plan = Plan { places: [], passages }
  directions_to(Visit { plan, limits: wheelchair, reported: Set(), starts: [start] }, goal)
}

test "she's told of each barrier on the closest way, and of the others that cut her off" {
  doors = [
    door("a", "b", :usable),
    door("b", "c", :blocked),
    door("c", "z", :blocked),
    door("d", "a", :blocked),
    door("d", "c", :unknown),
    door("b", "x", :blocked),  // A store room, which leads nowhere.
  ]

  found = told(doors, "a", "z") else never
  expect found.fit == :blocked
  expect found.legs.map(leg => (leg.passage.id, leg.barriers.size))
    == [("ab", 0), ("bc", 1), ("cz", 1)]
  expect found.other_barriers.map(leg => leg.passage.id) == ["da"]
}

test "no way gets past all the barriers that she's shown" (
  links: List<(Room, Room, Fit)>,
  goal: Room,
) {
  doors = doors_between(links)
  found = told(doors, "0", "{goal}") else return
  shown = (found.legs + found.other_barriers).filter(leg => not leg.barriers.is_empty())
  expect found.other_barriers.all(leg => leg.fit == :blocked)

  rest = doors.filter(it => not shown.any(leg => leg.passage == it))
  expect (told(rest, "0", "{goal}") is none) == (found.fit == :blocked)
}

test "every place but the start is a destination, with the fit of its best way" {
  var places =
    ["a", "b", "c", "d", "e"].map(id => Place { id, details: PlaceDetails { name: "Place" } })
  places[0].details.kind = :entrance
  plan = Plan {
    places,
    passages: [door("a", "b", :usable), door("b", "c", :unknown), door("c", "d", :blocked)],
  }

  expect fits_from(plan, none) == ["usable", "unknown", "blocked", "-"]
  expect fits_from(plan, "c") == ["unknown", "unknown", "blocked", "-"]
}

fn fits_from(plan: Plan, from: Text?) -> List<Text> {
  visit = Visit { plan, limits: wheelchair, reported: Set(), starts: starts_of(plan, from) }
  destinations(visit).map(it => Text(it.fit?.name else "-"))
}

const place_count = 300

// Each place is joined to one of the five before it, so the ways are long.
test "a building takes memory in step with its size, whatever its shape" (
  pattern: [(Room, Fit); 4],
  is_entered_backwards: Bool,
) {
  places =
    List.filled_by(place_count, i => Place { id: "{i}", details: PlaceDetails { name: "Ward" } })
  var passages = List.filled_by(place_count - 1, i => {
    (back, wanted) = pattern[i % pattern.size]
    door("{max(i - back, 0)}", "{i + 1}", wanted)
  })

  if is_entered_backwards { passages.reverse() }
  plan = Plan { places, passages }
  limits = tasks.Limits { memory: place_count * 10_000 }
  expect tasks.isolated(limits: limits, () => {
    visit = Visit { plan, limits: wheelchair, reported: Set(), starts: ["0"] }
    destinations(visit).all(it => it.fit is not none)
      and directions_to(visit, "{place_count - 1}") is not none
  })
}
