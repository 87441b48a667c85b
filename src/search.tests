import ./helpers/doors { Room, door, doors_between }
import ./helpers/users { wheelchair }

fn best_way(doors: [Passage], starts: [Text], goal: Text, reported: Set<Text>) -> List<Leg>? {
  plan = Plan { places: [], passages: doors }
  ways = best_ways(legs_of(Visit { plan, limits: wheelchair, reported, starts }), starts)
  if ways.has(goal) { way_to(ways, goal) } else { none }
}

fn best_to_z(doors: [Passage], starts: List<Text> = ["a"], reported: List<Text> = []) -> Text? {
  (try best_way(doors, starts, "z", Set.of(reported))).map(leg => leg.passage.id).join(" ")
}

test "a long usable way beats a short one that's blocked or unmeasured" {
  shortcut = door("a", "z", each(Fit.blocked, Fit.unknown))
  doors = [shortcut, door("z", "c", :usable), door("b", "c", :usable), door("a", "b", :usable)]
  expect best_to_z(doors) == "ab bc zc"
}

test "two unmeasured passages beat one barrier" {
  expect best_to_z([door("a", "z", :blocked), door("a", "b", :unknown), door("b", "z", :unknown)])
    == "ab bz"
}

test "a report is worth a longer way, but not one that's unmeasured or blocked" {
  other = each(Fit.all)
  doors = [door("a", "z", :usable), door("a", "b", :usable), door("b", "z", other)]
  expect best_to_z(doors, reported: ["az"]) == if other == :usable { "ab bz" } else { "az" }
  expect best_to_z(doors, reported: ["az", "ab"]) == "az"
}

test "any start will do, and a place that nothing leads to has no way" {
  expect best_to_z([door("a", "z", :blocked), door("b", "z", :usable)], starts: ["a", "b"]) == "bz"
  expect best_to_z([door("b", "z", :usable)]) is none
  expect best_to_z([door("a", "z", :usable)], starts: []) is none
}

// Tries every way from `here` that visits no place twice. A barrier scores 1,000,000, an
// unmeasured door 10,000, a reported one 100, and each door 1.
fn lowest_score(
  doors: [Passage],
  reported: [Text],
  here: Str,
  goal: Str,
  visited: List<Text>,
) -> Int? {
  if here == goal { return 0 }
  var scores = List<Int>()
  for it in doors {
    next = if it.from == here { it.to } else if it.to == here { it.from } else { continue }
    if next == here or visited.has(next) { continue }
    rest = lowest_score(doors, reported, next, goal, visited + [Text(here)]) else continue
    scores.push(score(it, reported) + rest)
  }

  scores.min()
}

fn score(passage: Passage, reported: [Text]) -> Int {
  least = if reported.has(passage.id) { 101 } else { 1 }
  width = passage.readings.width else return least + 10_000
  if width.amount < 80 { least + 1_000_000 } else { least }
}

test "the search does as well as trying every way" (
  links: List<(Room, Room, Fit)>,
  are_reported: [Bool; 10],
  goal: Room,
) {
  doors = doors_between(links)
  reported = List.filled_by(doors.size, i => i).filter(i => are_reported[i]).map(i => doors[i].id)
  found = best_way(doors, ["0"], "{goal}", Set.of(reported))
    .map(way => way.sum(leg => score(leg.passage, reported)))
  expect found == lowest_score(doors, reported, "0", "{goal}", [])
}
