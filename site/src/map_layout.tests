import ../../share/measure { Readings }
import ../../share/passage { PassageDetails }
import ../../share/place { Place, PlaceDetails }
import ../../share/svg_paths { Spot, spots_along }

type Room = Int where 0 <= it <= 5

// The first places are the entrances.
fn plan_with(links: [(Int, Int)], place_count: Size = 6, entrance_count: Int = 1) -> Plan {
  places = List.filled_by(place_count, i => Place {
    id: "{i}",
    details: PlaceDetails {
      name: "Place",
      kind: if i < entrance_count { :entrance } else { :room },
    },
  })

  passages = List.filled_by(links.size, i => Passage {
    id: "{i}",
    from: "{links[i].0}",
    to: "{links[i].1}",
    kind: :door,
    details: PassageDetails { name: "Door" },
    readings: Readings {},
  })

  Plan { places, passages }
}

test "each row is a passage further in, and two passages side by side are drawn apart" {
  plan = plan_with([(0, 3), (3, 0), (1, 3), (3, 2), (5, 4)])
  expect rows_of(plan).map(row => row.join(" ")) == ["0", "3", "1 2", "4", "5"]
  expect lay_out(plan).lines[..2].map(line => line.middle)
    == [Point { x: 194, y: 116 }, Point { x: 250, y: 116 }]
}

test "every place has a box of its own inside the diagram" (links: List<(Room, Room)>) {
  diagram = lay_out(plan_with(links.map(((a, b)) => (Int(a), Int(b)))))
  expect diagram.centres.size == 6
  for _, centre in diagram.centres {
    expect box_width / 2 <= centre.x <= diagram.width - box_width / 2
    expect box_height / 2 <= centre.y <= diagram.height - box_height / 2
    expect diagram.centres.count(
      (_, it) => it.y == centre.y and (it.x - centre.x).abs() < box_width
    ) == 1
  }
}

fn spot(point: Point) -> Spot { Spot { x: F64(point.x), y: F64(point.y) } }

// Whether the square that reaches this far from `point` meets the box of the place at `centre`.
fn meets_box(point: Spot, reach: F64, centre: Point) -> Bool {
  (point.x - F64(centre.x)).abs() <= F64(box_width / 2) + reach
    and (point.y - F64(centre.y)).abs() <= F64(box_height / 2) + reach
}

// Takes every passage to be reported, and every line to be as thick as one on her way.
fn expect_all_clear(plan: Plan) {
  diagram = lay_out(plan)
  expect diagram.lines.map(it => it.passage.id).sorted() == plan.passages.map(it => it.id).sorted()
  paths = diagram.lines.map(line => spots_along(line.path()))
  (marker_reach, flag_reach, line_reach) = (F64(marker_radius + 1), F64(flag_radius + 1), 2.5)
  for i, line in diagram.lines {
    (path, marker, flag) = (paths[i], spot(line.middle), spot(line.flag()))
    for id in [line.passage.from, line.passage.to] {
      centre = diagram.centres.get(id) else never
      expect meets_box(path[0], 0.0, centre) or meets_box(path[path.size - 1], 0.0, centre)
    }

    expect marker.distance_from_line(path) < 1.0
    expect flag.distance(marker) < F64(marker_radius + flag_radius)
    for (disc, reach) in [(marker, marker_reach), (flag, flag_reach)] {
      expect reach <= disc.x <= F64(diagram.width) - reach
      expect reach <= disc.y <= F64(diagram.height) - reach
      expect not diagram.centres.any((_, centre) => meets_box(disc, reach, centre))
      for j, other in diagram.lines {
        if j == i { continue }
        expect disc.distance(spot(other.middle)) > reach + marker_reach
        expect disc.distance(spot(other.flag())) > reach + flag_reach
        expect disc.distance_from_line(paths[j]) > reach + line_reach
      }
    }
  }
}

type OfTwelve = Int where 0 <= it < 12
type EntranceCount = Int where 0 <= it <= 4

test "each marker and flag is on its own line, and clear of every other line, marker, flag and box" (
  links: List<(OfTwelve, OfTwelve)>,
  entrance_count: EntranceCount,
) {
  different = links.map(((a, b)) => (Int(a), Int(b))).filter(((a, b)) => a != b)
  expect_all_clear(plan_with(different, place_count: 12, entrance_count: entrance_count))
}

test "they're clear in a crowded building too" {
  var every_pair = List<(Int, Int)>()
  for a in 0..9 {
    for b in 0..a { every_pair.push((a, b)) }
  }

  expect_all_clear(plan_with(every_pair, place_count: 9, entrance_count: each(1, 4, 9)))
  expect_all_clear(plan_with(List.filled_by(40, i => (0, i + 1)), place_count: 41))
  expect_all_clear(plan_with(List.filled(20, (0, 1)), place_count: 2, entrance_count: each(1, 2)))
}
