import ../../share/measure { Readings }
import ../../share/passage { PassageDetails }
import ../../share/place { Place, PlaceDetails }

type Room = Int where 0 <= it <= 5

// Six places, of which the first is the entrance.
fn plan_with(links: [(Room, Room)]) -> Plan {
  places = List.filled_by(6, i => Place {
    id: "{i}",
    details: PlaceDetails { name: "Place", kind: if i == 0 { :entrance } else { :room } },
  })

  passages = List.filled_by(links.size, i => Passage {
    id: "{i}",
    from: "{links[i].0}",
    to: "{links[i].1}",
    kind: :door,
    details: PassageDetails { name: "Door" },
    readings: Readings {},
  })

  Plan { places, passages }
}

test "each row is a passage further in, and two passages side by side are drawn apart" {
  plan = plan_with([(0, 3), (3, 0), (1, 3), (3, 2), (5, 4)])
  expect rows_of(plan).map(row => row.join(" ")) == ["0", "3", "1 2", "4", "5"]
  expect lay_out(plan).lines[..2].map(line => line.middle)
    == [Point { x: 194, y: 110 }, Point { x: 250, y: 110 }]
}

test "every place has a box of its own inside the diagram" (links: List<(Room, Room)>) {
  diagram = lay_out(plan_with(links))
  expect diagram.centres.size == 6
  for _, centre in diagram.centres {
    expect box_width / 2 <= centre.x <= diagram.width - box_width / 2
    expect box_height / 2 <= centre.y <= diagram.height - box_height / 2
    expect diagram.centres.count(
      (_, it) => it.y == centre.y and (it.x - centre.x).abs() < box_width
    ) == 1
  }
}
