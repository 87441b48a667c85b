// The diagram on a building's screen. site/src/map_layout.tests tries its layout on many more.
import test_tabs { BrowserTab, css }
import server/scenarios { becomes_true }
import ../share/building { Name }
import ../share/svg_paths { Spot, spots_along }
import ./buildings { ShownBuilding }
import ./closures
import ./helpers/requests { reporting, settling_all }
import ./helpers/screens { pick }
import ./helpers/sites {
  Link, entrance, new_clinic, new_hall, new_office, passage_id, place_id, practice_building,
  ramp_as_measured, room, surveyed,
}
import ./helpers/users { door_and_step, reader, surveyor, wheelchair }
import ./main { play }

with scenarios, test_tabs

// ## What it shows

test "the diagram marks how each passage suits her, and picks out her way" {
  play(() => {
    tab = reader("amina", wheelchair).open_tab("/buildings/{practice_building().id}")
    expect draws_just(tab, "fit-unknown", ["Cash office door"])
    expect draws_just(tab, "fit-blocked", [
      "Wicket gate", "Front steps", "Toilet door", "Main stairs", "Lift",
    ])
    pick(tab, "Lobby")
    expect draws_just(tab, "on-way", ["Cabro path", "Side ramp"])
    expect tab.texts(css(".place.on-way text")) == ["Main gate", "Forecourt", "Lobby"]
  })
}

// Whether the diagram's passages of that class are exactly those named.
fn draws_just(tab: BrowserTab, class: Str, names: [Str]) -> Bool {
  tab.count(css(".passage.{class}")) == names.size
    and names.all(name => tab.count(css(".passage.{class}[data-tip='{name}']")) == 1)
}

// Whether the diagram's flags are on exactly the passages named.
fn flags_just(tab: BrowserTab, names: [Str]) -> Bool {
  tab.count(css(".flag")) == names.size
    and names.all(name => tab.count(css(".flag[data-tip='{name}: problem reported']")) == 1)
}

fn key_of(tab: BrowserTab) -> Text { tab.texts(css(".map figcaption span")).join(", ") }

test "the diagram flags a reported passage until it's settled, and still gives its verdict" {
  play(() => {
    (otieno, amina) = (surveyor("otieno"), reader("amina", door_and_step))
    hall = new_hall(otieno, ramp_figures: ramp_as_measured)
    otieno.send(Server.closures.close(hall.stairs, "Wet paint"))
    amina.send(reporting(hall.ramp, :locked))
    amina.send(reporting(hall.stairs, :open_again))
    tab = amina.open_tab("/buildings/{hall.id}")
    expect flags_just(tab, ["Ramp"])
    expect draws_just(tab, "fit-usable", ["Ramp"]) and draws_just(tab, "fit-blocked", ["Stairs"])
    expect key_of(tab) == "Usable, Not sure, Blocked, Problem reported, Not to scale"

    otieno.send(settling_all(otieno, hall.ramp, :nothing_to_change))
    expect becomes_true(15s, () => flags_just(tab, []))
    expect key_of(tab) == "Usable, Not sure, Blocked, Not to scale"
  })
}

test "a flag is drawn off her way and on a blocked passage too, but not for another building" {
  play(() => {
    (otieno, amina) = (surveyor("otieno"), reader("amina", door_and_step))
    (office, clinic) = (new_office(otieno), new_clinic(otieno))
    for id in [office.path, office.side_door] { amina.send(reporting(id, :obstructed)) }
    otieno.send(Server.closures.close(office.path, "Flooded"))
    tab = amina.open_tab("/buildings/{office.id}?to={office.counter}")
    expect draws_just(tab, "on-way", ["Ramp", "Door"]) and draws_just(tab, "fit-blocked", ["Path"])
    expect flags_just(tab, ["Path", "Side door"])

    tab.visit("/buildings/{clinic.id}")
    expect flags_just(tab, []) and not key_of(tab).contains("Problem reported")
  })
}

// ## How it's laid out, in a real browser

test "a flag sits by its passage's marker, and it and the key fit a small phone" {
  play(() => {
    (hall, amina) = (new_hall(surveyor("otieno")), reader("amina", wheelchair))
    amina.send(reporting(hall.ramp, :locked))
    tab = amina.open_tab("/")
    tab.resize(320, 700)
    tab.visit("/buildings/{hall.id}")
    expect becomes_true(5s, () => can_read(tab, "Gate"))
    (frame, flag) = (tab.bounding_box(css(".zoomer")), tab.bounding_box(css(".flag")))
    expect flag.width >= 20.0 and frame.x <= flag.x and flag.x + flag.width <= frame.x + frame.width
    expect flag.overlaps(tab.bounding_box(css(".passage[data-tip='Ramp'] > circle")))
    expect not tab.overflows_horizontally(css("figcaption"))
    expect not tab.overflows_horizontally(css("html"))
  })
}

// Ramp, from Main gate to Yard, crosses Stairs, from Side gate to Lobby. Only Ramp is reported.
fn at_crossing() -> BrowserTab {
  (otieno, amina) = (surveyor("otieno"), reader("amina", door_and_step))
  spots = [entrance("Main gate"), entrance("Side gate"), room("Lobby"), room("Yard")]
  building = surveyed(otieno, "Clinic", spots, [
    Link { name: "Front door", kind: :door, ends: ("Main gate", "Lobby"), figures: [110, 1] },
    Link { name: "Ramp", kind: :ramp, ends: ("Main gate", "Yard"), figures: [110, 1, 7.5] },
    Link { name: "Stairs", kind: :stairs, ends: ("Side gate", "Lobby"), figures: [110, 17] },
  ])

  amina.send(reporting(passage_id(building, "Ramp"), :locked))
  amina.open_tab("/buildings/{building.id}?to={place_id(building, "Yard")}")
}

fn centre_of(tab: BrowserTab, circle: Str) -> Spot {
  [x, y] = ["cx", "cy"].map(it => tab.attribute(circle, it)?.to_float() else never) else never
  Spot { x, y }
}

fn line_of(tab: BrowserTab, passage: Str) -> List<Spot> {
  spots_along(tab.attribute(css(".passage[data-tip='{passage}'] .line"), "d") else never)
}

test "where two passages cross, each has its own marker, and the flag is on the reported one" {
  play(() => {
    tab = at_crossing()
    door = css(".fit-usable[data-tip='Front door'] > circle")
    ramp = css(".fit-usable.on-way[data-tip='Ramp'] > circle")
    stairs = css(".fit-blocked[data-tip='Stairs'] > circle")
    flag = css(".flag > circle")
    markers = [door, ramp, stairs].map(it => tab.bounding_box(it))
    for marker in markers {
      expect (markers + tab.bounding_boxes(css(".place rect"))).count(it => it.overlaps(marker))
        == 1
    }

    expect markers.map(it => it.overlaps(tab.bounding_box(flag))) == [false, true, false]
    expect centre_of(tab, ramp).distance_from_line(line_of(tab, "Ramp")) < 1.0
    expect centre_of(tab, stairs).distance_from_line(line_of(tab, "Stairs")) < 1.0
    expect centre_of(tab, stairs).distance_from_line(line_of(tab, "Ramp")) > 20.0
    expect centre_of(tab, flag).distance_from_line(line_of(tab, "Stairs")) > 15.0
  })
}

type Shape = wide | deep

// Twenty rooms, each joined to the gate or else to the room before it.
fn new_hospital(shape: Shape) -> ShownBuilding {
  spots = [entrance("Gate")] + List.filled_by(20, i => room(Name.of("Ward {i + 1}") else never))
  doors = List.filled_by(20, i => {
    from = if shape == :wide { spots[0] } else { spots[i] }
    Link { name: "Door", kind: :door, ends: (from.name, spots[i + 1].name) }
  })

  surveyed(surveyor("otieno"), "Hospital", spots, doors)
}

// Whether all of the place's box is in the diagram's frame, with its name at least 12 pixels high.
fn can_read(tab: BrowserTab, place: Str) -> Bool {
  (frame, box) =
    (tab.bounding_box(css(".zoomer")), tab.bounding_box(css(".place[data-tip='{place}'] rect")))
  box.width / 132.0 * 13.0 >= 12.0
    and frame.x <= box.x
    and box.x + box.width <= frame.x + frame.width
    and frame.y <= box.y
    and box.y + box.height <= frame.y + frame.height
}

test "the diagram opens large enough to read, at the start of her way, whatever its shape" {
  set_time_limit(2m)
  play(() => {
    hospital = new_hospital(each(Shape.all))
    (gate, last_ward) = (place_id(hospital, "Gate"), place_id(hospital, "Ward 20"))
    tab = reader("amina", wheelchair).open_tab("/")
    tab.resize(320, 700)
    tab.visit("/buildings/{hospital.id}")
    expect becomes_true(5s, () => can_read(tab, "Gate"))
    expect not tab.overflows_horizontally(css("html"))
    tab.visit("/buildings/{hospital.id}?from={last_ward}&to={gate}")
    expect becomes_true(5s, () => can_read(tab, "Ward 20"))
  })
}
