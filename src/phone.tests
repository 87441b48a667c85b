// These lay the page out in a real browser.
import calls { Edit }
import test_tabs { BrowserTab, css }
import server/scenarios { becomes_true }
import ../share/building { Name }
import ../share/report { ReportNote }
import ../share/svg_paths { Spot, spots_along }
import ./buildings { ShownBuilding }
import ./helpers/requests { reporting }
import ./helpers/screens { at_ramp, width_box }
import ./helpers/sites {
  Link, entrance, new_hall, new_office, passage_id, place_id, room, surveyed,
}
import ./helpers/users { door_and_step, reader, signed_in, surveyor, wheelchair }
import ./main { play }
import ./my_limits

with scenarios, test_tabs

test "an admin's links are all on the screen and apart, whichever way up the phone is" {
  play(() => {
    tab = signed_in("admin").open_tab("/to-measure")
    for width in [320, 390, 667, 740, 770, 844, 932, 1090] {
      tab.resize(width, 600)
      links = tab.bounding_boxes(css(".shell > header a"))
      expect links.size == 8
      for i, link in links {
        expect link.x >= 0.0 and link.x + link.width <= F64(width) and link.y >= 0.0
        expect not links[..i].any(other => other.overlaps(link))
      }
    }
  })
}

test "the screens and forms for reports fit a small phone, even with the longest note" {
  play(() => {
    (office, admin) = (new_office(surveyor("otieno")), signed_in("admin"))
    _ = admin.send(Server.my_limits.save(Edit.of(none, some(wheelchair))))
    admin.send(
      reporting(office.door, :not_as_measured, note: ReportNote.of("W".repeat(300)) else never)
    )
    tab = admin.open_tab("/")
    tab.resize(320, 600)
    expect not tab.overflows_horizontally(css("html"))
    tab.click("Office")
    expect not tab.overflows_horizontally(css("html"))
    tab.click(css(".destinations strong", text: "Counter"))
    expect not tab.overflows_horizontally(css("html"))
    tab.click("Report Door")
    expect not tab.overflows_horizontally(css("dialog"))
    tab.click("Cancel")

    for link in ["Door", "My reports", "To settle"] {
      tab.click(link)
      expect not tab.overflows_horizontally(css("html"))
    }

    expect tab.bounding_box(css(".reports")).width > 250.0
    tab.click("Settle Door, Office")
    expect not tab.overflows_horizontally(css("dialog"))
  })
}

test "a flag sits by its passage's marker, and it and the key fit a small phone" {
  play(() => {
    (hall, amina) = (new_hall(surveyor("otieno")), reader("amina", wheelchair))
    amina.send(reporting(hall.ramp, :locked))
    tab = amina.open_tab("/")
    tab.resize(320, 700)
    tab.visit("/buildings/{hall.id}")
    expect becomes_true(5s, () => can_read(tab, "Gate"))
    (frame, flag) = (tab.bounding_box(css(".zoomer")), tab.bounding_box(css(".flag")))
    expect flag.width >= 20.0 and frame.x <= flag.x and flag.x + flag.width <= frame.x + frame.width
    expect flag.overlaps(tab.bounding_box(css(".passage[data-tip='Ramp'] > circle")))
    expect not tab.overflows_horizontally(css("figcaption"))
    expect not tab.overflows_horizontally(css("html"))
  })
}

// Ramp, from Main gate to Yard, crosses Stairs, from Side gate to Lobby. Only Ramp is reported.
fn at_crossing() -> BrowserTab {
  (otieno, amina) = (surveyor("otieno"), reader("amina", door_and_step))
  spots = [entrance("Main gate"), entrance("Side gate"), room("Lobby"), room("Yard")]
  building = surveyed(otieno, "Clinic", spots, [
    Link { name: "Front door", kind: :door, ends: ("Main gate", "Lobby"), figures: [110, 1] },
    Link { name: "Ramp", kind: :ramp, ends: ("Main gate", "Yard"), figures: [110, 1, 7.5] },
    Link { name: "Stairs", kind: :stairs, ends: ("Side gate", "Lobby"), figures: [110, 17] },
  ])

  amina.send(reporting(passage_id(building, "Ramp"), :locked))
  amina.open_tab("/buildings/{building.id}?to={place_id(building, "Yard")}")
}

fn centre_of(tab: BrowserTab, circle: Str) -> Spot {
  [x, y] = ["cx", "cy"].map(it => tab.attribute(circle, it)?.to_float() else never) else never
  Spot { x, y }
}

fn line_of(tab: BrowserTab, passage: Str) -> List<Spot> {
  spots_along(tab.attribute(css(".passage[data-tip='{passage}'] .line"), "d") else never)
}

test "where two passages cross, each has its own marker, and the flag is on the reported one" {
  play(() => {
    tab = at_crossing()
    door = css(".fit-usable[data-tip='Front door'] > circle")
    ramp = css(".fit-usable.on-way[data-tip='Ramp'] > circle")
    stairs = css(".fit-blocked[data-tip='Stairs'] > circle")
    flag = css(".flag > circle")
    markers = [door, ramp, stairs].map(it => tab.bounding_box(it))
    for marker in markers {
      expect (markers + tab.bounding_boxes(css(".place rect"))).count(it => it.overlaps(marker))
        == 1
    }

    expect markers.map(it => it.overlaps(tab.bounding_box(flag))) == [false, true, false]
    expect centre_of(tab, ramp).distance_from_line(line_of(tab, "Ramp")) < 1.0
    expect centre_of(tab, stairs).distance_from_line(line_of(tab, "Stairs")) < 1.0
    expect centre_of(tab, stairs).distance_from_line(line_of(tab, "Ramp")) > 20.0
    expect centre_of(tab, flag).distance_from_line(line_of(tab, "Stairs")) > 15.0
  })
}

test "Save all is below the boxes on a small phone, and brings a refused box and its reason into sight" {
  play(() => {
    (tab, _) = at_ramp()
    tab.resize(320, 600)
    (card, button) = (tab.bounding_box(css("#card-slope")), tab.bounding_box("Save all"))
    expect button.y >= card.y + card.height and button.x + button.width <= 320.0

    tab.type(width_box, "950")
    tab.click("Save all")
    (box, reason) =
      (tab.bounding_box(css("#card-width .input")), tab.bounding_box(css(".field-error")))
    expect box.y >= 60.0 and reason.y >= box.y + box.height and reason.y + reason.height <= 500.0
    expect not tab.overflows_horizontally(css("html"))
  })
}

type Shape = wide | deep

// Twenty rooms, each joined to the gate or else to the room before it.
fn new_hospital(shape: Shape) -> ShownBuilding {
  spots = [entrance("Gate")] + List.filled_by(20, i => room(Name.of("Ward {i + 1}") else never))
  doors = List.filled_by(20, i => {
    from = if shape == :wide { spots[0] } else { spots[i] }
    Link { name: "Door", kind: :door, ends: (from.name, spots[i + 1].name) }
  })

  surveyed(surveyor("otieno"), "Hospital", spots, doors)
}

// Whether all of the place's box is in the diagram's frame, with its name at least 12 pixels high.
fn can_read(tab: BrowserTab, place: Str) -> Bool {
  (frame, box) =
    (tab.bounding_box(css(".zoomer")), tab.bounding_box(css(".place[data-tip='{place}'] rect")))
  box.width / 132.0 * 13.0 >= 12.0
    and frame.x <= box.x
    and box.x + box.width <= frame.x + frame.width
    and frame.y <= box.y
    and box.y + box.height <= frame.y + frame.height
}

test "the diagram opens large enough to read, at the start of her way, whatever its shape" {
  set_time_limit(2m)
  play(() => {
    hospital = new_hospital(each(Shape.all))
    (gate, last_ward) = (place_id(hospital, "Gate"), place_id(hospital, "Ward 20"))
    tab = reader("amina", wheelchair).open_tab("/")
    tab.resize(320, 700)
    tab.visit("/buildings/{hospital.id}")
    expect becomes_true(5s, () => can_read(tab, "Gate"))
    expect not tab.overflows_horizontally(css("html"))
    tab.visit("/buildings/{hospital.id}?from={last_ward}&to={gate}")
    expect becomes_true(5s, () => can_read(tab, "Ward 20"))
  })
}
