import tasks
import test_tabs { css, open_tab }
import server/scenarios { TestClient, anonymous }
import ../share/building { Name }
import ../share/place { PlaceDetails }
import ./account { joined, signed_in }
import ./buildings
import ./closures
import ./main { play }
import ./measurements { recording }
import ./people { surveyor }
import ./places { new_building }

with scenarios

// The ids in a building whose gate is joined to its desk by one ramp.
pub data Clinic { id: Text, gate: Text, desk: Text, ramp: Text }

pub fn new_clinic(by: TestClient, name: Name = "Clinic") -> Clinic {
  id = new_building(by, name)
  gate = by.send(Server.places.add(id, PlaceDetails { name: "Gate", kind: :entrance }))
  desk = by.send(Server.places.add(id, PlaceDetails { name: "Desk", kind: :counter }))
  ramp = by.send(Server.passages.add(gate, desk, :ramp, PassageDetails { name: "Ramp" }))
  Clinic { id, gate, desk, ramp }
}

// Adds another passage from the gate to the desk.
pub fn Clinic.add(self, by: TestClient, kind: PassageKind, name: Name) -> Text {
  by.send(Server.passages.add(@gate, @desk, kind, PassageDetails { name }))
}

// The ids in a building where Ramp joins Gate to Lobby, and Stairs join Lobby to Landing.
pub data Hall { id: Text, ramp: Text, stairs: Text }

pub fn new_hall(by: TestClient) -> Hall {
  id = new_building(by, "Hall")
  gate = by.send(Server.places.add(id, PlaceDetails { name: "Gate", kind: :entrance }))
  lobby = by.send(Server.places.add(id, PlaceDetails { name: "Lobby" }))
  landing = by.send(Server.places.add(id, PlaceDetails { name: "Landing" }))
  Hall {
    id,
    ramp: by.send(Server.passages.add(gate, lobby, :ramp, PassageDetails { name: "Ramp" })),
    stairs: by.send(Server.passages.add(lobby, landing, :stairs, PassageDetails {
      name: "Stairs",
    })),
  }
}

pub fn Hall.measure_ramp(self, by: TestClient) {
  _ = by.send(recording(@ramp, :width, none, 110))
  _ = by.send(recording(@ramp, :step, none, 1))
  _ = by.send(recording(@ramp, :slope, none, 7.5))
}

pub fn current(id: Str) -> Passage { anonymous().send(Server.passages.get(id)).passage }

test "a surveyor adds a passage, renames it and removes it" with test_tabs {
  play(() => {
    otieno = surveyor("otieno")
    tab = otieno.open_tab("/buildings/{new_clinic(otieno).id}?tab=passages")
    tab.click("Add a passage")
    tab.type("Name", "Steps")
    tab.type("Kind of passage", "Stairs")
    tab.type("From", "Desk")
    tab.type("To", "Desk")
    tab.click("Add passage")
    expect tab.is_visible("Choose two different places in the same building.")
    tab.type("To", "Gate")
    tab.click("Add passage")
    expect tab.texts(css("hgroup > *")) == ["Steps", "Stairs · Desk to Gate"]
    expect not open_tab(tab.address(), browser: "visitor").is_visible("Change")

    tab.click("Change")
    tab.click("Edit name and note")
    tab.type("Name", "Back steps")
    tab.click("Save")
    tab.click("Clinic")
    expect tab.texts(css(".titled > *")) == ["Ramp", "Gate to Desk", "Back steps", "Desk to Gate"]

    tab.click("Back steps")
    tab.click("Change")
    tab.click("Remove passage")
    tab.click("Remove")
    expect tab.texts(css(".row-link")) == ["Ramp"]
  })
}

pub const close_it_or_ask =
  "A colleague has measured this passage, so close it or ask an admin to remove it."

test "a surveyor removes a passage that only she has measured, or that nobody has" {
  play(() => {
    (otieno, wanjiru) = (surveyor("otieno"), surveyor("wanjiru"))
    clinic = new_clinic(wanjiru)
    _ = wanjiru.send(recording(clinic.ramp, :width, none, 100))
    (own, unmeasured) = (clinic.add(otieno, :door, "Door"), clinic.add(wanjiru, :door, "Gate"))
    _ = otieno.send(recording(own, :width, none, 90))
    _ = otieno.send(recording(own, :width, 90, 85))
    for id in [own, unmeasured] { otieno.send(Server.passages.remove(Seen.of(current(id)))) }
    expect otieno.send(Server.buildings.get(clinic.id)).plan.passages == [current(clinic.ramp)]
  })
}

test "only an admin removes a passage whose history has two surveyors in it" with test_tabs {
  play(() => {
    (otieno, wanjiru) = (surveyor("otieno"), surveyor("wanjiru"))
    door = new_clinic(otieno).add(otieno, :door, "Door")
    _ = otieno.send(recording(door, :width, none, 90))
    _ = wanjiru.send(recording(door, :step, none, 3))
    _ = wanjiru.send(recording(door, :step, 3, none))

    either = if each(true, false) { otieno } else { wanjiru }
    tab = either.open_tab("/passages/{door}")
    tab.click("Change")
    tab.click("Remove passage")
    tab.click("Remove")
    expect tab.is_visible(close_it_or_ask)
    expect either.send(Server.measurements.history(door)).size == 3

    either.send(Server.closures.close(door, "Bricked up"))
    signed_in("admin").send(Server.passages.remove(Seen.of(current(door))))
    expect anonymous().send(Server.passages.get(door)) fails e and e.kind is :not_found
  })
}

test "a removal and a colleague's measurement that arrive at once aren't both accepted" {
  play(() => {
    (otieno, wanjiru) = (surveyor("otieno"), surveyor("wanjiru"))
    ramp = current(new_clinic(otieno).ramp)
    simulate(only: [], () => {
      statuses = tasks.map_index(2, i => match i {
        0 => otieno.post_call(Server.passages.remove(Seen.of(ramp))).status()
        else => wanjiru.post_call(recording(ramp.id, :width, none, 90)).status()
      })

      entries = wanjiru.send(Server.measurements.history(ramp.id)).size
      expect (statuses[0], statuses[1], entries) is (200, 404, 0) | (403, 200, 1)
    })
  })
}

test "a passage can't leave its building, or lose one of its ends" {
  play(() => {
    otieno = surveyor("otieno")
    (clinic, other) = (new_clinic(otieno), new_clinic(otieno, name: "Annex"))
    bridging =
      Server.passages.add(clinic.gate, other.desk, :path, PassageDetails { name: "Bridge" })
    expect otieno.send(bridging) fails e and e.message.contains("in the same building")

    for place in otieno.send(Server.buildings.get(clinic.id)).plan.places {
      expect otieno.send(Server.places.remove(Seen.of(place))) fails e
        and e.message == "Passages still lead to that place. Remove them first."
    }
  })
}

test "a reader can't add, edit or remove a passage" {
  play(() => {
    (clinic, amina) = (new_clinic(surveyor("otieno")), joined("amina"))
    (ramp, door) = (current(clinic.ramp), PassageDetails { name: "Door" })
    expect amina.send(Server.passages.add(clinic.gate, clinic.desk, :door, door)) fails e
      and e.kind is :forbidden
    expect amina.send(Server.passages.update(ramp.id, Edit.of(ramp.details, door))) fails e
      and e.kind is :forbidden
    expect amina.send(Server.passages.remove(Seen.of(ramp))) fails e and e.kind is :forbidden
  })
}
