import tasks
import test_tabs { css, open_tab }
import server/scenarios { anonymous }
import ./buildings
import ./closures
import ./helpers/requests { close_it_or_ask, current, recording }
import ./helpers/sites { new_clinic }
import ./helpers/users { joined, signed_in, surveyor }
import ./main { play }
import ./measurements
import ./places

with scenarios

test "a surveyor adds a passage, renames it and removes it" with test_tabs {
  play(() => {
    otieno = surveyor("otieno")
    tab = otieno.open_tab("/buildings/{new_clinic(otieno).id}?tab=passages")
    tab.click("Add a passage")
    tab.type("Name", "Steps")
    tab.type("Kind of passage", "Stairs")
    tab.type("From", "Desk")
    tab.type("To", "Desk")
    tab.click("Add passage")
    expect tab.is_visible("Choose two different places in the same building.")
    tab.type("To", "Gate")
    tab.click("Add passage")
    expect tab.texts(css("hgroup > *")) == ["Steps", "Stairs · Desk to Gate"]
    expect not open_tab(tab.address(), browser: "visitor").is_visible("Change")

    tab.click("Change")
    tab.click("Edit name and note")
    tab.type("Name", "Back steps")
    tab.click("Save")
    tab.click("Clinic")
    expect tab.texts(css(".titled > *")) == ["Ramp", "Gate to Desk", "Back steps", "Desk to Gate"]

    tab.click("Back steps")
    tab.click("Change")
    tab.click("Remove passage")
    tab.click("Remove")
    expect tab.texts(css(".row-link")) == ["Ramp"]
  })
}

test "a surveyor removes a passage that only she has measured, or that nobody has" {
  play(() => {
    (otieno, wanjiru) = (surveyor("otieno"), surveyor("wanjiru"))
    clinic = new_clinic(wanjiru)
    _ = wanjiru.send(recording(clinic.ramp, :width, none, 100))
    (own, unmeasured) = (clinic.add(otieno, :door, "Door"), clinic.add(wanjiru, :door, "Gate"))
    _ = otieno.send(recording(own, :width, none, 90))
    _ = otieno.send(recording(own, :width, 90, 85))
    for id in [own, unmeasured] { otieno.send(Server.passages.remove(Seen.of(current(id)))) }
    expect otieno.send(Server.buildings.get(clinic.id)).plan.passages == [current(clinic.ramp)]
  })
}

test "only an admin removes a passage whose history has two surveyors in it" with test_tabs {
  play(() => {
    (otieno, wanjiru) = (surveyor("otieno"), surveyor("wanjiru"))
    door = new_clinic(otieno).add(otieno, :door, "Door")
    _ = otieno.send(recording(door, :width, none, 90))
    _ = wanjiru.send(recording(door, :step, none, 3))
    _ = wanjiru.send(recording(door, :step, 3, none))

    either = if each(true, false) { otieno } else { wanjiru }
    tab = either.open_tab("/passages/{door}")
    tab.click("Change")
    tab.click("Remove passage")
    tab.click("Remove")
    expect tab.is_visible(close_it_or_ask)
    expect either.send(Server.measurements.history(door)).size == 3

    either.send(Server.closures.close(door, "Bricked up"))
    signed_in("admin").send(Server.passages.remove(Seen.of(current(door))))
    expect anonymous().send(Server.passages.get(door)) fails e and e.kind is :not_found
  })
}

test "a removal and a colleague's measurement that arrive at once aren't both accepted" {
  play(() => {
    (otieno, wanjiru) = (surveyor("otieno"), surveyor("wanjiru"))
    ramp = current(new_clinic(otieno).ramp)
    simulate(only: [], () => {
      statuses = tasks.map_index(2, i => match i {
        0 => otieno.post_call(Server.passages.remove(Seen.of(ramp))).status()
        else => wanjiru.post_call(recording(ramp.id, :width, none, 90)).status()
      })

      entries = wanjiru.send(Server.measurements.history(ramp.id)).size
      expect (statuses[0], statuses[1], entries) is (200, 404, 0) | (403, 200, 1)
    })
  })
}

test "a passage can't leave its building, or lose one of its ends" {
  play(() => {
    otieno = surveyor("otieno")
    (clinic, other) = (new_clinic(otieno), new_clinic(otieno, name: "Annex"))
    bridging =
      Server.passages.add(clinic.gate, other.desk, :path, PassageDetails { name: "Bridge" })
    expect otieno.send(bridging) fails e and e.message.contains("in the same building")

    for place in otieno.send(Server.buildings.get(clinic.id)).plan.places {
      expect otieno.send(Server.places.remove(Seen.of(place))) fails e
        and e.message == "Passages still lead to that place. Remove them first."
    }
  })
}

test "a reader can't add, edit or remove a passage" {
  play(() => {
    (clinic, amina) = (new_clinic(surveyor("otieno")), joined("amina"))
    (ramp, door) = (current(clinic.ramp), PassageDetails { name: "Door" })
    expect amina.send(Server.passages.add(clinic.gate, clinic.desk, :door, door)) fails e
      and e.kind is :forbidden
    expect amina.send(Server.passages.update(ramp.id, Edit.of(ramp.details, door))) fails e
      and e.kind is :forbidden
    expect amina.send(Server.passages.remove(Seen.of(ramp))) fails e and e.kind is :forbidden
  })
}
