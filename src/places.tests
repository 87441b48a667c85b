import test_tabs { css, open_tab }
import server/scenarios
import ../share/passage { PassageDetails }
import ./buildings
import ./helpers/sites { Link, entrance, new_building, new_clinic, place_id, room, surveyed }
import ./helpers/users { door_and_step, joined, reader, signed_in, surveyor }
import ./main { play }
import ./passages
import ./ways

with scenarios

test "a surveyor adds, edits and removes places, which a visitor can only read" with test_tabs {
  play(() => {
    otieno = surveyor("otieno")
    address = "/buildings/{new_building(otieno)}?tab=places"
    tab = otieno.open_tab(address)
    expect tab.is_visible("No places have been described yet.")
    for name in ["Gate", "Lab", "Store"] {
      tab.click("Add a place")
      tab.type("Name", name)
      tab.click("Add place")
    }

    tab.click("Edit Lab")
    tab.type("Floor (0 is the ground floor)", "-1")
    tab.click("Save")
    tab.click("Remove Store")
    tab.click("Remove")

    visitor = open_tab(address, browser: "visitor")
    expect visitor.texts(css("td"))
      == ["Gate", "Entrance from the street", "Ground floor", "Lab", "Office or room", "Basement 1"]
    expect not visitor.is_visible("Add a place") and not visitor.is_visible("Edit Lab")
  })
}

const lobby = PlaceDetails { name: "Lobby" }

test "two places can share a name only if they're in different buildings" {
  play(() => {
    otieno = surveyor("otieno")
    (clinic, court) = (new_building(otieno), new_building(otieno, name: "Court"))
    _ = otieno.send(Server.places.add(clinic, lobby))
    _ = otieno.send(Server.places.add(court, lobby))
    expect otieno.send(Server.places.add(clinic, PlaceDetails { name: "lobby " })) fails e
      and e.message == "This building already has a place of that name."
    expect otieno.send(Server.places.add("nowhere", lobby)) fails e and e.kind is :not_found
  })
}

test "a second space, which a page doesn't show, doesn't make a second place" {
  play(() => {
    otieno = surveyor("otieno")
    clinic = new_building(otieno)
    _ = otieno.send(Server.places.add(clinic, PlaceDetails { name: "Cash office" }))
    expect otieno.send(Server.places.add(clinic, PlaceDetails { name: "Cash  office" })) fails e
      and e.message == "This building already has a place of that name."
  })
}

test "a place can't be changed by a reader, or from a screen that's out of date" {
  play(() => {
    (otieno, amina) = (surveyor("otieno"), joined("amina"))
    clinic = new_building(otieno)
    id = otieno.send(Server.places.add(clinic, lobby))
    renaming = Server.places.update(id, Edit.of(lobby, PlaceDetails { name: "Hall" }))
    removing = Server.places.remove(Seen.of(Place { id, details: lobby }))
    expect amina.send(Server.places.add(clinic, lobby)) fails e and e.kind is :forbidden
    expect amina.send(renaming) fails e and e.kind is :forbidden
    expect amina.send(removing) fails e and e.kind is :forbidden

    _ = otieno.send(Server.places.update(id, Edit.of(lobby, PlaceDetails { ..lobby, floor: 1 })))
    expect otieno.send(renaming) fails e and e.code == "changed_elsewhere"
    expect otieno.send(removing) fails e and e.code == "changed_elsewhere"
  })
}

const ask_an_admin = "This place has a passage, so ask an admin to make it an entrance."

test "only an admin can make an entrance of a lobby that's up a flight of steps" {
  play(() => {
    (otieno, amina) = (surveyor("otieno"), reader("amina", door_and_step))
    hall = PlaceDetails { name: "Lobby", kind: :hall }
    building = surveyed(
      otieno,
      "Clinic",
      [entrance("Gate"), copy hall, room("Counter")],
      [
        Link { name: "Steps", kind: :stairs, ends: ("Gate", "Lobby"), figures: [120, 17] },
        Link { name: "Door", kind: :door, ends: ("Lobby", "Counter"), figures: [90, 0] },
      ],
    )

    hall_id = place_id(building, "Lobby")
    foyer = PlaceDetails { name: "Foyer", kind: :entrance }
    opening = Server.places.update(hall_id, Edit.of(hall, foyer))
    asking = Server.ways.find(building.id, none, place_id(building, "Counter"))
    expect otieno.send(opening) fails e and e.kind is :forbidden and e.message == ask_an_admin
    expect amina.send(asking)?.plan.place(hall_id)?.details == hall
    expect amina.send(asking)?.directions?.fit == :blocked

    _ = signed_in("admin").send(opening)
    expect amina.send(asking)?.directions?.fit == :usable

    porch = PlaceDetails { ..foyer, name: "Porch", floor: 1 }
    expect otieno.send(Server.places.update(hall_id, Edit.of(foyer, porch))) == porch
    _ = otieno.send(Server.places.update(hall_id, Edit.of(porch, hall)))
    expect amina.send(asking)?.directions?.fit == :blocked
  })
}

test "a surveyor can make a room an entrance until a passage touches it" with test_tabs {
  play(() => {
    (otieno, wanjiru) = (surveyor("otieno"), surveyor("wanjiru"))
    clinic = new_clinic(otieno)
    _ = otieno.send(Server.places.add(clinic.id, PlaceDetails { name: "Porch" }))
    lab = otieno.send(Server.places.add(clinic.id, PlaceDetails { name: "Lab" }))
    tab = otieno.open_tab("/buildings/{clinic.id}?tab=places")
    tab.click("Edit Porch")
    tab.type("Kind of place", "Entrance from the street")
    tab.click("Save")

    tab.click("Edit Lab")
    tab.type("Kind of place", "Entrance from the street")
    (from, to) = each((lab, clinic.desk), (clinic.desk, lab))
    _ = wanjiru.send(Server.passages.add(from, to, :door, PassageDetails { name: "Door" }))
    tab.click("Save")
    expect tab.is_visible(ask_an_admin)
    saved = otieno.send(Server.buildings.get(clinic.id)).plan.places
    expect saved.filter(it => it.is_entrance()).map(it => it.details.name) == ["Gate", "Porch"]
  })
}

test "a surveyor is warned of a missing entrance, and of places with no passage" with test_tabs {
  play(() => {
    otieno = surveyor("otieno")
    tab = otieno.open_tab("/buildings/{new_building(otieno, name: "Court")}")
    expect tab.texts(css(".alert"))
      == ["This building needs an entrance, since that's where ways start."]

    clinic = new_clinic(otieno).id
    tab.visit("/buildings/{clinic}")
    expect tab.count(css(".alert")) == 0
    _ = otieno.send(Server.places.add(clinic, lobby))
    tab.reload()
    expect tab.texts(css(".alert")) == ["These places still need a passage: Lobby."]
  })
}
