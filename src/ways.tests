import calls { Seen }
import test_tabs { BrowserTab, css, open_tab }
import server/scenarios { becomes_true, wait }
import ../share/place { PlaceDetails }
import ./helpers/old_data { save_step_in_metres }
import ./helpers/requests { current, recording, reporting }
import ./helpers/screens {
  answer, offered, passages_on, pick, problems_on, reach, slope_limit_box, start_box, verdicts,
  way_on, yes_but,
}
import ./helpers/sites { new_clinic, new_office, passage_id, practice_building, record_first }
import ./helpers/users {
  crutches, door_and_step, join_by_form, joined, reader, surveyor, wheelchair,
}
import ./main { play }
import ./my_limits
import ./passages
import ./places
import ./reports

with scenarios, test_tabs

test "each reader is told which places she can reach" {
  play(() => {
    address = "/buildings/{practice_building().id}"
    amina = reader("amina", wheelchair).open_tab(address)
    expect offered(amina).join(", ")
      == "Forecourt, Lobby, ID card counter, Cash office, Toilets, Upper landing, Bursary office"
    expect verdicts(amina) == "Usable, Usable, Usable, Not sure, Blocked, Blocked, Blocked"
    expect amina.has_text(
      css(".own-limits"),
      "doors from 80 cm, steps up to 2 cm, ramps up to 8.3%, no stairs.",
    )

    baraka = reader("baraka", crutches).open_tab(address)
    expect verdicts(baraka) == "Usable, Usable, Usable, Not sure, Usable, Usable, Usable"
  })
}

test "a usable way has each place, passage and figure in order, and its oldest date" {
  play(() => {
    building = practice_building()
    wait(48h)
    _ = surveyor("otieno").send(recording(passage_id(building, "Cabro path"), :width, 180, 175))
    tab = reader("amina", wheelchair).open_tab("/buildings/{building.id}")
    pick(tab, "ID card counter")
    expect tab.is_focused(css("#answer"))
    expect answer(tab)[0] == "Yes, you can get to ID card counter"
    expect answer(tab)[1].ends_with("The oldest measurement is from 1 Mar 2027.")
    expect way_on(tab)
      == "Main gate > Cabro path > Forecourt > Side ramp > Lobby > Glass doors > ID card counter"
    expect tab.texts(css(".way .badge")).join(", ")
      == "width 175 cm, step 0 cm, width 110 cm, step 1 cm, slope 7.5%, width 150 cm, step 1.5 cm"
  })
}

test "a reader is told what stops her, and what isn't known" {
  play(() => {
    tab = reader("amina", wheelchair).open_tab("/buildings/{practice_building().id}")
    pick(tab, "Toilets")
    expect answer(tab) == [
      "The way to Toilets is blocked",
      "Every surveyed way has a barrier. This one comes closest, and is blocked at 1 passage.",
    ]
    expect tab.texts(css(".barrier"))
      == ["It's 72 cm wide, and you need 80 cm.", "It has a step of 4 cm, and you can manage 2 cm."]

    pick(tab, "Bursary office")
    expect tab.texts(css(".way .barrier"))[0] == "These are stairs, which you can't use."
    expect tab.texts(css(".others a, .others .barrier")) == ["Lift", "Closed: Out of order"]
    expect tab.is_visible("From Lobby")
    expect tab.texts(css(".leg.fit-blocked a")) == ["Main stairs", "Lift"]
    expect tab.count(css("#answer.danger")) == 1
    expect tab.is_visible("Lobby · Ground floor") and tab.is_visible("Upper landing · Floor 1")

    pick(tab, "Cash office")
    expect answer(tab) == [
      "We can't be sure about Cash office yet",
      "Nothing that's been measured stops you, but this way has 1 passage still to measure.",
    ]
    expect tab.texts(css(".way .warning")) == ["step not measured"]
    expect tab.count(css("#answer.warning")) == 1
  })
}

test "a reader chooses where she starts" {
  play(() => {
    tab = reader("amina", wheelchair).open_tab("/buildings/{practice_building().id}")
    pick(tab, "Lobby")
    tab.type(start_box, "Matatu stage gate")
    expect answer(tab)[0] == "The way to Lobby is blocked"
    expect passages_on(tab) == "Wicket gate, Side ramp"
    pick(tab, "Forecourt")
    expect answer(tab)[0] == "The way to Forecourt is blocked"

    pick(tab, "Lobby")
    tab.type(start_box, "The best entrance for me")
    expect answer(tab)[0] == "Yes, you can get to Lobby"
    expect tab.count(css("#answer.success")) == 1
  })
}

test "a way on the screen stops being usable when a figure is corrected or withdrawn" {
  play(() => {
    (building, otieno) = (practice_building(), surveyor("otieno"))
    ramp = passage_id(building, "Side ramp")
    tab = reader("amina", wheelchair).open_tab("/buildings/{building.id}")
    pick(tab, "Lobby")
    _ = otieno.send(recording(ramp, :slope, 7.5, 12))
    expect becomes_true(15s, () => answer(tab)[0] == "The way to Lobby is blocked")
    expect tab.is_visible("Its slope is 12%, and you can manage 8.3%.")
    _ = otieno.send(recording(ramp, :slope, 12, none))
    expect becomes_true(15s, () => answer(tab)[0] == "We can't be sure about Lobby yet")
  })
}

test "a reader who left the slope blank isn't sent up a ramp of over 8.3%" {
  play(() => {
    otieno = surveyor("otieno")
    clinic = new_clinic(otieno)
    record_first(otieno, clinic.ramp, [100, 0, 50])
    amina = reader("amina", door_and_step)
    tab = amina.open_tab("/buildings/{clinic.id}?to={clinic.desk}")
    expect answer(tab)[0] == "The way to Desk is blocked"
    expect tab.texts(css(".barrier"))
      == ["Its slope is 50%. A limit of 8.3% is assumed until you give your own."]
    expect tab.has_text(css(".own-limits"), "ramps up to 8.3% (assumed until you give your own).")
    expect amina.open_tab("/").is_visible("You can get to 0 of 1 place")

    _ = otieno.send(recording(clinic.ramp, :slope, 50, 8.4))
    tab.reload()
    expect verdicts(tab) == "Blocked"
    _ = otieno.send(recording(clinic.ramp, :slope, 8.4, 8.3))
    tab.reload()
    expect verdicts(tab) == "Usable"
    expect amina.open_tab("/").is_visible("You can get to 1 of 1 place")
    _ = otieno.send(recording(clinic.ramp, :slope, 8.3, none))
    tab.reload()
    expect verdicts(tab) == "Not sure"
  })
}

test "nothing is said to be assumed while she has a slope limit of her own" {
  play(() => {
    building = practice_building()
    _ = surveyor("otieno").send(recording(passage_id(building, "Side ramp"), :slope, 7.5, 8.3))
    amina = reader("amina", Limits { ..door_and_step, steepest_ramp: 5 })
    tab = amina.open_tab("/buildings/{building.id}")
    pick(tab, "Lobby")
    expect tab.is_visible("Its slope is 8.3%, and you can manage 5%.")
    expect not tab.screen().contains("assumed")

    tab.click("Change my limits")
    tab.type(slope_limit_box, "")
    tab.click("Save my limits")
    pick(tab, "Lobby")
    expect answer(tab)[0] == "Yes, you can get to Lobby"
    expect amina.send(Server.my_limits.get()) == door_and_step
  })
}

test "stairs that were saved with a step of 0.2 are never usable, but can still block her" {
  play(() => {
    otieno = surveyor("otieno")
    clinic = new_clinic(otieno)
    stairs = clinic.add(otieno, :stairs, "Steps")
    otieno.send(Server.passages.remove(Seen.of(current(clinic.ramp))))
    _ = otieno.send(recording(stairs, :width, none, 120))
    amina = reader("amina", door_and_step)
    save_step_in_metres(otieno, stairs)

    address = "/buildings/{clinic.id}?to={clinic.desk}"
    tab = amina.open_tab(address)
    expect answer(tab)[0] == "We can't be sure about Desk yet"
    expect tab.texts(css(".way .warning")) == ["step 0.2 cm, to be measured again"]
    first_screen = amina.open_tab("/")
    expect first_screen.is_visible("You can get to 0 of 1 place")
    expect first_screen.is_visible("1 passage still to measure")

    baraka = reader("baraka", Limits { ..door_and_step, highest_step: 0 }).open_tab(address)
    expect baraka.texts(css(".barrier")) == ["It has a step of 0.2 cm, and you can manage 0 cm."]
    kip = reader("kip", wheelchair).open_tab(address)
    expect verdicts(baraka) == "Blocked" and verdicts(kip) == "Blocked"

    _ = otieno.send(recording(stairs, :step, 0.2, 17))
    tab.reload()
    expect answer(tab)[0] == "The way to Desk is blocked"
  })
}

test "a place that no passage leads to isn't called usable or blocked" {
  play(() => {
    id = practice_building().id
    annex = surveyor("otieno").send(Server.places.add(id, PlaceDetails { name: "Annex" }))
    tab = reader("amina", wheelchair).open_tab("/buildings/{id}?to={annex}")
    expect answer(tab)[0] == "No way to Annex has been surveyed"
    expect verdicts(tab).ends_with("Not surveyed")
  })
}

test "a link to places that have been removed starts again from the entrances" {
  play(() => {
    tab = reader("amina", wheelchair)
      .open_tab("/buildings/{practice_building().id}?from=gone&to=gone")
    expect tab.is_visible("That link is to a place that's no longer in the guide.")
    expect answer(tab).is_empty() and verdicts(tab).starts_with("Usable, Usable")
  })
}

test "another building's places are neither a start nor a destination" {
  play(() => {
    (building, clinic) = (practice_building(), new_clinic(surveyor("otieno")))
    amina = reader("amina", wheelchair)
    guide = amina.send(Server.ways.find(building.id, clinic.gate, clinic.desk)) else never
    expect guide.directions is none and guide.plan == building.plan
    expect guide.destinations.size == 7 and not guide.passage_fits.has(clinic.ramp)

    // It's no way at all from a place to itself, if the building has no such place.
    expect amina.send(Server.ways.find(building.id, clinic.gate, clinic.gate))?.directions is none
  })
}

test "a visitor joins, saves her limits, and is brought back to the building" {
  play(() => {
    tab = open_tab("/buildings/{practice_building().id}")
    tab.click("Set my limits")
    join_by_form(tab, "amina")
    tab.click("Manual wheelchair")
    tab.click("Save my limits")
    expect verdicts(tab) == "Usable, Usable, Usable, Not sure, Blocked, Blocked, Blocked"
  })
}

test "the first screen counts only the places that she's sure to reach" {
  play(() => {
    _ = practice_building()
    (amina, visitor) =
      (reader("amina", wheelchair).open_tab("/"), open_tab("/", browser: "visitor"))
    expect amina.is_visible("You can get to 3 of 7 places")
      and not amina.is_visible("Set my limits")
    expect amina.count(css(".reach .fit-unknown")) == 1
      and amina.count(css(".reach .fit-blocked")) == 3
    expect reader("baraka", crutches).open_tab("/").is_visible("You can get to 6 of 7 places")

    expect visitor.is_visible("2 passages still to measure") and visitor.is_visible("Set my limits")
    expect visitor.count(css(".reach")) == 0
  })
}

fn marked(tab: BrowserTab) -> List<Text> { tab.texts(css(".name:has(.reported) strong")) }

test "her way goes round a report if it can, and otherwise says so, on screens that are open" {
  play(() => {
    office = new_office(surveyor("otieno"))
    (amina, baraka) = (reader("amina", door_and_step), joined("baraka"))
    (tab, first) =
      (amina.open_tab("/buildings/{office.id}?to={office.counter}"), amina.open_tab("/"))
    expect passages_on(tab) == "Ramp, Door"

    baraka.send(reporting(office.ramp, :locked))
    wait(15s)
    expect passages_on(tab) == "Path, Side door, Door"
    expect answer(tab)[0] == "Yes, you can get to Counter" and marked(tab).is_empty()
    expect reach(first) == "You can get to 3 of 3 places"

    baraka.send(reporting(office.side_door, :obstructed))
    wait(15s)
    expect passages_on(tab) == "Ramp, Door"
    expect answer(tab)[0] == yes_but and tab.count(css("#answer.warning")) == 1
    expect marked(tab) == ["Lobby", "Counter"] and verdicts(tab) == "Usable, Usable, Usable"
    expect reach(first) == "You can get to 3 of 3 places, 2 with a reported problem"

    for name in ["chebet", "kip"] { joined(name).send(reporting(office.ramp, :locked)) }
    wait(15s)
    expect passages_on(tab) == "Ramp, Door"
    expect problems_on(tab) == ["Locked: 3 reports, latest 1 Mar 2027"]
  })
}

test "a reported way beats an unmeasured one, and only a usable way is marked" {
  play(() => {
    (otieno, amina) = (surveyor("otieno"), reader("amina", door_and_step))
    office = new_office(otieno)
    joined("baraka").send(reporting(office.ramp, :obstructed))
    _ = otieno.send(recording(office.side_door, :step, 0, none))
    tab = amina.open_tab("/buildings/{office.id}?to={office.counter}")
    expect passages_on(tab) == "Ramp, Door" and answer(tab)[0] == yes_but

    _ = otieno.send(recording(office.ramp, :slope, 5, none))
    tab.reload()
    expect passages_on(tab) == "Path, Side door, Door"
    expect answer(tab)[0] == "We can't be sure about Counter yet"
    expect reach(amina.open_tab("/")) == "You can get to 1 of 3 places"

    amina.send(reporting(office.door, :locked))
    tab.reload()
    expect answer(tab)[0] == "We can't be sure about Counter yet" and marked(tab).is_empty()
    expect problems_on(tab) == ["Locked: 1 report, latest 1 Mar 2027"]
    expect reach(amina.open_tab("/")) == "You can get to 1 of 3 places"
  })
}

test "she reports a passage from her way, even if that changes while she's typing" {
  play(() => {
    (office, amina) = (new_office(surveyor("otieno")), reader("amina", door_and_step))
    tab = amina.open_tab("/buildings/{office.id}?to={office.counter}")
    tab.click("Report Ramp")
    tab.click("Locked")
    tab.type("Note (optional)", "Padlock")
    joined("baraka").send(reporting(office.ramp, :obstructed))
    wait(15s)
    tab.click("Send report")
    expect passages_on(tab) == "Path, Side door, Door"
    expect amina.send(Server.reports.mine()).map(it => (it.passage, it.problem, it.note))
      == [("Ramp", :locked, "Padlock")]
  })
}

test "a barrier on another way can be reported too, and its card shows that" {
  play(() => {
    tab = reader("amina", wheelchair).open_tab("/buildings/{practice_building().id}")
    pick(tab, "Bursary office")
    tab.click("Report Lift")
    tab.click("Open again")
    tab.click("Send report")
    expect tab.texts(css(".others .problems li")) == ["Open again: 1 report, latest 1 Mar 2027"]
    expect answer(tab)[0] == "The way to Bursary office is blocked"
  })
}
