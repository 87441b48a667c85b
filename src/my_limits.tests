import test_tabs { BrowserTab, css }
import server/scenarios { anonymous, kill, start }
import ./helpers/old_data { save_slope_limit }
import ./helpers/requests { recording }
import ./helpers/screens { answer, door_limit_box, pick, slope_limit_box, step_limit_box }
import ./helpers/sites { passage_id, practice_building }
import ./helpers/users { crutches, door_and_step, joined, reader, surveyor, wheelchair }
import ./main { play }

with scenarios

test "a reader adjusts typical figures, saves them, and later deletes them" with test_tabs {
  play(() => {
    amina = joined("amina")
    tab = amina.open_tab("/limits")
    tab.click("Manual wheelchair")
    tab.type(door_limit_box, "74.5")
    tab.click("Save my limits")
    expect amina.send(Server.my_limits.get()) == Limits { ..wheelchair, narrowest_door: 74.5 }

    tab.click("My limits")
    expect tab.value(door_limit_box) == "74.5"
    tab.click("Delete my limits")
    tab.click("Delete")
    expect amina.send(Server.my_limits.get()) is none
    expect tab.value(door_limit_box) == ""
  })
}

test "limits in the wrong unit are refused, and two figures are enough" with test_tabs {
  play(() => {
    amina = joined("amina")
    tab = amina.open_tab("/limits")
    tab.type(door_limit_box, "0.7")
    tab.type(step_limit_box, "170")
    tab.click("Save my limits")
    expect tab.is_visible("Enter a width from 30 to 300 cm.")
    expect tab.is_visible("Enter a height from 0 to 45 cm.")

    tab.type(door_limit_box, "70")
    tab.type(step_limit_box, "17")
    tab.click("Save my limits")
    expect amina.send(Server.my_limits.get()) == crutches
  })
}

test "a blank slope stays blank, and the form says what's assumed" with test_tabs {
  play(() => {
    amina = reader("amina", door_and_step)
    tab = amina.open_tab("/limits")
    expect tab.value(slope_limit_box) == ""
    expect tab.has_text(css("#hint-slope"), "A limit of 8.3% is assumed until you give your own.")

    tab.click("Crutches or a stick")
    tab.click("Save my limits")
    expect amina.send(Server.my_limits.get()) == Limits { ..crutches, steepest_ramp: 12.5 }
  })
}

test "each reader keeps her own limits through a restart, and an old tab can't replace them" {
  play(() => {
    (amina, baraka) = (reader("amina", wheelchair), reader("baraka", crutches))
    expect amina.send(Server.my_limits.save(Edit.of(none, some(crutches)))) fails e
      and e.code == "changed_elsewhere"
    kill()
    start([])
    expect amina.send(Server.my_limits.get()) == wheelchair
    expect baraka.send(Server.my_limits.get()) == crutches
    expect anonymous().send(Server.my_limits.get()) fails e and e.kind is :signed_out
  })
}

test "the typical figures for a power chair get her to three of the practice building's places"
    with test_tabs {
  play(() => {
    tab = joined("amina").open_tab("/limits?building={practice_building().id}")
    tab.click("Power chair or tricycle")
    tab.click("Save my limits")
    expect tab.has_text(
      css(".own-limits"),
      "Checked for doors from 90 cm, steps up to 4 cm, ramps up to 10%, no stairs.",
    )
    pick(tab, "Cash office")
    expect answer(tab)[0] == "The way to Cash office is blocked"
    expect tab.texts(css(".barrier")) == ["It's 85 cm wide, and you need 90 cm."]
    tab.click("Buildings")
    expect tab.is_visible("You can get to 3 of 7 places")
  })
}

test "a limit just out of range is refused, one at its end is saved, and a slope of 0 isn't blank"
    with test_tabs {
  play(() => {
    amina = reader("amina", wheelchair)
    tab = amina.open_tab("/limits")
    tab.type(slope_limit_box, "8.33")
    tab.click("Save my limits")
    expect tab.texts(css(".field-error"))
      == ["Enter a plain number such as 1.5, with at most 1 decimal place."]

    save_limits(tab, "29.9", "45.1", "0")
    expect tab.texts(css(".field-error"))
      == ["Enter a width from 30 to 300 cm.", "Enter a height from 0 to 45 cm."]
    expect amina.send(Server.my_limits.get()) == wheelchair

    save_limits(tab, "30", "45", "0")
    expect amina.send(Server.my_limits.get())
      == Limits { ..wheelchair, narrowest_door: 30, highest_step: 45, steepest_ramp: 0 }
  })
}

fn save_limits(tab: BrowserTab, door: Str, step: Str, slope: Str) {
  tab.type(door_limit_box, door)
  tab.type(step_limit_box, step)
  tab.type(slope_limit_box, slope)
  tab.click("Save my limits")
}

test "a slope limit of over 30% is refused, and one of 30% holds to the tenth" with test_tabs {
  play(() => {
    (building, otieno) = (practice_building(), surveyor("otieno"))
    amina = reader("amina", wheelchair)
    tab = amina.open_tab("/limits?building={building.id}")
    for slope in ["83", "30.1", "-1", "830", "83.25", "30.01", "-0.01", "steep"] {
      tab.type(slope_limit_box, slope)
      tab.click("Save my limits")
      expect tab.texts(css(".field-error")) == ["Enter a slope from 0 to 30%."]
      expect amina.send(Server.my_limits.get()) == wheelchair
    }

    ramp = passage_id(building, "Side ramp")
    _ = otieno.send(recording(ramp, :slope, 7.5, 30))
    tab.type(slope_limit_box, "30")
    tab.click("Save my limits")
    pick(tab, "Lobby")
    expect answer(tab)[0] == "Yes, you can get to Lobby"
    _ = otieno.send(recording(ramp, :slope, 30, 30.1))
    tab.reload()
    expect answer(tab)[0] == "The way to Lobby is blocked"
    expect otieno.send(recording(ramp, :slope, 30.1, 300)) == 300
  })
}

test "a slope limit of 83% from an earlier release counts as blank, and she can replace it"
    with test_tabs {
  play(() => {
    (building, amina) = (practice_building(), joined("amina"))
    _ = surveyor("otieno").send(recording(passage_id(building, "Side ramp"), :slope, 7.5, 40))
    save_slope_limit(amina, 83)
    tab = amina.open_tab("/")
    expect tab.is_visible("You can get to 1 of 7 places")
    tab.click("Practice Service Centre")
    pick(tab, "Lobby")
    expect answer(tab)[0] == "The way to Lobby is blocked"
    expect tab.is_visible("Its slope is 40%. A limit of 8.3% is assumed until you give your own.")
    expect tab.has_text(css(".own-limits"), "ramps up to 8.3% (assumed until you give your own).")

    tab.click("Change my limits")
    expect [door_limit_box, step_limit_box, slope_limit_box].map(it => tab.value(it))
      == ["80.0", "2.0", ""]
    tab.type(slope_limit_box, "10")
    tab.click("Save my limits")
    expect amina.send(Server.my_limits.get()) == Limits { ..door_and_step, steepest_ramp: 10 }
  })
}
