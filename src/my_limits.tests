import test_tabs { css }
import server/scenarios { TestClient, anonymous, kill, start }
import ./account { joined }
import ./main { play }

with scenarios

pub const wheelchair = Limits {
  narrowest_door: 80,
  highest_step: 2,
  steepest_ramp: 8.3,
  avoids_stairs: true,
}

pub const crutches = Limits { narrowest_door: 70, highest_step: 17 }

// She has left the slope blank, and hasn't ruled out stairs.
pub const door_and_step = Limits { narrowest_door: 80, highest_step: 2 }

pub fn reader(name: Str, limits: Limits) -> TestClient {
  client = joined(name)
  _ = client.send(Server.my_limits.save(Edit.of(none, some(limits))))
  client
}

test "a reader adjusts typical figures, saves them, and later deletes them" with test_tabs {
  play(() => {
    amina = joined("amina")
    tab = amina.open_tab("/limits")
    tab.click("Manual wheelchair")
    tab.type("Narrowest door, in cm", "74.5")
    tab.click("Save my limits")
    expect amina.send(Server.my_limits.get()) == Limits { ..wheelchair, narrowest_door: 74.5 }

    tab.click("My limits")
    expect tab.value("Narrowest door, in cm") == "74.5"
    tab.click("Delete my limits")
    tab.click("Delete")
    expect amina.send(Server.my_limits.get()) is none
    expect tab.value("Narrowest door, in cm") == ""
  })
}

test "limits in the wrong unit are refused, and two figures are enough" with test_tabs {
  play(() => {
    amina = joined("amina")
    tab = amina.open_tab("/limits")
    tab.type("Narrowest door, in cm", "0.7")
    tab.type("Highest step, in cm", "170")
    tab.click("Save my limits")
    expect tab.is_visible("Enter a width from 30 to 300 cm.")
    expect tab.is_visible("Enter a height from 0 to 45 cm.")

    tab.type("Narrowest door, in cm", "70")
    tab.type("Highest step, in cm", "17")
    tab.click("Save my limits")
    expect amina.send(Server.my_limits.get()) == crutches
  })
}

test "a blank slope stays blank, and the form says what's assumed" with test_tabs {
  play(() => {
    amina = reader("amina", door_and_step)
    tab = amina.open_tab("/limits")
    expect tab.value("Steepest ramp, in % (optional)") == ""
    expect tab.has_text(css("#hint-slope"), "A limit of 8.3% is assumed until you give your own.")

    tab.click("Crutches or a stick")
    tab.click("Save my limits")
    expect amina.send(Server.my_limits.get()) == Limits { ..crutches, steepest_ramp: 12.5 }
  })
}

test "each reader keeps her own limits through a restart, and an old tab can't replace them" {
  play(() => {
    (amina, baraka) = (reader("amina", wheelchair), reader("baraka", crutches))
    expect amina.send(Server.my_limits.save(Edit.of(none, some(crutches)))) fails e
      and e.code == "changed_elsewhere"
    kill()
    start([])
    expect amina.send(Server.my_limits.get()) == wheelchair
    expect baraka.send(Server.my_limits.get()) == crutches
    expect anonymous().send(Server.my_limits.get()) fails e and e.kind is :signed_out
  })
}
