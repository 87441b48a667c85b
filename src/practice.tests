import calls { Seen }
import test_tabs { css, open_tab }
import server/scenarios
import ./buildings { Contents, ShownBuilding }
import ./helpers/requests { current, recording }
import ./helpers/screens { answer, pick, way_on }
import ./helpers/sites { new_clinic, passage_id, practice_building }
import ./helpers/users { sign_in_by_form, signed_in, surveyor }
import ./main { play }

with scenarios

test "README.md's example runs as shown" with test_tabs {
  play(() => {
    tab = open_tab("/")
    tab.click("Sign in or join")
    sign_in_by_form(tab, "admin", "a-password")
    tab.click("Add a practice building")
    for target in ["Set my limits", "Manual wheelchair", "Save my limits"] { tab.click(target) }

    pick(tab, "Lobby")
    expect answer(tab)[0] == "Yes, you can get to Lobby"
    expect way_on(tab) == "Main gate > Cabro path > Forecourt > Side ramp > Lobby"
    pick(tab, "Toilets")
    expect answer(tab)[0] == "The way to Toilets is blocked"
    expect tab.texts(css(".way .fit-blocked a")) == ["Toilet door"]
    expect tab.is_visible("It's 72 cm wide, and you need 80 cm.")
  })
}

test "an admin adds the practice building once, and removes it and nothing else" with test_tabs {
  play(() => {
    admin = signed_in("admin")
    tab = admin.open_tab("/")
    tab.click("Add a practice building")
    tab.click("Passages")
    expect tab.count(css(".row-link")) == 10
    expect admin.send(Server.practice.add()) fails e
      and e.message.contains("already has a building")

    clinic = new_clinic(admin)
    tab.click("Remove building")
    tab.click("Remove")
    expect tab.texts(css("h3")) == ["Clinic"]
    expect current(clinic.ramp).details.name == "Ramp"
  })
}

test "only an admin removes a building, and not if it has been measured since they looked" {
  play(() => {
    (building, otieno) = (practice_building(), surveyor("otieno"))
    ShownBuilding { id, plan, .. } = building
    removing = Server.buildings.remove(Seen.of(Contents { id, details: building.details, plan }))
    expect otieno.send(Server.practice.add()) fails e and e.kind is :forbidden
    expect otieno.send(removing) fails e and e.kind is :forbidden

    _ = otieno.send(recording(passage_id(building, "Lift"), :width, none, 90))
    expect signed_in("admin").send(removing) fails e and e.code == "changed_elsewhere"
  })
}
