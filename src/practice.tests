import calls { Seen }
import test_tabs { css }
import server/scenarios
import ./buildings { Contents, ShownBuilding }
import ./helpers/requests { current, recording }
import ./helpers/sites { new_clinic, passage_id, practice_building }
import ./helpers/users { signed_in, surveyor }
import ./main { play }

with scenarios

test "an admin adds the practice building once, and removes it and nothing else" with test_tabs {
  play(() => {
    admin = signed_in("admin")
    tab = admin.open_tab("/")
    tab.click("Add a practice building")
    tab.click("Passages")
    expect tab.count(css(".row-link")) == 10
    expect admin.send(Server.practice.add()) fails e
      and e.message.contains("already has a building")

    clinic = new_clinic(admin)
    tab.click("Remove building")
    tab.click("Remove")
    expect tab.texts(css("h3")) == ["Clinic"]
    expect current(clinic.ramp).details.name == "Ramp"
  })
}

test "only an admin removes a building, and not if it has been measured since they looked" {
  play(() => {
    (building, otieno) = (practice_building(), surveyor("otieno"))
    ShownBuilding { id, plan, .. } = building
    removing = Server.buildings.remove(Seen.of(Contents { id, details: building.details, plan }))
    expect otieno.send(Server.practice.add()) fails e and e.kind is :forbidden
    expect otieno.send(removing) fails e and e.kind is :forbidden

    _ = otieno.send(recording(passage_id(building, "Lift"), :width, none, 90))
    expect signed_in("admin").send(removing) fails e and e.code == "changed_elsewhere"
  })
}
