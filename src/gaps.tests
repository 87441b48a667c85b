import test_tabs { css }
import server/scenarios { anonymous }
import ./helpers/old_data { save_step_in_metres }
import ./helpers/requests { recording, too_low_for_stairs }
import ./helpers/screens { history_on, step_box, width_box }
import ./helpers/sites { new_clinic, practice_building }
import ./helpers/users { joined, surveyor }
import ./main { play }

with scenarios, test_tabs

test "a surveyor sees what each passage lacks, until it has been measured" {
  play(() => {
    otieno = surveyor("otieno")
    tab = otieno.open_tab("/to-measure")
    expect tab.is_visible("There's nothing left to measure.")

    _ = (practice_building(), new_clinic(otieno))
    tab.reload()
    expect tab.has_text(css("main"), "Fully measured: 8 of 11 passages")
    expect tab.texts(css(".row-link")) == ["Ramp", "Cash office door", "Lift"]
    expect tab.texts(css("td .badge")) == ["width, step, slope", "step", "width, step"]
    expect tab.texts(css("td"))[1..3] == ["Clinic", "Embu"]

    tab.click("Cash office door")
    tab.type(step_box, "0")
    tab.click("Save step")
    tab.click("To measure")
    expect tab.texts(css(".row-link")) == ["Ramp", "Lift"]
    expect tab.has_text(css("main"), "Fully measured: 9 of 11 passages")
  })
}

test "stairs that were saved with a step of 0.2 show it, and are listed until it's corrected" {
  play(() => {
    otieno = surveyor("otieno")
    clinic = new_clinic(otieno)
    stairs = clinic.add(otieno, :stairs, "Steps")
    _ = otieno.send(recording(stairs, :width, none, 120))
    save_step_in_metres(otieno, stairs)

    tab = otieno.open_tab("/buildings/{clinic.id}?tab=passages")
    expect tab.texts(css("td")).reversed()[1] == "0.2 cm, to be measured again"
    tab.click("To measure")
    expect tab.texts(css(".row-link")) == ["Ramp", "Steps"]
    expect tab.texts(css("td .badge")) == ["width, step, slope", "step"]

    tab.click("Steps")
    expect tab.texts(css(".figure")) == ["120 cm", "0.2 cm"]
    expect tab.has_text(css("#card-step"), "Needs to be measured again")
    tab.type(width_box, "125")
    tab.click("Save width")
    tab.click("Save step")
    expect tab.is_visible(too_low_for_stairs)
    tab.type(step_box, "17")
    tab.click("Save step")
    expect not tab.has_text(css("#card-step"), "measured again")
    expect history_on(tab) == [
      "otieno corrected the step from 0.2 cm to 17 cm",
      "otieno corrected the width from 120 cm to 125 cm",
      "otieno measured the step as 0.2 cm",
      "otieno measured the width as 120 cm",
    ]

    tab.click("To measure")
    expect tab.texts(css(".row-link")) == ["Ramp"]
  })
}

test "the list is only for surveyors" {
  play(() => {
    tab = joined("amina").open_tab("/to-measure")
    expect tab.is_visible("Only the group's surveyors can do that. An admin can make you one.")
    expect not tab.is_visible("To measure")
    expect anonymous().send(Server.gaps.list()) fails e and e.kind is :signed_out
  })
}
