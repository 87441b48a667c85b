import test_tabs { css }
import server/scenarios { anonymous }
import ./account { joined }
import ./main { play }
import ./passages { new_clinic }
import ./people { surveyor }
import ./practice { practice_building }

with scenarios, test_tabs

test "a surveyor sees what each passage lacks, until it has been measured" {
  play(() => {
    otieno = surveyor("otieno")
    tab = otieno.open_tab("/to-measure")
    expect tab.is_visible("There's nothing left to measure.")

    _ = (practice_building(), new_clinic(otieno))
    tab.reload()
    expect tab.has_text(css("main"), "Fully measured: 8 of 11 passages")
    expect tab.texts(css(".row-link")) == ["Ramp", "Cash office door", "Lift"]
    expect tab.texts(css("td .badge")) == ["width, step, slope", "step", "width, step"]
    expect tab.texts(css("td"))[1..3] == ["Clinic", "Embu"]

    tab.click("Cash office door")
    tab.type("Highest step in cm", "0")
    tab.click("Save step")
    tab.click("To measure")
    expect tab.texts(css(".row-link")) == ["Ramp", "Lift"]
    expect tab.has_text(css("main"), "Fully measured: 9 of 11 passages")
  })
}

test "the list is only for surveyors" {
  play(() => {
    tab = joined("amina").open_tab("/to-measure")
    expect tab.is_visible("Only the group's surveyors can do that. An admin can make you one.")
    expect not tab.is_visible("To measure")
    expect anonymous().send(Server.gaps.list()) fails e and e.kind is :signed_out
  })
}
