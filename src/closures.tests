import test_tabs { css, open_tab }
import server/scenarios { wait }
import ./helpers/requests { current }
import ./helpers/sites { new_clinic }
import ./helpers/users { joined, surveyor }
import ./main { play }

with scenarios

test "a surveyor closes a passage and reopens it" with test_tabs {
  play(() => {
    otieno = surveyor("otieno")
    clinic = new_clinic(otieno)
    tab = otieno.open_tab("/passages/{clinic.ramp}")
    tab.click("Change")
    tab.click("Mark as closed")
    tab.type("Why is it closed?", "Being repaved")
    tab.click("Close passage")

    visitor = open_tab("/buildings/{clinic.id}?tab=passages", browser: "visitor")
    expect visitor.is_visible("Closed")
    visitor.click("Ramp")
    expect visitor.has_text(css(".alert"), "Being repaved") and not visitor.is_visible("Reopen")

    tab.click("Reopen")
    expect current(clinic.ramp).closure is none
  })
}

test "a closure can't be changed by a reader, or from a screen that's out of date" {
  play(() => {
    (otieno, amina) = (surveyor("otieno"), joined("amina"))
    ramp = new_clinic(otieno).ramp
    closing = Server.closures.close(ramp, "Flooded")
    expect amina.send(closing) fails e and e.kind is :forbidden
    otieno.send(closing)
    expect otieno.send(closing) fails e and e.message.contains("already marked it as closed")

    reopening = Server.closures.reopen(ramp, Seen.of(current(ramp).closure else never))
    expect amina.send(reopening) fails e and e.kind is :forbidden
    otieno.send(reopening)
    wait(1h)
    otieno.send(closing)
    expect otieno.send(reopening) fails e and e.code == "changed_elsewhere"
  })
}
