import calls { Seen }
import tasks
import test_tabs { css, open_tab }
import server/scenarios { TestClient, anonymous, becomes_true, wait }
import ./closures
import ./helpers/requests { current, deleting_newest, removing_building, reporting, reports_of }
import ./helpers/screens { problems_on }
import ./helpers/sites { eleven_passages, new_clinic, new_office }
import ./helpers/users { joined, signed_in, surveyor }
import ./main { play }
import ./passages

with scenarios

fn post_note(by: TestClient, passage_id: Str, note: Str) -> Int {
  body = `{"problem":"locked","passage_id":"` + passage_id + `","note":"` + note + `"}`
  by.post("/_calls/reports/add", body).status()
}

test "a report is refused from a visitor, with a long note, or if it doesn't suit the passage" {
  play(() => {
    (otieno, amina) = (surveyor("otieno"), joined("amina"))
    office = new_office(otieno)
    otieno.send(Server.closures.close(office.door, "Wet paint"))
    expect anonymous().send(reporting(office.ramp, :locked)) fails e and e.kind is :signed_out
    expect post_note(amina, office.ramp, "ũ".repeat(301)) == 400
    expect amina.send(reporting("gone", :locked)) fails e and e.kind is :not_found
    expect amina.send(reporting(office.ramp, :open_again)) fails e
      and e.message.contains("isn't marked as closed")
    for problem in Problem.all.filter(it => it != :open_again) {
      expect amina.send(reporting(office.door, problem)) fails e
        and e.message.contains("only report that it's open again")
    }

    expect reports_of(amina).is_empty()
    expect post_note(amina, office.ramp, "ũ".repeat(300)) < 300
    amina.send(reporting(office.door, :open_again))
    expect reports_of(amina).map(it => (it.passage, it.note.char_count()))
      == [("Door", 0), ("Ramp", 300)]
  })
}

test "she may have one report waiting on a passage, and ten in all" {
  play(() => {
    (ids, amina) = (eleven_passages(surveyor("otieno")), joined("amina"))
    amina.send(reporting(ids[0], :locked))
    expect amina.send(reporting(ids[0], :obstructed)) fails e
      and e.message.contains("a report waiting on this passage")
    for id in ids[1..10] { amina.send(reporting(id, :locked)) }
    expect amina.send(reporting(ids[10], :locked)) fails e
      and e.message.contains("10 reports waiting")
    expect reports_of(amina).size == 10

    joined("baraka").send(reporting(ids[0], :locked))
    amina.send(deleting_newest(amina))
    amina.send(reporting(ids[10], :locked))
  })
}

test "reports that she sends at once can't get past either limit" {
  play(() => {
    (ids, amina) = (eleven_passages(surveyor("otieno")), joined("amina"))
    for id in ids[..8] { amina.send(reporting(id, :locked)) }
    sent = [ids[8], ids[8], ids[9], ids[10]]
    simulate(only: [], () => {
      replies = tasks.map_index(4, i => amina.post_call(reporting(sent[i], :locked)))
      expect replies.count(reply => reply.status() < 300) == 2
      saved = reports_of(amina).map(it => it.passage_id)
      expect saved.size == 10 and Set.of(saved).size == 10
    })
  })
}

test "nobody else can delete her report, not even an admin" {
  play(() => {
    (otieno, amina) = (surveyor("otieno"), joined("amina"))
    amina.send(reporting(new_clinic(otieno).ramp, :locked))
    for other in [joined("baraka"), otieno, signed_in("admin")] {
      expect other.send(deleting_newest(amina)) fails e and e.kind is :not_found
      expect reports_of(other).is_empty()
    }

    expect reports_of(amina).size == 1
  })
}

test "only an admin removes a passage with a waiting report, and its reports go with it" {
  play(() => {
    (otieno, amina, admin) = (surveyor("otieno"), joined("amina"), signed_in("admin"))
    (office, clinic) = (new_office(otieno), new_clinic(otieno))
    for id in [office.door, office.ramp, clinic.ramp] { amina.send(reporting(id, :locked)) }
    removing = Server.passages.remove(Seen.of(current(office.door)))
    expect otieno.send(removing) fails e
      and e.message == "This passage has a report waiting, so only an admin can remove it."
    admin.send(removing)
    expect reports_of(amina).map(it => it.passage_id) == [clinic.ramp, office.ramp]

    admin.send(removing_building(office.id))
    expect reports_of(amina).map(it => it.passage_id) == [clinic.ramp]
  })
}

test "a surveyor's removal and a report that arrive at once aren't both accepted" {
  play(() => {
    (otieno, amina) = (surveyor("otieno"), joined("amina"))
    ramp = current(new_clinic(otieno).ramp)
    simulate(only: [], () => {
      are_saved = tasks.map_index(2, i => match i {
        0 => otieno.post_call(Server.passages.remove(Seen.of(ramp))).status() < 300
        else => amina.post_call(reporting(ramp.id, :locked)).status() < 300
      })

      expect (are_saved[0], are_saved[1], reports_of(amina).size) is (true, false, 0)
        | (false, true, 1)
    })
  })
}

test "a reader reports a passage from its screen, and a visitor's open screen shows it"
    with test_tabs {
  play(() => {
    address = "/passages/{new_clinic(surveyor("otieno")).ramp}"
    (tab, visitor) = (joined("amina").open_tab(address), open_tab(address, browser: "visitor"))
    expect visitor.is_visible("Sign in to report what you found")
    expect not visitor.is_visible("Report what you found")

    tab.click("Report what you found")
    expect tab.texts(css("fieldset label"))
      == ["Locked", "Out of order", "Obstructed", "Not as measured"]
    expect tab.has_text(
      css("dialog"),
      "Only surveyors and admins read the note, and nobody is shown your name.",
    )
    tab.click("Locked")
    tab.type("Note (optional)", "a".repeat(301))
    tab.click("Send report")
    expect tab.is_visible("Keep this to 300 characters.")
    tab.type("Note (optional)", "Guard has the key")
    tab.click("Send report")
    expect problems_on(tab) == ["Locked: 1 report, latest 1 Mar 2027"]
    expect becomes_true(15s, () => problems_on(visitor) == problems_on(tab))
    expect not visitor.received_text().contains("Guard")
  })
}

test "each waiting problem has its own count and latest date" with test_tabs {
  play(() => {
    (ramp, chebet) = (new_clinic(surveyor("otieno")).ramp, joined("chebet"))
    joined("amina").send(reporting(ramp, :obstructed))
    joined("baraka").send(reporting(ramp, :locked))
    wait(48h)
    chebet.send(reporting(ramp, :locked))
    tab = open_tab("/passages/{ramp}")
    expect problems_on(tab)
      == ["Locked: 2 reports, latest 3 Mar 2027", "Obstructed: 1 report, latest 1 Mar 2027"]
    chebet.send(deleting_newest(chebet))
    tab.reload()
    expect problems_on(tab)[0] == "Locked: 1 report, latest 1 Mar 2027"
  })
}

test "she reports that a closed passage is open, and deletes that in My reports" with test_tabs {
  play(() => {
    (otieno, amina) = (surveyor("otieno"), joined("amina"))
    office = new_office(otieno)
    otieno.send(Server.closures.close(office.ramp, "Wet paint"))
    tab = amina.open_tab("/")
    tab.click("My reports")
    expect tab.has_text(css(".empty"), "You have no reports.")

    amina.send(reporting(office.door, :obstructed, note: "Boxes"))
    tab.visit("/passages/{office.ramp}")
    tab.click("Report what you found")
    expect tab.texts(css("fieldset label")) == ["Open again"]
    tab.click("Open again")
    tab.click("Send report")
    tab.click("My reports")
    expect tab.texts(css(".own-reports .titled > *")) == [
      "Ramp, Office", "Open again, reported 1 Mar 2027", "Waiting",
      "Door, Office", "Obstructed, reported 1 Mar 2027", "Boxes", "Waiting",
    ]

    tab.click("Delete my report of Ramp")
    tab.click("Delete")
    expect tab.texts(css(".own-reports a")) == ["Door, Office"]
  })
}
