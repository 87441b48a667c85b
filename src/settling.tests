import calls { ExportCall }
import tasks
import test_tabs { css }
import server/scenarios { TestClient, anonymous, kill, start, wait }
import ../share/passage { Passage }
import ./closures
import ./helpers/requests {
  current, deleting_newest, recording, reporting, reports_of, settling_all,
}
import ./helpers/screens { answer, problems_on, reach, settling_reason_box }
import ./helpers/sites { eleven_passages, new_clinic, new_office }
import ./helpers/users { door_and_step, id_of, joined, reader, signed_in, surveyor }
import ./main { play }
import ./measurements
import ./passages
import ./people
import ./ways

with scenarios

// Of each of her reports, newest first.
fn outcomes(author: TestClient) -> List<Text> {
  reports_of(author).map(it => Text(it.settlement?.outcome.label else "Waiting"))
}

fn listed_names(by: TestClient) -> List<Text> { by.send(Server.settling.list()).map(it => it.name) }

fn reopening(id: Str) -> ExportCall<()> {
  Server.closures.reopen(id, Seen.of(current(id).closure else never))
}

test "a reader can't get the surveyors' list, or settle a report" {
  play(() => {
    (otieno, amina) = (surveyor("otieno"), joined("amina"))
    ramp = new_clinic(otieno).ramp
    amina.send(reporting(ramp, :locked))
    expect amina.send(Server.settling.list()) fails e and e.kind is :forbidden
    expect anonymous().send(Server.settling.list()) fails e and e.kind is :signed_out
    expect amina.send(settling_all(otieno, ramp, :closed)) fails e and e.kind is :forbidden
    expect outcomes(amina) == ["Waiting"] and current(ramp).closure is none
  })
}

test "the longest-waiting passage is first, also after a restart" {
  play(() => {
    (otieno, amina) = (surveyor("otieno"), joined("amina"))
    office = new_office(otieno)
    expect listed_names(otieno).is_empty()
    amina.send(reporting(office.ramp, :locked))
    deleting_first = deleting_newest(amina)
    amina.send(reporting(office.door, :locked))
    joined("baraka").send(reporting(office.ramp, :obstructed))
    expect listed_names(otieno) == ["Ramp", "Door"]
    kill()
    start([])
    expect listed_names(otieno) == ["Ramp", "Door"]
    amina.send(deleting_first)
    expect listed_names(otieno) == ["Door", "Ramp"]
  })
}

test "an outcome changes only the closure, and only if it suits the passage" {
  play(() => {
    (otieno, amina, baraka) = (surveyor("otieno"), joined("amina"), joined("baraka"))
    door = new_office(otieno).door
    (outcome, is_closed) = (each(Outcome.all), each(false, true))
    if is_closed { otieno.send(Server.closures.close(door, "Wet paint")) }
    for author in [amina, baraka] {
      author.send(reporting(door, if is_closed { :open_again } else { :locked }))
    }

    (before, history) = (current(door), otieno.send(Server.measurements.history(door)))
    is_saved = otieno.post_call(settling_all(otieno, door, outcome)).status() < 300
    expect is_saved == ((outcome, is_closed) is not (:closed, true) | (:reopened, false))
    expect outcomes(amina) == [if is_saved { outcome.label } else { "Waiting" }]
    expect outcomes(baraka) == outcomes(amina)

    after = current(door)
    expect after.closure?.reason == match (outcome, is_saved) {
      (:closed, true) => "Padlocked"
      (:reopened, true) => none
      else => before.closure?.reason
    }

    after_but_closure = Passage { ..after, closure: before.closure }
    expect after_but_closure == before
    expect otieno.send(Server.measurements.history(door)) == history
  })
}

test "a settled report frees its passage, and one of her ten" {
  play(() => {
    (otieno, amina) = (surveyor("otieno"), joined("amina"))
    ids = eleven_passages(otieno)
    for id in ids[..10] { amina.send(reporting(id, :locked)) }
    otieno.send(settling_all(otieno, ids[0], :nothing_to_change))
    amina.send(reporting(each(ids[0], ids[10]), :locked))
    expect outcomes(amina).count(it => it == "Waiting") == 10
  })
}

test "a report that came in since keeps waiting, and one deleted since is skipped" {
  play(() => {
    (otieno, amina, baraka) = (surveyor("otieno"), joined("amina"), joined("baraka"))
    ramp = new_clinic(otieno).ramp
    amina.send(reporting(ramp, :locked))
    dismissing = settling_all(otieno, ramp, :nothing_to_change)
    baraka.send(reporting(ramp, :obstructed))
    otieno.send(dismissing)
    expect outcomes(amina) == ["Nothing to change"] and outcomes(baraka) == ["Waiting"]
    expect anonymous().send(Server.passages.get(ramp)).tallies.map(it => it.problem)
      == [:obstructed]

    closing = settling_all(otieno, ramp, :closed)
    baraka.send(deleting_newest(baraka))
    otieno.send(closing)
    expect current(ramp).closure?.reason == "Padlocked" and outcomes(baraka).is_empty()
  })
}

test "nothing is saved if a report was settled meanwhile, even if it was then deleted" {
  play(() => {
    (otieno, wanjiru) = (surveyor("otieno"), surveyor("wanjiru"))
    (ramp, amina, baraka) = (new_clinic(otieno).ramp, joined("amina"), joined("baraka"))
    amina.send(reporting(ramp, :locked))
    correcting = settling_all(otieno, ramp, :guide_corrected)
    baraka.send(reporting(ramp, :locked))
    closing = settling_all(wanjiru, ramp, :closed)
    otieno.send(correcting)
    is_deleted = each(false, true)
    if is_deleted { amina.send(deleting_newest(amina)) }

    expect wanjiru.send(closing) fails e and e.message.contains("look again")
    expect current(ramp).closure is none and outcomes(baraka) == ["Waiting"]
    expect outcomes(amina).join("") == if is_deleted { "" } else { "Guide corrected" }
  })
}

test "nothing is saved if the passage has been closed, reopened or closed anew meanwhile" {
  play(() => {
    (otieno, amina) = (surveyor("otieno"), joined("amina"))
    ramp = new_clinic(otieno).ramp
    amina.send(reporting(ramp, :locked))
    while_open = settling_all(otieno, ramp, :nothing_to_change)
    otieno.send(Server.closures.close(ramp, "Flooded"))
    expect otieno.send(while_open) fails e and e.message.contains("look again")

    while_closed = settling_all(otieno, ramp, :reopened)
    otieno.send(reopening(ramp))
    expect otieno.send(while_closed) fails e and e.message.contains("look again")
    wait(1h)
    otieno.send(Server.closures.close(ramp, "Flooded"))
    expect otieno.send(while_closed) fails e and e.message.contains("look again")
    expect outcomes(amina) == ["Waiting"] and current(ramp).closure is not none
  })
}

test "of two who settle a report at once, just one is saved, and a new report is kept" {
  play(() => {
    (otieno, wanjiru) = (surveyor("otieno"), surveyor("wanjiru"))
    (ramp, amina, baraka) = (new_clinic(otieno).ramp, joined("amina"), joined("baraka"))
    amina.send(reporting(ramp, :locked))
    senders = [copy otieno, wanjiru, copy baraka]
    sent = [
      settling_all(otieno, ramp, :closed),
      settling_all(otieno, ramp, :guide_corrected),
      reporting(ramp, :obstructed),
    ]
    simulate(only: [], () => {
      are_saved = tasks.map_index(3, i => senders[i].post_call(sent[i]).status() < 300)
      expect are_saved[0] != are_saved[1] and (current(ramp).closure is not none) == are_saved[0]
      expect outcomes(amina) == [if are_saved[0] { "Closed" } else { "Guide corrected" }]
      expect are_saved[2] or are_saved[0]
      expect outcomes(baraka).join("") == if are_saved[2] { "Waiting" } else { "" }
    })
  })
}

test "time, closing, reopening and disabling its author don't settle a report" {
  play(() => {
    (otieno, amina, admin) = (surveyor("otieno"), joined("amina"), signed_in("admin"))
    ramp = new_clinic(otieno).ramp
    amina.send(reporting(ramp, :locked))
    listed = otieno.send(Server.settling.list())
    otieno.send(Server.closures.close(ramp, "Flooded"))
    otieno.send(reopening(ramp))
    admin.send(Server.people.set_disabled(id_of(admin, "amina"), true))
    wait(240h)
    expect signed_in("otieno").send(Server.settling.list()) == listed
  })
}

test "a surveyor who corrects her own passage can remove it once its report is settled" {
  play(() => {
    (otieno, wanjiru) = (surveyor("otieno"), surveyor("wanjiru"))
    (office, amina) = (new_office(otieno), reader("amina", door_and_step))
    amina.send(reporting(office.door, :not_as_measured))
    _ = otieno.send(recording(office.door, :width, 100, 70))
    expect amina.send(Server.ways.find(office.id, none, office.counter))?.directions?.fit
      == :blocked
    expect outcomes(amina) == ["Waiting"]

    removing = Server.passages.remove(Seen.of(current(office.door)))
    expect otieno.send(removing) fails e and e.kind is :forbidden
    wanjiru.send(settling_all(wanjiru, office.door, :guide_corrected))
    expect outcomes(amina) == ["Guide corrected"]
    otieno.send(removing)
    expect outcomes(amina).is_empty()
  })
}

test "the surveyors' list has each passage's building, town, problems, notes and dates"
    with test_tabs {
  play(() => {
    (otieno, amina, baraka) = (surveyor("otieno"), joined("amina"), joined("baraka"))
    (office, clinic) = (new_office(otieno), new_clinic(otieno))
    tab = otieno.open_tab("/")
    tab.click("To settle")
    expect tab.is_visible("No reports are waiting.")
    expect not amina.open_tab("/").is_visible("To settle")

    amina.send(reporting(clinic.ramp, :locked, note: "Guard has the key"))
    amina.send(reporting(office.door, :out_of_order))
    baraka.send(reporting(clinic.ramp, :obstructed))
    wait(15s)
    expect tab.texts(css("td a, td:not(:has(.titled)), td p")) == [
      "Ramp", "Clinic", "Embu", "Locked, 1 Mar 2027", "Guard has the key", "Obstructed, 1 Mar 2027",
      "Door", "Office", "Embu", "Out of order, 1 Mar 2027",
    ]
  })
}

test "a surveyor settles what she opened, and a report that has come in since still waits"
    with test_tabs {
  play(() => {
    (otieno, amina, baraka) = (surveyor("otieno"), joined("amina"), joined("baraka"))
    ramp = new_clinic(otieno).ramp
    amina.send(reporting(ramp, :locked))
    tab = otieno.open_tab("/to-settle")
    tab.click("Settle Ramp, Clinic")
    expect tab.texts(css("fieldset label")) == ["Closed", "Guide corrected", "Nothing to change"]
    baraka.send(reporting(ramp, :obstructed))
    wait(15s)
    tab.click("Nothing to change")
    tab.click("Settle 1 report")
    expect outcomes(amina) == ["Nothing to change"] and outcomes(baraka) == ["Waiting"]
    expect tab.texts(css(".reports p")) == ["Obstructed, 1 Mar 2027"]
  })
}

test "her open form closes the passage if its report was deleted, but not if it was settled"
    with test_tabs {
  play(() => {
    (otieno, wanjiru, amina) = (surveyor("otieno"), surveyor("wanjiru"), joined("amina"))
    ramp = new_clinic(otieno).ramp
    amina.send(reporting(ramp, :locked))
    tab = otieno.open_tab("/to-settle")
    tab.click("Settle Ramp, Clinic")
    is_deleted = each(true, false)
    if is_deleted {
      amina.send(deleting_newest(amina))
    } else {
      wanjiru.send(settling_all(wanjiru, ramp, :guide_corrected))
    }

    wait(15s)
    tab.click("Closed")
    tab.type(settling_reason_box, "Key lost")
    tab.click("Settle 1 report")
    expect current(ramp).closure?.reason == if is_deleted { "Key lost" } else { none }
    expect tab.screen().contains("look again") == not is_deleted
  })
}

test "she settles her own report, though its passage was closed and reopened meanwhile"
    with test_tabs {
  play(() => {
    (otieno, wanjiru) = (surveyor("otieno"), surveyor("wanjiru"))
    ramp = new_clinic(otieno).ramp
    otieno.send(reporting(ramp, :locked))
    tab = otieno.open_tab("/to-settle")
    tab.click("Settle Ramp, Clinic")
    wanjiru.send(Server.closures.close(ramp, "Flooded"))
    wait(15s)
    wanjiru.send(reopening(ramp))
    wait(15s)
    tab.click("Nothing to change")
    tab.click("Settle 1 report")
    expect tab.is_visible("Settled.")
    expect outcomes(otieno) == ["Nothing to change"] and current(ramp).closure is none
  })
}

test "a reason for closing is refused at 121 characters, and taken at 120" with test_tabs {
  play(() => {
    (otieno, amina) = (surveyor("otieno"), joined("amina"))
    ramp = new_clinic(otieno).ramp
    amina.send(reporting(ramp, :locked))
    tab = otieno.open_tab("/to-settle")
    tab.click("Settle Ramp, Clinic")
    tab.click("Closed")
    tab.type(settling_reason_box, "a".repeat(121))
    tab.click("Settle 1 report")
    expect tab.is_visible("Say why, in up to 120 characters.")
      and tab.is_enabled(settling_reason_box)
    expect outcomes(amina) == ["Waiting"] and current(ramp).closure is none

    tab.type(settling_reason_box, "a".repeat(120))
    tab.click("Settle 1 report")
    expect outcomes(amina) == ["Closed"] and current(ramp).closure?.reason == "a".repeat(120)
  })
}

test "Open again changes nothing until it's reopened, and is settled only by its outcome"
    with test_tabs {
  play(() => {
    (otieno, amina) = (surveyor("otieno"), reader("amina", door_and_step))
    office = new_office(otieno)
    otieno.send(Server.closures.close(office.door, "Wet paint"))
    amina.send(reporting(office.door, :open_again))
    tab = amina.open_tab("/buildings/{office.id}?to={office.counter}")
    expect answer(tab)[0] == "The way to Counter is blocked"
    expect problems_on(tab) == ["Open again: 1 report, latest 1 Mar 2027"]
    expect reach(amina.open_tab("/")) == "You can get to 2 of 3 places"

    wait(24h)
    is_settled = each(true, false)
    if is_settled {
      list_tab = otieno.open_tab("/to-settle")
      list_tab.click("Settle Door, Office")
      list_tab.click("Reopened")
      list_tab.click("Settle 1 report")
    } else {
      otieno.send(reopening(office.door))
    }

    tab.reload()
    expect answer(tab)[0] == "Yes, you can get to Counter"
    expect problems_on(tab).is_empty() == is_settled
    tab.click("My reports")
    expect tab.texts(css(".own-reports .badge"))
      == [if is_settled { "Reopened, 2 Mar 2027" } else { "Waiting" }]
  })
}
