import calls { ExportCall, LateEdit }
import tasks
import test_tabs { css, open_tab }
import server/scenarios { anonymous, becomes_true, wait }
import ../share/measure { Amount, Corrections, Measure }
import ./closures
import ./helpers/old_data { save_step_in_metres }
import ./helpers/requests { current, figures, recording, reporting, too_low_for_stairs }
import ./helpers/screens {
  at_measured_ramp, at_ramp, history_on, in_boxes, problems_on, save_all, step_box, verdicts,
  width_box,
}
import ./helpers/sites { new_hall, ramp_as_measured }
import ./helpers/users { door_and_step, joined, reader, signed_in, surveyor }
import ./main { play }
import ./measurements

with scenarios, test_tabs

fn recording_all(id: Str, corrections: Corrections) -> ExportCall<List<Measure>> {
  Server.measurements.record_all(id, corrections)
}

// A figure that's typed in a blank box.
fn first(figure: Amount) -> LateEdit<Amount?> { LateEdit { was: none, now: figure } }

const first_figures = Corrections { width: first(110), step: first(1), slope: first(7.5) }

test "one press saves three figures with one time, and the next has nothing to save" {
  play(() => {
    (otieno, amina) = (surveyor("otieno"), reader("amina", door_and_step))
    hall = new_hall(otieno)
    guide = amina.open_tab("/buildings/{hall.id}")
    expect verdicts(guide) == "Not sure, Not sure"

    tab = otieno.open_tab("/passages/{hall.ramp}")
    save_all(tab, ["110", "1", "7.5"])
    expect tab.is_visible("Saved the width, the step and the slope.")
    expect in_boxes(tab) == ["110", "1", "7.5"]
    expect history_on(tab) == [
      "otieno measured the slope as 7.5%",
      "otieno measured the step as 1 cm",
      "otieno measured the width as 110 cm",
    ]
    entries = otieno.send(Server.measurements.history(hall.ramp))
    expect entries.all(it => it.at == entries[0].at)
    expect otieno.open_tab("/to-measure").texts(css(".row-link")) == ["Stairs"]
    guide.reload()
    expect verdicts(guide) == "Usable, Not sure"

    saved = current(hall.ramp)
    wait(1m)
    tab.click("Save all")
    expect tab.is_visible("Nothing to save")
    expect history_on(tab).size == 3 and current(hall.ramp) == saved
  })
}

test "a blank that's still blank makes no entry" {
  play(() => {
    (tab, _) = at_ramp()
    tab.click("Save all")
    expect tab.is_visible("Nothing to save")
    save_all(tab, ["110", "0"])
    expect tab.is_visible("Saved the width and the step.")
    expect history_on(tab)
      == ["otieno measured the step as 0 cm", "otieno measured the width as 110 cm"]
    tab.click("To measure")
    expect tab.texts(css(".row-link")) == ["Ramp", "Stairs"]
    expect tab.texts(css("td .badge")) == ["slope", "width, step"]
  })
}

test "it corrects one figure and withdraws another, and only its own button confirms the third" {
  play(() => {
    (otieno, amina) = (surveyor("otieno"), reader("amina", door_and_step))
    hall = new_hall(otieno, ramp_figures: ramp_as_measured)
    yesterday = current(hall.ramp).readings.width?.taken_at else never
    wait(24h)
    tab = otieno.open_tab("/passages/{hall.ramp}")
    save_all(tab, [each<Str?>(none, "110.0"), "3", ""])
    expect tab.is_visible("Saved the step. Withdrew the slope.")
    expect in_boxes(tab) == ["110", "3", ""]
    expect history_on(tab).size == 5
    expect history_on(tab)[..2]
      == ["otieno withdrew the slope", "otieno corrected the step from 1 cm to 3 cm"]
    expect current(hall.ramp).readings.width?.taken_at == yesterday
    expect verdicts(amina.open_tab("/buildings/{hall.id}")) == "Blocked, Blocked"

    tab.click("Save width")
    expect history_on(tab)[0] == "otieno confirmed the width as 110 cm"
    expect current(hall.ramp).readings.width is some(width) and width.taken_at >= yesterday + 24h
  })
}

test "one refused figure saves none, and what she typed stays" {
  play(() => {
    (tab, ramp) = at_measured_ramp()
    saved = current(ramp)
    save_all(tab, ["950", "3"])
    expect tab.has_text(css("#card-width"), "Enter a number from 0 to 300.")
    expect tab.is_visible("Nothing was saved. Check the width.")
    expect tab.is_focused(width_box) and in_boxes(tab) == ["950", "3", "7.5"]
    expect current(ramp) == saved and history_on(tab).size == 3

    save_all(tab, ["95"])
    expect tab.is_visible("Saved the width and the step.")
    expect not tab.screen().contains("Enter a number")
    expect figures(ramp) == ["95 cm", "3 cm", "7.5%"] and history_on(tab).size == 5
  })
}

test "a step that's too low for stairs is refused at its box, and the width waits for it" {
  play(() => {
    otieno = surveyor("otieno")
    stairs = new_hall(otieno).stairs
    tab = otieno.open_tab("/passages/{stairs}")
    expect tab.count(css(".measure input")) == 2
    save_all(tab, [each("130", "1300"), "0.2"])
    expect tab.has_text(css("#card-step"), too_low_for_stairs)
    expect figures(stairs) == ["-", "-", "-"]

    save_all(tab, ["130", "17"])
    expect not tab.screen().contains(too_low_for_stairs)
    expect figures(stairs) == ["130 cm", "17 cm", "-"]
  })
}

test "an admin's press leaves the closure and the report, and nobody else may press" {
  play(() => {
    (admin, amina) = (signed_in("admin"), joined("amina"))
    ramp = new_hall(admin).ramp
    amina.send(reporting(ramp, :not_as_measured))
    admin.send(Server.closures.close(ramp, "Wet paint"))
    address = "/passages/{ramp}"
    for other in [amina.open_tab(address), open_tab(address, browser: "visitor")] {
      expect other.is_visible("Not measured") and not other.is_visible("Save all")
    }

    expect amina.send(recording_all(ramp, first_figures)) fails e and e.kind is :forbidden
    expect anonymous().send(recording_all(ramp, first_figures)) fails e and e.kind is :signed_out
    expect figures(ramp) == ["-", "-", "-"]

    tab = admin.open_tab(address)
    save_all(tab, ["110", "1", "7.5"])
    expect figures(ramp) == ["110 cm", "1 cm", "7.5%"]
    expect current(ramp).closure?.reason == "Wet paint"
    expect problems_on(tab) == ["Not as measured: 1 report, latest 1 Mar 2027"]
  })
}

test "the server refuses what the page would, whichever figure it is, and saves none" {
  play(() => {
    otieno = surveyor("otieno")
    stairs = new_hall(otieno).stairs
    width = first(130)
    expect otieno.send(recording_all(stairs, Corrections { width, step: first(4.9) })) fails e
      and (e.field, e.message) == ("step", too_low_for_stairs)

    expect otieno.send(recording_all(stairs, Corrections { width, slope: first(5) })) fails e
      and e.message == "Only a ramp has a slope to measure."

    expect otieno.send(recording_all("gone", first_figures)) fails e and e.kind is :not_found
    expect figures(stairs) == ["-", "-", "-"]
    expect otieno.send(Server.measurements.history(stairs)).is_empty()
  })
}

test "an old step that's too low for stairs is left as it is, and doesn't stop the width" {
  play(() => {
    otieno = surveyor("otieno")
    stairs = new_hall(otieno).stairs
    save_step_in_metres(otieno, stairs)
    tab = otieno.open_tab("/passages/{stairs}")
    save_all(tab, ["130"])
    expect tab.is_visible("Saved the width.") and history_on(tab).size == 2
    expect tab.has_text(css("#card-step"), "Needs to be measured again")
  })
}

test "a box's own button, or Enter, saves just that box, even after a refused press" {
  play(() => {
    (tab, ramp) = at_ramp()
    save_all(tab, ["950", "3", "9"])
    if each(true, false) { tab.click("Save step") } else { tab.press_in(step_box, "enter") }
    expect figures(ramp) == ["-", "3 cm", "-"] and in_boxes(tab) == ["950", "3", "9"]
  })
}

test "a press waits for a box's own save, and then saves the rest" {
  play(() => {
    (tab, ramp) = at_ramp()
    tab.type(width_box, "95")
    tab.set_network(:late_request(1s))
    tab.click("Save width")
    save_all(tab, [none, "3"])
    wait(2s)
    expect tab.is_visible("Saved the step.")
    expect history_on(tab)
      == ["otieno measured the step as 3 cm", "otieno measured the width as 95 cm"]
  })
}

test "a colleague's change to a box that she left alone stays, whether or not her page has it" {
  play(() => {
    (wanjiru, (tab, ramp)) = (surveyor("wanjiru"), at_measured_ramp())
    tab.type(step_box, "3")
    _ = wanjiru.send(recording(ramp, :slope, 7.5, none))
    wait(15s)
    tab.set_network(:late_request(1s))
    tab.click("Save all")
    _ = wanjiru.send(recording(ramp, :width, 110, 70))
    wait(2s)
    expect tab.is_visible("Saved the step.")
    expect figures(ramp) == ["70 cm", "3 cm", "-"] and in_boxes(tab) == ["70", "3", ""]

    // The width's form has started afresh, to show her colleague's figure.
    save_all(tab, ["75"])
    expect figures(ramp) == ["75 cm", "3 cm", "-"]
  })
}

test "a figure that a colleague has changed too saves nothing until she has chosen one" {
  play(() => {
    (wanjiru, (tab, ramp)) = (surveyor("wanjiru"), at_measured_ramp())
    tab.type(width_box, "95")
    tab.type(step_box, "3")
    is_on_its_way = each(false, true)
    if is_on_its_way {
      tab.set_network(:late_request(1s))
      tab.click("Save all")
    }

    _ = wanjiru.send(recording(ramp, :step, 1, 8))
    wait(15s)
    if is_on_its_way {
      expect tab.has_text(css("#card-step"), "The step has changed since you saw it.")
    }

    tab.click("Save all")
    expect tab.has_text(css("#card-step"), "while you were editing")
    expect figures(ramp) == ["110 cm", "8 cm", "7.5%"] and in_boxes(tab) == ["95", "3", "7.5"]

    (choice, step) = each(("Keep mine", "3 cm"), ("Use theirs", "8 cm"))
    tab.click(choice)
    tab.click("Save all")
    expect figures(ramp) == ["95 cm", step, "7.5%"]
  })
}

test "a figure that a colleague has just saved too keeps her date and her entry" {
  play(() => {
    (otieno, wanjiru) = (surveyor("otieno"), surveyor("wanjiru"))
    ramp = new_hall(otieno).ramp
    _ = wanjiru.send(recording(ramp, :step, none, 1))
    expect otieno.send(recording_all(ramp, first_figures)) == [:width, :slope]
    expect otieno.send(Server.measurements.history(ramp)).map(it => it.surveyor)
      == ["otieno", "otieno", "wanjiru"]
  })
}

test "of two presses at once that share a figure, one is saved whole and the other not at all" {
  play(() => {
    team = ["otieno", "wanjiru"].map(name => surveyor(name))
    ramp = new_hall(team[0]).ramp
    presses = [
      Corrections { width: first(90), slope: first(6) },
      Corrections { step: first(2), slope: first(9) },
    ]
    simulate(only: [], () => {
      are_saved =
        tasks.map_index(2, i => team[i].post_call(recording_all(ramp, presses[i])).status() == 200)
      expect are_saved[0] != are_saved[1]
      expect figures(ramp) == if are_saved[0] { ["90 cm", "-", "6%"] } else { ["-", "2 cm", "9%"] }
      expect team[0].send(Server.measurements.history(ramp)).size == 2
    })
  })
}

test "a press is saved once, whatever the network does, and even if she leaves the screen" {
  play(() => {
    (tab, ramp) = at_ramp()
    tab.set_network(each(:lost_request(1), :lost_reply(1), :late_request(5s), :repeat(5s)))
    save_all(tab, ["110", "1", "7.5"])
    if each(false, true) { tab.click("To measure") }
    expect becomes_true(45s, () => tab.is_visible("Saved the width, the step and the slope."))
    wait(45s)
    expect figures(ramp) == ["110 cm", "1 cm", "7.5%"]
    expect signed_in("otieno").send(Server.measurements.history(ramp)).size == 3
    expect tab.count(css("[role=alert] button")) == 0
  })
}

test "a press with no connection saves nothing, and she can press again once it's back" {
  play(() => {
    (tab, ramp) = at_ramp()
    tab.set_network(:offline)
    save_all(tab, ["110", "1", "7.5"])
    wait(45s)
    expect tab.screen().contains("The server can't be reached.")
    tab.set_network(:ok)
    wait(45s)
    expect figures(ramp) == ["-", "-", "-"] and in_boxes(tab) == ["110", "1", "7.5"]

    tab.double_click("Save all")
    expect history_on(tab).size == 3 and not tab.is_visible("Nothing to save")
  })
}

test "a crash or a failing disk leaves all of a press's figures and entries, or none" {
  play(() => {
    otieno = surveyor("otieno")
    ramp = new_hall(otieno).ramp
    same_call = otieno.with_header("idempotency-key", "first-figures")
    _ = simulate(() => same_call.post_call(recording_all(ramp, first_figures)))
    entry_count = otieno.send(Server.measurements.history(ramp)).size
    expect (figures(ramp).join(" "), entry_count) is ("- - -", 0) | ("110 cm 1 cm 7.5%", 3)

    expect same_call.send(recording_all(ramp, first_figures)) == [:width, :step, :slope]
    expect otieno.send(Server.measurements.history(ramp)).size == 3
  })
}
