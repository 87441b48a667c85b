import calls { ExportCall }
import test_tabs { BrowserTab, css, open_tab }
import server/scenarios { anonymous, wait }
import ../share/measure { Correction, Corrections, Measure }
import ./account { joined, signed_in }
import ./closures
import ./main { play }
import ./measurements { figures, too_low_for_stairs }
import ./my_limits { door_and_step, reader }
import ./passages { current, new_hall }
import ./people { surveyor }
import ./reports { problems_on, reporting }
import ./ways { verdicts }

with scenarios, test_tabs

const boxes: [Str] = ["Clear width in cm", "Highest step in cm", "Steepest slope in %"]

// Types in the boxes from the top, and presses "Save all". None leaves a box alone.
fn save_all(tab: BrowserTab, texts: [Str?]) {
  for i, text in texts {
    if text is some(typed) { tab.type(boxes[i], typed) }
  }

  tab.click("Save all")
}

fn in_boxes(tab: BrowserTab) -> List<Text> { boxes.map(it => tab.value(it)) }
fn history_on(tab: BrowserTab) -> List<Text> { tab.texts(css(".history p")) }

fn recording_all(id: Str, corrections: Corrections) -> ExportCall<List<Measure>> {
  Server.measurements.record_all(id, corrections)
}

const first_figures = Corrections {
  width: Correction { now: 110 },
  step: Correction { now: 1 },
  slope: Correction { now: 7.5 },
}

test "one press saves three figures with one time, and the next has nothing to save" {
  play(() => {
    (otieno, amina) = (surveyor("otieno"), reader("amina", door_and_step))
    hall = new_hall(otieno)
    guide = amina.open_tab("/buildings/{hall.id}")
    expect verdicts(guide) == "Not sure, Not sure"

    tab = otieno.open_tab("/passages/{hall.ramp}")
    save_all(tab, ["110", "1", "7.5"])
    expect tab.is_visible("Saved the width, the step and the slope.")
    expect in_boxes(tab) == ["110", "1", "7.5"]
    expect history_on(tab) == [
      "otieno measured the slope as 7.5%",
      "otieno measured the step as 1 cm",
      "otieno measured the width as 110 cm",
    ]
    entries = otieno.send(Server.measurements.history(hall.ramp))
    expect entries.all(it => it.at == entries[0].at)
    expect otieno.open_tab("/to-measure").texts(css(".row-link")) == ["Stairs"]
    guide.reload()
    expect verdicts(guide) == "Usable, Not sure"

    saved = current(hall.ramp)
    wait(1m)
    tab.click("Save all")
    expect tab.is_visible("Nothing to save")
    expect history_on(tab).size == 3 and current(hall.ramp) == saved
  })
}

test "a blank that's still blank makes no entry" {
  play(() => {
    otieno = surveyor("otieno")
    tab = otieno.open_tab("/passages/{new_hall(otieno).ramp}")
    tab.click("Save all")
    expect tab.is_visible("Nothing to save")
    save_all(tab, ["110", "0"])
    expect tab.is_visible("Saved the width and the step.")
    expect history_on(tab)
      == ["otieno measured the step as 0 cm", "otieno measured the width as 110 cm"]
    tab.click("To measure")
    expect tab.texts(css(".row-link")) == ["Ramp", "Stairs"]
    expect tab.texts(css("td .badge")) == ["slope", "width, step"]
  })
}

test "it corrects one figure and withdraws another, and only its own button confirms the third" {
  play(() => {
    (otieno, amina) = (surveyor("otieno"), reader("amina", door_and_step))
    hall = new_hall(otieno)
    hall.measure_ramp(otieno)
    yesterday = current(hall.ramp).readings.width?.taken_at else never
    wait(24h)
    tab = otieno.open_tab("/passages/{hall.ramp}")
    save_all(tab, [each<Str?>(none, "110.0"), "3", ""])
    expect tab.is_visible("Saved the step and the slope.")
    expect in_boxes(tab) == ["110", "3", ""]
    expect history_on(tab).size == 5
    expect history_on(tab)[..2]
      == ["otieno withdrew the slope", "otieno corrected the step from 1 cm to 3 cm"]
    expect current(hall.ramp).readings.width?.taken_at == yesterday
    expect verdicts(amina.open_tab("/buildings/{hall.id}")) == "Blocked, Blocked"

    tab.click("Save width")
    expect history_on(tab)[0] == "otieno confirmed the width as 110 cm"
    expect current(hall.ramp).readings.width is some(width) and width.taken_at >= yesterday + 24h
  })
}

test "one refused figure saves none, and what she typed stays" {
  play(() => {
    otieno = surveyor("otieno")
    hall = new_hall(otieno)
    hall.measure_ramp(otieno)
    saved = current(hall.ramp)
    tab = otieno.open_tab("/passages/{hall.ramp}")
    save_all(tab, ["950", "3"])
    expect tab.has_text(css("#card-width"), "Enter a number from 0 to 300.")
    expect tab.is_visible("Nothing was saved. Check the width.")
    expect tab.is_focused(boxes[0]) and in_boxes(tab) == ["950", "3", "7.5"]
    expect current(hall.ramp) == saved and history_on(tab).size == 3

    save_all(tab, ["95"])
    expect tab.is_visible("Saved the width and the step.")
    expect not tab.screen().contains("Enter a number")
    expect figures(hall.ramp) == ["95 cm", "3 cm", "7.5%"] and history_on(tab).size == 5
  })
}

test "a step that's too low for stairs is refused at its box, and the width waits for it" {
  play(() => {
    otieno = surveyor("otieno")
    stairs = new_hall(otieno).stairs
    tab = otieno.open_tab("/passages/{stairs}")
    expect tab.count(css(".measure input")) == 2
    save_all(tab, [each("130", "1300"), "0.2"])
    expect tab.has_text(css("#card-step"), too_low_for_stairs)
    expect figures(stairs) == ["-", "-", "-"]

    save_all(tab, ["130", "17"])
    expect not tab.screen().contains(too_low_for_stairs)
    expect figures(stairs) == ["130 cm", "17 cm", "-"]
  })
}

test "an admin's press leaves the closure and the report, and nobody else may press" {
  play(() => {
    (admin, amina) = (signed_in("admin"), joined("amina"))
    ramp = new_hall(admin).ramp
    amina.send(reporting(ramp, :not_as_measured))
    admin.send(Server.closures.close(ramp, "Wet paint"))
    address = "/passages/{ramp}"
    for other in [amina.open_tab(address), open_tab(address, browser: "visitor")] {
      expect other.is_visible("Not measured") and not other.is_visible("Save all")
    }

    expect amina.send(recording_all(ramp, first_figures)) fails e and e.kind is :forbidden
    expect anonymous().send(recording_all(ramp, first_figures)) fails e and e.kind is :signed_out
    expect figures(ramp) == ["-", "-", "-"]

    tab = admin.open_tab(address)
    save_all(tab, ["110", "1", "7.5"])
    expect figures(ramp) == ["110 cm", "1 cm", "7.5%"]
    expect current(ramp).closure?.reason == "Wet paint"
    expect problems_on(tab) == ["Not as measured: 1 report, latest 1 Mar 2027"]
  })
}
