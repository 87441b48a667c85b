import calls { Seen }
import tasks
import test_tabs { css, open_tab }
import server/scenarios { anonymous, kill, start, wait }
import ../share/passage { PassageDetails }
import ./closures
import ./helpers/requests { close_it_or_ask, current, figures, recording, too_low_for_stairs }
import ./helpers/screens { history_on, in_boxes, slope_box, step_box, width_box }
import ./helpers/sites { new_clinic, record_first }
import ./helpers/users { joined, signed_in, surveyor }
import ./main { play }
import ./passages

with scenarios

test "a surveyor measures a ramp, and a visitor reads the figures" with test_tabs {
  play(() => {
    otieno = surveyor("otieno")
    clinic = new_clinic(otieno)
    tab = otieno.open_tab("/passages/{clinic.ramp}")
    tab.type(width_box, "120")
    tab.type(slope_box, "8.3")
    tab.click("Save width")
    tab.click("Save slope")

    visitor = open_tab("/buildings/{clinic.id}?tab=passages", browser: "visitor")
    expect visitor.texts(css("td"))[2..] == ["120 cm", "Not measured", "8.3%"]
    visitor.click("Ramp")
    expect visitor.texts(css(".figure")) == ["120 cm", "Not measured", "8.3%"]
    expect not visitor.is_visible("Save width")

    tab.type(width_box, "")
    tab.click("Save width")
    expect figures(clinic.ramp) == ["-", "-", "8.3%"]
  })
}

test "a surveyor's box has no .0, whoever saved its figure, and takes one that she types"
    with test_tabs {
  play(() => {
    (otieno, wanjiru) = (surveyor("otieno"), surveyor("wanjiru"))
    ramp = new_clinic(otieno).ramp
    record_first(wanjiru, ramp, [110, 0, 7.5])
    tab = otieno.open_tab("/passages/{ramp}")
    expect in_boxes(tab) == ["110", "0", "7.5"]

    _ = wanjiru.send(recording(ramp, :width, 110, 100))
    wait(15s)
    expect tab.value(width_box) == "100"
    tab.click("Save width")
    expect tab.value(width_box) == "100" and history_on(tab).size == 5
    expect tab.is_focused("Save width")

    tab.type(width_box, "100.0")
    expect tab.value(width_box) == "100.0"
    tab.type(width_box, "90.0")
    tab.press_in(width_box, "enter")
    expect tab.is_focused(width_box)
    expect tab.value(width_box) == "90" and figures(ramp)[0] == "90 cm"

    tab.type(width_box, "80")
    _ = wanjiru.send(recording(ramp, :width, 90, 70))
    wait(15s)
    tab.click("Save width")
    expect figures(ramp)[0] == "70 cm"
    tab.click("Use theirs")
    expect tab.value(width_box) == "70"

    _ = wanjiru.send(recording(ramp, :width, 70, none))
    wait(15s)
    expect tab.value(width_box) == ""
  })
}

test "a width in millimetres, or below zero, is refused" with test_tabs {
  play(() => {
    otieno = surveyor("otieno")
    ramp = new_clinic(otieno).ramp
    tab = otieno.open_tab("/passages/{ramp}")
    tab.type(width_box, each("800", "-1"))
    tab.click("Save width")
    expect tab.is_visible("Enter a number from 0 to 300.")
    expect figures(ramp) == ["-", "-", "-"]
  })
}

test "a step of under 5 cm is refused for stairs, and changes nothing" with test_tabs {
  play(() => {
    otieno = surveyor("otieno")
    stairs = new_clinic(otieno).add(otieno, :stairs, "Steps")
    _ = otieno.send(recording(stairs, :step, none, 17))
    saved = current(stairs)
    wait(1m)
    tab = otieno.open_tab("/passages/{stairs}")
    tab.type(step_box, each("0", "0.2", "4.9"))
    tab.click("Save step")
    expect tab.is_visible(too_low_for_stairs)
    expect current(stairs) == saved
    expect otieno.send(Server.measurements.history(stairs)).size == 1
  })
}

test "stairs take a step of 5 cm or a blank, and a door takes a lower one" {
  play(() => {
    otieno = surveyor("otieno")
    clinic = new_clinic(otieno)
    (stairs, door) = (clinic.add(otieno, :stairs, "Steps"), clinic.add(otieno, :door, "Door"))
    expect otieno.send(recording(stairs, :step, none, 5)) == 5
    expect otieno.send(recording(stairs, :step, 5, none)) is none
    expect otieno.send(recording(door, :step, none, 0)) == 0
    expect otieno.send(recording(door, :step, 0, 0.2)) == 0.2
  })
}

test "only surveyors measure, and only a ramp has a slope" {
  play(() => {
    otieno = surveyor("otieno")
    clinic = new_clinic(otieno)
    measuring = recording(clinic.ramp, :width, none, 90)
    expect joined("amina").send(measuring) fails e and e.kind is :forbidden
    expect anonymous().send(measuring) fails e and e.kind is :signed_out

    door = otieno.send(Server.passages.add(clinic.gate, clinic.desk, :door, PassageDetails {
      name: "Door",
    }))

    expect otieno.send(recording(door, :slope, none, 5)) fails e
      and e.message == "Only a ramp has a slope to measure."
  })
}

test "three surveyors measure different things at once, and all are kept" {
  play(() => {
    team = ["otieno", "wanjiru", "kip"].map(name => surveyor(name))
    ramp = new_clinic(team[0]).ramp
    calls_made = [
      recording(ramp, :width, none, 90),
      recording(ramp, :step, none, 2),
      recording(ramp, :slope, none, 7),
    ]
    simulate(only: [], () => {
      _ = tasks.map_index(3, i => team[i].send(calls_made[i]))
      expect figures(ramp) == ["90 cm", "2 cm", "7%"]
    })
  })
}

test "a measurement, a closure and a new name that arrive at once are all kept" {
  play(() => {
    team = ["otieno", "wanjiru", "kip"].map(name => surveyor(name))
    ramp = current(new_clinic(team[0]).ramp)
    renaming = Edit.of(ramp.details, PassageDetails { name: "Slope" })
    simulate(only: [], () => {
      replies = tasks.map_index(3, i => match i {
        0 => team[i].post_call(Server.closures.close(ramp.id, "Flooded"))
        1 => team[i].post_call(recording(ramp.id, :step, none, 2))
        else => team[i].post_call(Server.passages.update(ramp.id, renaming))
      })

      expect replies.all(reply => reply.status() < 300)
      saved = current(ramp.id)
      expect saved.closure?.reason == "Flooded" and saved.details.name == "Slope"
      expect figures(ramp.id) == ["-", "2 cm", "-"]
    })
  })
}

test "of two who correct the same figure at once, just one is saved" {
  play(() => {
    team = ["otieno", "wanjiru"].map(name => surveyor(name))
    ramp = new_clinic(team[0]).ramp
    widths: List<Amount> = [80, 90]
    simulate(only: [], () => {
      replies = tasks.map_index(2, i => team[i].post_call(recording(ramp, :width, none, widths[i])))
      expect replies.count(reply => reply.status() == 200) == 1
      expect figures(ramp)[0] == if replies[0].status() == 200 { "80 cm" } else { "90 cm" }
    })
  })
}

test "a late save keeps a colleague's other figure, and asks before replacing the same one"
    with test_tabs {
  play(() => {
    (otieno, wanjiru) = (surveyor("otieno"), surveyor("wanjiru"))
    ramp = new_clinic(otieno).ramp
    tab = otieno.open_tab("/passages/{ramp}")
    tab.type(width_box, "90")
    tab.type(slope_box, "6")
    tab.set_network(:late_request(2s))
    tab.click("Save width")
    tab.click("Save slope")
    _ = wanjiru.send(recording(ramp, :step, none, 3))
    _ = wanjiru.send(recording(ramp, :slope, none, 11))
    wait(20s)
    tab.set_network(:ok)
    expect figures(ramp) == ["90 cm", "3 cm", "11%"]
    expect tab.has_text(css("#card-slope"), "while you were editing")

    tab.click("Keep mine")
    tab.click("Save slope")
    expect figures(ramp) == ["90 cm", "3 cm", "6%"]
  })
}

test "an old screen's rename keeps a new measurement, and its Remove is refused" {
  play(() => {
    (otieno, wanjiru) = (surveyor("otieno"), surveyor("wanjiru"))
    seen = current(new_clinic(otieno).ramp)
    _ = wanjiru.send(recording(seen.id, :step, none, 3))
    removing = Server.passages.remove(Seen.of(seen))
    expect otieno.send(removing) fails e and e.message == close_it_or_ask
    expect wanjiru.send(removing) fails e and e.code == "changed_elsewhere"
    expect signed_in("admin").send(removing) fails e and e.code == "changed_elsewhere"
    _ = otieno.send(Server.passages.update(seen.id, Edit.of(seen.details, PassageDetails {
      name: "Slope",
    })))

    kill()
    start([])
    expect figures(seen.id) == ["-", "3 cm", "-"]
  })
}

test "the history says who did what, newest first, and only to surveyors" with test_tabs {
  play(() => {
    (otieno, wanjiru) = (surveyor("otieno"), surveyor("wanjiru"))
    ramp = new_clinic(otieno).ramp
    expect otieno.send(recording(ramp, :width, none, none)) fails e
      and e.message == "Enter the figure that you measured."
    _ = otieno.send(recording(ramp, :width, none, 90))
    _ = wanjiru.send(recording(ramp, :width, 90, 85.5))
    wait(3h)
    tab = otieno.open_tab("/passages/{ramp}")
    expect tab.has_text(css("#card-width"), "Measured 3 hours ago")
    tab.click("Save width")
    expect not tab.has_text(css("#card-width"), "3 hours ago")
    _ = wanjiru.send(recording(ramp, :width, 85.5, none))
    wait(15s)
    expect history_on(tab) == [
      "wanjiru withdrew the width",
      "otieno confirmed the width as 85.5 cm",
      "wanjiru corrected the width from 90 cm to 85.5 cm",
      "otieno measured the width as 90 cm",
    ]
    expect joined("amina").send(Server.measurements.history(ramp)) fails e and e.kind is :forbidden

    signed_in("admin").send(Server.passages.remove(Seen.of(current(ramp))))
    expect otieno.send(Server.measurements.history(ramp)).is_empty()
  })
}

test "a figure is saved once, whatever the network does" with test_tabs {
  play(() => {
    otieno = surveyor("otieno")
    ramp = new_clinic(otieno).ramp
    tab = otieno.open_tab("/passages/{ramp}")
    tab.type(step_box, "0")
    tab.set_network(each(:lost_request(1), :lost_reply(1), :repeat(5s)))
    tab.click("Save step")
    wait(45s)
    expect history_on(tab) == ["otieno measured the step as 0 cm"]
  })
}

test "a figure and its history are saved once, even if the server crashes or its disk fails" {
  play(() => {
    otieno = surveyor("otieno")
    ramp = new_clinic(otieno).ramp
    same_call = otieno.with_header("idempotency-key", "first-width")
    _ = simulate(() => same_call.post_call(recording(ramp, :width, none, 90)))
    _ = same_call.send(recording(ramp, :width, none, 90))
    expect figures(ramp) == ["90 cm", "-", "-"]
    expect otieno.send(Server.measurements.history(ramp)).size == 1
  })
}
