// Someone goes on typing while a save is on its way.
import test_tabs { BrowserTab, css }
import server/scenarios { wait }
import ../share/measure { Measure, digits }
import ./helpers/requests { current, figures, reporting }
import ./helpers/screens {
  at_measured_ramp, boxes, door_limit_box, in_boxes, messages, save_all, settling_reason_box,
  slope_box, slope_limit_box, step_box, step_limit_box, width_box,
}
import ./helpers/sites { new_hall }
import ./helpers/users { surveyor }
import ./main { play }

with scenarios, test_tabs

// Returns what the box should hold from now on. She presses the keys even if it's locked, and they
// go wherever the focus is.
fn type_over(tab: BrowserTab, box: Str, text: Str) -> Text {
  if not tab.is_disabled(box) {
    tab.type(box, text)
    return text
  }

  held = tab.value(box)
  for key in text.chars { tab.press("{key}") }
  held
}

test "a step that's typed during Save all isn't joined to the old one" {
  play(() => {
    (tab, ramp) = at_measured_ramp()
    tab.set_network(:late_request(2s))
    save_all(tab, ["95"])
    step = type_over(tab, step_box, "3")
    wait(3s)
    expect figures(ramp) == ["95 cm", "1 cm", "7.5%"] and in_boxes(tab) == ["95", step, "7.5"]
    tab.click("Save all")
    expect figures(ramp) == ["95 cm", "{step} cm", "7.5%"]
  })
}

test "a width that's typed during Save width isn't joined to the old one" {
  play(() => {
    (tab, ramp) = at_measured_ramp()
    tab.type(width_box, "95")
    tab.set_network(:late_request(2s))
    tab.click("Save width")
    width = type_over(tab, width_box, "9")
    wait(3s)
    expect figures(ramp)[0] == "95 cm" and tab.value(width_box) == width
  })
}

test "Save width locks only its own box, and leaves what she types in another unsaved" {
  play(() => {
    (tab, ramp) = at_measured_ramp()
    tab.type(width_box, "95")
    tab.set_network(:late_request(2s))
    tab.click("Save width")
    expect boxes.map(it => tab.is_disabled(it)) == [true, false, false]
    tab.type(step_box, "3")
    wait(3s)
    expect in_boxes(tab) == ["95", "3", "7.5"] and figures(ramp) == ["95 cm", "1 cm", "7.5%"]
    expect messages(tab) == ["Saved the width."]
  })
}

// Any two of these, joined, make a figure that's different from both.
type Figure = Int where 2 <= it <= 19
type Tenths = Int where 0 <= it <= 25
type Deed = type_in(Measure, Figure) | save_one(Measure) | save_each | pause(Tenths)

test "each box holds what she typed in it, and what's saved is what it held when she pressed" (
  deeds: [Deed; 10],
) {
  play(() => {
    (tab, ramp) = at_measured_ramp()
    var typed = in_boxes(tab), was_warned = false
    var pressed = typed.map(first => List.filled(1, first))  // What each box held at each press.
    for deed in deeds {
      match deed {
        :type_in(measure, figure) => {
          // Her tap takes the focus out of any other box, even if this one is locked.
          if boxes.any(it => tab.is_focused(it)) { tab.click(css("#card-{measure.name} h2")) }
          typed[Int(measure)] = type_over(tab, boxes[Int(measure)], "{figure}")
        }
        :save_one(measure) => {
          press_slowly(tab, "Save {measure.noun}")
          pressed[Int(measure)].push(typed[Int(measure)])
        }
        :save_each => {
          press_slowly(tab, "Save all")
          for i, text in typed { pressed[i].push(text) }
        }
        :pause(tenths) => wait(100ms * tenths)
      }

      expect in_boxes(tab) == typed
      was_warned = was_warned or tab.screen().contains(missed_keys)
    }

    wait(30s)
    expect in_boxes(tab) == typed and not boxes.any(it => tab.is_disabled(it))
    was_warned = was_warned or tab.screen().contains(missed_keys)
    for i, measure in Measure.all {
      saved = digits(current(ramp).readings.get(measure)?.amount else never)
      expect pressed[i].last() == saved or (was_warned and pressed[i].has(saved))
    }
  })
}

const missed_keys = "The form was busy, so it didn't take what you typed"

test "keys that land on a busy box's button are quoted, and stop her next press once" {
  play(() => {
    (tab, ramp) = at_measured_ramp()
    tab.type(slope_box, "2")
    press_slowly(tab, "Save step")
    tab.press("9")
    wait(3s)
    expect tab.screen().contains(missed_keys)
    tab.click("Save all")
    expect tab.is_visible("Nothing was saved. Check the step.")
    tab.click("Save all")
    expect figures(ramp) == ["110 cm", "1 cm", "2%"]
  })
}

fn press_slowly(tab: BrowserTab, button: Str) {
  wait(600ms)  // Any sooner, and it could be dropped as a double press.
  tab.set_network(:late_request(2s), optional: true)
  tab.click(button)
}

// `clicks` open it from a building's list of passages.
data Form { clicks: List<Text>, boxes: List<Text>, button: Text = "Save" }

const building_boxes: List<Text> = ["Name", "Town", "Good to know"]
const place_boxes: List<Text> = ["Name", "Floor (0 is the ground floor)"]
const passage_boxes: List<Text> = ["Name", "Good to know"]

const other_forms: List<Form> = [
  Form {
    clicks: ["My limits"],
    boxes: [door_limit_box, step_limit_box, slope_limit_box],
    button: "Save my limits",
  },
  Form { clicks: ["Buildings", "Add a building"], boxes: building_boxes, button: "Add building" },
  Form { clicks: ["Edit building"], boxes: building_boxes },
  Form { clicks: ["Places", "Add a place"], boxes: place_boxes, button: "Add place" },
  Form { clicks: ["Places", "Edit Lobby"], boxes: place_boxes },
  Form { clicks: ["Add a passage"], boxes: passage_boxes, button: "Add passage" },
  Form { clicks: ["Ramp", "Change", "Edit name and note"], boxes: passage_boxes },
  Form {
    clicks: ["Ramp", "Change", "Mark as closed"],
    boxes: ["Why is it closed?"],
    button: "Close passage",
  },
  Form {
    clicks: ["Stairs", "Report what you found", "Locked"],
    boxes: ["Note (optional)"],
    button: "Send report",
  },
  Form {
    clicks: ["To settle", "Settle Ramp, Hall", "Closed"],
    boxes: [settling_reason_box],
    button: "Settle 1 report",
  },
]

test "no other form joins what's typed during a save that fails to what its box had" {
  play(() => {
    otieno = surveyor("otieno")
    hall = new_hall(otieno)
    otieno.send(reporting(hall.ramp, :locked))
    tab = otieno.open_tab("/buildings/{hall.id}?tab=passages")
    form = each(other_forms)
    for target in form.clicks { tab.click(target) }
    for box in form.boxes { tab.type(box, "30") }
    if form.button == "Add passage" {
      tab.type("Kind of passage", "Lift")
      tab.type("From", "Gate")
      tab.type("To", "Lobby")
    }

    tab.set_network(:offline)
    tab.click(form.button)
    typed = form.boxes.map(box => type_over(tab, box, "4"))
    wait(45s)
    expect form.boxes.map(box => tab.value(box)) == typed
    expect not form.boxes.any(box => tab.is_disabled(box))
  })
}

test "a box gets the focus back after its save, unless she's partway through another figure" {
  play(() => {
    (tab, _) = at_measured_ramp()
    tab.set_network(:late_request(2s))
    tab.press_in(step_box, "enter")
    keys: Str = each("", "2.5")
    wait(1.5s)
    for key in keys.chars {
      tab.press("{key}")
      wait(700ms)
    }

    wait(1s)
    expect tab.value(step_box) == "1" and tab.is_enabled(step_box)
    expect tab.is_focused(step_box) == keys.is_empty()
  })
}
