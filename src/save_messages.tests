// What someone is told once she has pressed a button that saves.
import test_tabs { css }
import server/scenarios { wait }
import ../share/measure { Measure }
import ./helpers/requests { figures }
import ./helpers/screens { at_measured_ramp, boxes, history_on, messages, save_all, width_box }
import ./helpers/users { reader, wheelchair }
import ./main { play }

with scenarios, test_tabs

test "a press that saves takes away the message of one that didn't" {
  play(() => {
    (tab, _) = at_measured_ramp()
    save_all(tab, ["950", "3"])
    expect messages(tab) == ["Nothing was saved. Check the width."]
    wait(2s)
    save_all(tab, ["95"])
    expect messages(tab) == ["Saved the width and the step."]
    expect not tab.screen().contains("Nothing was saved")
  })
}

test "a box's own save replaces the message of a refused press, whose reason stays at its box" {
  play(() => {
    (tab, ramp) = at_measured_ramp()
    save_all(tab, ["950", "3"])
    tab.click("Save step")
    expect messages(tab) == ["Saved the step."]
    expect tab.value(width_box) == "950"
    expect tab.has_text(css("#card-width"), "Enter a number from 0 to 300.")
    expect figures(ramp) == ["110 cm", "3 cm", "7.5%"]
  })
}

test "she's told what was recorded, and then what was withdrawn" {
  play(() => {
    (tab, _) = at_measured_ramp()
    save_all(tab, [none, "3", ""])
    expect messages(tab) == ["Saved the step. Withdrew the slope."]
    tab.type(width_box, "")
    tab.click("Save width")
    expect messages(tab) == ["Withdrew the width."]
    save_all(tab, [none, ""])
    expect messages(tab) == ["Withdrew the step."]

    save_all(tab, ["110", "1", "7.5"])
    save_all(tab, ["", "", ""])
    expect messages(tab) == ["Withdrew the width, the step and the slope."]
  })
}

table Entry | text: Str {
  blank     | ""
  low       | "3"
  high      | "95"
  too_high  | "950"
}

// `button` is none for "Save all".
data Press { entries: [Entry?; 3], button: Measure?, is_offline: Bool }

test "after any press, no earlier one's message is left, and its own agrees with the history" (
  presses: [Press; 4],
) {
  play(() => {
    (tab, _) = at_measured_ramp()
    for press in presses {
      for box, entry in press.entries {
        if entry is some(typed) { tab.type(boxes[box], typed.text) }
      }

      count_before = history_on(tab).size
      if press.is_offline { tab.set_network(:offline) }
      tab.click("Save {press.button?.noun else "all"}")
      if press.is_offline { wait(45s) }
      tab.set_network(:ok)
      wait(1s)

      history = history_on(tab)
      deeds = history[..history.size - count_before]
      expect messages(tab).size <= 1
      (saved, withdrawn) = messages(tab).join("").cut_text("Withdrew")
      for measure in Measure.all {
        deed = deeds.first_where(it => it.contains(measure.noun))
        expect (saved.starts_with("Saved") and saved.contains(measure.noun))
          == (deed?.contains("withdrew") == false)
        expect (withdrawn?.contains(measure.noun) == true) == (deed?.contains("withdrew") == true)
      }

      if not deeds.is_empty() {
        expect not ["Nothing", "can't be reached"].any(it => tab.screen().contains(it))
      }
    }
  })
}

test "deleting her limits takes away the message that they're saved" {
  play(() => {
    tab = reader("amina", wheelchair).open_tab("/limits")
    for target in ["Save my limits", "My limits", "Delete my limits", "Delete"] {
      tab.click(target)
    }

    expect messages(tab) == ["Your limits have been deleted."]
  })
}
