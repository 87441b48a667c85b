// What someone is told once she has pressed a button that saves.
import test_tabs { BrowserTab, css }
import server/scenarios { wait }
import ./main { play }
import ./save_all { boxes, save_all }
import ./slow_saves { at_measured_ramp }

with scenarios, test_tabs

fn messages(tab: BrowserTab) -> List<Text> { tab.texts(css(".toast > span")) }

test "a press that saves takes away the message of one that didn't" {
  play(() => {
    (tab, _) = at_measured_ramp()
    save_all(tab, ["950", "3"])
    expect messages(tab) == ["Nothing was saved. Check the width."]
    wait(2s)
    save_all(tab, ["95"])
    expect messages(tab) == ["Saved the width and the step."]
    expect not tab.screen().contains("Nothing was saved")
  })
}

test "she's told what was recorded, and then what was withdrawn" {
  play(() => {
    (tab, _) = at_measured_ramp()
    save_all(tab, [none, "3", ""])
    expect messages(tab) == ["Saved the step. Withdrew the slope."]
    tab.type(boxes[0], "")
    tab.click("Save width")
    expect messages(tab) == ["Withdrew the width."]
    save_all(tab, [none, ""])
    expect messages(tab) == ["Withdrew the step."]

    save_all(tab, ["110", "1", "7.5"])
    save_all(tab, ["", "", ""])
    expect messages(tab) == ["Withdrew the width, the step and the slope."]
  })
}
