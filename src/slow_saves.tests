// Someone goes on typing while a save is on its way.
import test_tabs { BrowserTab }
import server/scenarios { wait }
import ./main { play }
import ./measurements { figures }
import ./passages { new_hall }
import ./people { surveyor }
import ./save_all { boxes, in_boxes, save_all }

with scenarios, test_tabs

// A surveyor's tab at a ramp of 110, 1 and 7.5, and the ramp's id.
pub fn at_measured_ramp() -> (BrowserTab, Text) {
  otieno = surveyor("otieno")
  hall = new_hall(otieno)
  hall.measure_ramp(otieno)
  (otieno.open_tab("/passages/{hall.ramp}"), hall.ramp)
}

fn is_locked(tab: BrowserTab, box: Str) -> Bool { tab.attribute(box, "readonly") is not none }

// Returns what the box should hold from now on. She presses the keys even if it's locked.
fn type_over(tab: BrowserTab, box: Str, text: Str) -> Text {
  if not is_locked(tab, box) {
    tab.type(box, text)
    return text
  }

  held = tab.value(box)
  for key in text.chars { tab.press_in(box, "{key}") }
  held
}

test "a step that's typed during Save all isn't joined to the old one" {
  play(() => {
    (tab, ramp) = at_measured_ramp()
    tab.set_network(:late_request(2s))
    save_all(tab, ["95"])
    step = type_over(tab, boxes[1], "3")
    wait(3s)
    expect figures(ramp) == ["95 cm", "1 cm", "7.5%"] and in_boxes(tab) == ["95", step, "7.5"]
    tab.click("Save all")
    expect figures(ramp) == ["95 cm", "{step} cm", "7.5%"]
  })
}

test "a width that's typed during Save width isn't joined to the old one" {
  play(() => {
    (tab, ramp) = at_measured_ramp()
    tab.type(boxes[0], "95")
    tab.set_network(:late_request(2s))
    tab.click("Save width")
    width = type_over(tab, boxes[0], "9")
    wait(3s)
    expect figures(ramp)[0] == "95 cm" and tab.value(boxes[0]) == width
  })
}
