// Working the page, and reading it back.
import test_tabs { BrowserTab, css }
import ../../share/measure { Amount }
import ./sites { new_hall, ramp_as_measured }
import ./users { surveyor }

// ## A passage's screen

pub const width_box = "Clear width in cm"
pub const step_box = "Highest step in cm"
pub const slope_box = "Steepest slope in %"
pub const boxes: [Str] = [width_box, step_box, slope_box]

// Otieno's tab at the hall's ramp, and the ramp's id.
pub fn at_ramp(amounts: List<Amount> = []) -> (BrowserTab, Text) {
  otieno = surveyor("otieno")
  ramp = new_hall(otieno, ramp_figures: amounts).ramp
  (otieno.open_tab("/passages/{ramp}"), ramp)
}

pub fn at_measured_ramp() -> (BrowserTab, Text) { at_ramp(amounts: ramp_as_measured) }

// Types in the boxes from the top, and presses "Save all". None leaves a box alone.
pub fn save_all(tab: BrowserTab, texts: [Str?]) {
  for i, text in texts {
    if text is some(typed) { tab.type(boxes[i], typed) }
  }

  tab.click("Save all")
}

pub fn in_boxes(tab: BrowserTab) -> List<Text> { boxes.map(it => tab.value(it)) }

pub fn history_on(tab: BrowserTab) -> List<Text> { tab.texts(css(".history p")) }

pub fn problems_on(tab: BrowserTab) -> List<Text> { tab.texts(css(".problems li")) }

// ## Finding a way

pub fn pick(tab: BrowserTab, place: Str) { tab.click(css(".destinations strong", text: place)) }

pub fn offered(tab: BrowserTab) -> List<Text> { tab.texts(css(".destinations strong")) }

pub fn verdicts(tab: BrowserTab) -> Text { tab.texts(css(".destinations .badge")).join(", ") }

pub fn answer(tab: BrowserTab) -> List<Text> { tab.texts(css("#answer h2, #answer p")) }

pub const start_box = "Starting from"

pub fn way_on(tab: BrowserTab) -> Text { tab.texts(css(".way .stop, .way a")).join(" > ") }

pub fn passages_on(tab: BrowserTab) -> Text { tab.texts(css(".way a")).join(", ") }

pub const yes_but = "Yes, but a problem has been reported"

pub fn reach(tab: BrowserTab) -> Text { tab.texts(css(".reach + p")).join("") }

// ## Other screens

pub const door_limit_box = "Narrowest door, in cm"
pub const step_limit_box = "Highest step, in cm"
pub const slope_limit_box = "Steepest ramp, in % (optional)"
pub const settling_reason_box = "Why is it closed? Everyone can read this."

pub fn messages(tab: BrowserTab) -> List<Text> { tab.texts(css(".toast > span")) }
