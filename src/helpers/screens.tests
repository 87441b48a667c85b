// Working the page, and reading it back.
import test_tabs { BrowserTab, css }
import ./sites { new_measured_hall }
import ./users { surveyor }

// ## A passage's screen

// A surveyor's tab at a ramp of 110, 1 and 7.5, and the ramp's id.
pub fn at_measured_ramp() -> (BrowserTab, Text) {
  otieno = surveyor("otieno")
  hall = new_measured_hall(otieno)
  (otieno.open_tab("/passages/{hall.ramp}"), hall.ramp)
}

pub const boxes: [Str] = ["Clear width in cm", "Highest step in cm", "Steepest slope in %"]

// Types in the boxes from the top, and presses "Save all". None leaves a box alone.
pub fn save_all(tab: BrowserTab, texts: [Str?]) {
  for i, text in texts {
    if text is some(typed) { tab.type(boxes[i], typed) }
  }

  tab.click("Save all")
}

pub fn in_boxes(tab: BrowserTab) -> List<Text> { boxes.map(it => tab.value(it)) }

pub fn history_on(tab: BrowserTab) -> List<Text> { tab.texts(css(".history p")) }

pub fn problems_on(tab: BrowserTab) -> List<Text> { tab.texts(css(".problems li")) }

// ## Finding a way

pub fn pick(tab: BrowserTab, place: Str) { tab.click(css(".destinations strong", text: place)) }

pub fn verdicts(tab: BrowserTab) -> Text { tab.texts(css(".destinations .badge")).join(", ") }

pub fn answer(tab: BrowserTab) -> List<Text> { tab.texts(css("#answer h2, #answer p")) }

pub const start_box = "Starting from"

pub fn way_on(tab: BrowserTab) -> Text { tab.texts(css(".way .stop, .way a")).join(" > ") }

pub const yes_but = "Yes, but a problem has been reported"

pub fn reach(tab: BrowserTab) -> Text { tab.texts(css(".reach + p")).join("") }

// ## Any screen

pub fn messages(tab: BrowserTab) -> List<Text> { tab.texts(css(".toast > span")) }
