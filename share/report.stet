// What a reader says that she found at a passage, and what came of it.

pub table Problem | label: Str {
  locked          | "Locked"
  out_of_order    | "Out of order"
  obstructed      | "Obstructed"
  not_as_measured | "Not as measured"
  open_again      | "Open again"
}

pub fn Problem.is_choice(self, is_closed: Bool) -> Bool { (self == :open_again) == is_closed }

pub const longest_note = 300

pub type ReportNote = Text where it.char_count() <= longest_note, "Keep this to 300 characters."

pub table Outcome   | label: Str {
  closed            | "Closed"
  reopened          | "Reopened"
  guide_corrected   | "Guide corrected"
  nothing_to_change | "Nothing to change"
}

pub table Outcome.is_choice(self, is_closed: Bool) -> Bool {
  :closed   | true  => false
  :reopened | false => false
  _         | _     => true
}

pub data Settlement { outcome: Outcome, at: Moment }

// What everyone is shown of a passage's waiting reports of one problem.
pub data Tally { key problem: Problem, count: Int, latest: Moment }
