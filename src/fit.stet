// Whether one passage suits one reader.
import ../share/limits { Limits }
import ../share/measure { Tenths }
import ../share/passage { Passage }

// `unknown` means that nothing is known to stop her, but something hasn't been measured.
pub type Fit = usable | unknown | blocked

pub type Barrier =
  | closed(reason: Text)
  | too_narrow(width: Tenths, limit: Tenths)
  | too_high(step: Tenths, limit: Tenths)
  | too_steep(slope: Tenths, limit: Tenths)
  | stairs

// The brief's rule: a passage has been measured, and meets all of the reader's limits. This calls
// none of the code that it judges.
pub spec fn suits(passage: Passage, limits: Limits) -> Bool {
  readings = passage.readings
  passage.closure is none
    and readings.width is some(width)
    and width.amount >= limits.narrowest_door
    and readings.step is some(step)
    and step.amount <= limits.highest_step
    and (passage.kind != :ramp or readings.slope is not none)
    and (passage.kind != :stairs or not limits.avoids_stairs)
    and if readings.slope is some(slope) and limits.steepest_ramp is some(most) {
      slope.amount <= most
    }
}

pub fn judge(passage: Passage, limits: Limits) -> Fit {
  claim (result == :usable) == suits(passage, limits)

  // She's never told that it's only unmeasured, and so worth a try, when it's known to stop her.
  claim if passage.closure is not none { result == :blocked }
  claim if passage.readings.width is some(width) and width.amount < limits.narrowest_door {
    result == :blocked
  }

  claim if passage.readings.step is some(step) and step.amount > limits.highest_step {
    result == :blocked
  }

  if not barriers(passage, limits).is_empty() { return :blocked }
  if passage.missing().is_empty() { :usable } else { :unknown }
}

pub fn barriers(passage: Passage, limits: Limits) -> List<Barrier> {
  var found = List<Barrier>()
  readings = passage.readings
  if passage.closure is some(closure) { found.push(:closed(closure.reason)) }
  if passage.kind == :stairs and limits.avoids_stairs { found.push(:stairs) }

  if readings.width is some(width) and width.amount < limits.narrowest_door {
    found.push(:too_narrow(width.amount, limits.narrowest_door))
  }

  if readings.step is some(step) and step.amount > limits.highest_step {
    found.push(:too_high(step.amount, limits.highest_step))
  }

  if readings.slope is some(slope) and limits.steepest_ramp is some(most) and slope.amount > most {
    found.push(:too_steep(slope.amount, most))
  }

  found
}
