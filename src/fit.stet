// Whether one passage suits one reader.
import ../share/limits { Limits, assumed_slope }
import ../share/measure { Tenths }
import ../share/passage { Passage }

// `unknown` means that nothing is known to stop her, but something hasn't been measured.
pub type Fit = usable | unknown | blocked

pub type Barrier =
  | closed(reason: Text)
  | too_narrow(width: Tenths, limit: Tenths)
  | too_high(step: Tenths, limit: Tenths)
  | too_steep(slope: Tenths, limit: Tenths)
  | steeper_than_assumed(slope: Tenths, limit: Tenths)
  | stairs

// The brief's rule: a passage has been measured, and meets all of the reader's limits. This calls
// none of the code that it judges.
pub spec fn suits(passage: Passage, limits: Limits) -> Bool {
  readings = passage.readings
  passage.closure is none
    and readings.width is some(width)
    and width.amount >= limits.narrowest_door
    and readings.step is some(step)
    and step.amount <= limits.highest_step
    and (passage.kind != :ramp or readings.slope is not none)
    and (passage.kind != :stairs or (step.amount >= 5 and not limits.avoids_stairs))
    and if readings.slope is some(slope) { slope.amount <= (limits.steepest_ramp else 8.3) }
}

// Whether the passage really has this barrier for her, with just these figures. This too calls none
// of the code that it judges.
pub spec fn has_barrier(passage: Passage, limits: Limits, barrier: Barrier) -> Bool {
  opaque

  readings = passage.readings
  match barrier {
    :closed(reason) => passage.closure is some(closure) and closure.reason == reason
    :stairs => passage.kind == :stairs and limits.avoids_stairs
    :too_narrow(width, limit) =>
      readings.width?.amount == width and limits.narrowest_door == limit and width < limit
    :too_high(step, limit) =>
      readings.step?.amount == step and limits.highest_step == limit and step > limit
    :too_steep(slope, limit) =>
      readings.slope?.amount == slope and limits.steepest_ramp == limit and slope > limit
    :steeper_than_assumed(slope, limit) => readings.slope?.amount == slope
      and limits.steepest_ramp is none
      and limit == 8.3
      and slope > limit
  }
}

pub spec fn stops_her(passage: Passage, limits: Limits) -> Bool {
  any barrier: Barrier { has_barrier(passage, limits, barrier) }
}

// She's never told that it's only unmeasured, and so worth a try, when it's known to stop her. Nor
// is she turned away by a passage that's only unmeasured.
pub spec fn is_true_fit(fit: Fit, passage: Passage, limits: Limits) -> Bool {
  (fit == :usable) == suits(passage, limits) and (fit == :blocked) == stops_her(passage, limits)
}

pub fn judge(passage: Passage, limits: Limits) -> Fit {
  claim is_true_fit(result, passage, limits)

  // She's never sent up more than 1 in 12 unless she has said that she can manage it.
  claim if result == :usable and passage.readings.slope is some(slope) and slope.amount * 12 > 100 {
    limits.steepest_ramp is some(own) and own >= slope.amount
  }

  // Whatever she typed, she's never sent up more than 30%.
  claim if result == :usable and passage.readings.slope is some(slope) { slope.amount <= 30 }

  // Whatever was typed for them, stairs are never offered to someone who can only manage a sill.
  claim if result == :usable and passage.kind == :stairs { limits.highest_step >= 5 }

  if not barriers(passage, limits).is_empty() { return :blocked }
  if passage.missing().is_empty() { :usable } else { :unknown }
}

pub fn barriers(passage: Passage, limits: Limits) -> List<Barrier> {
  claim every barrier: Barrier { result.has(barrier) == has_barrier(passage, limits, barrier) }

  var found = List<Barrier>()
  readings = passage.readings
  if passage.closure is some(closure) { found.push(:closed(closure.reason)) }
  if passage.kind == :stairs and limits.avoids_stairs { found.push(:stairs) }

  if readings.width is some(width) and width.amount < limits.narrowest_door {
    found.push(:too_narrow(width.amount, limits.narrowest_door))
  }

  if readings.step is some(step) and step.amount > limits.highest_step {
    found.push(:too_high(step.amount, limits.highest_step))
  }

  if readings.slope?.amount is some(slope) {
    match limits.steepest_ramp {
      some(own) => if slope > own { found.push(:too_steep(slope, own)) }
      none => if slope > assumed_slope { found.push(:steeper_than_assumed(slope, assumed_slope)) }
    }
  }

  found
}
