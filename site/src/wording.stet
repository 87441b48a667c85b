// How findings are put to a reader.
import ../../share/limits { Limits, assumed_slope }
import ../../share/measure { Amount, Measure }
import ../../src/fit { Barrier, Fit }

// In these tables, none means that no passages lead there.
pub table verdict(fit: Fit?) -> Str {
  some(:usable)  => "Usable"
  some(:unknown) => "Not sure"
  some(:blocked) => "Blocked"
  none           => "Not surveyed"
}

pub table tone(fit: Fit?) -> Literal {
  some(:usable)  => "success"
  some(:unknown) => "warning"
  some(:blocked) => "danger"
  none           => "muted"
}

// In place of the headline of a usable way that has a reported passage.
pub const yes_but = "Yes, but a problem has been reported"

pub fn headline(fit: Fit?, place: Str) -> Text {
  match fit {
    some(:usable) => "Yes, you can get to {place}"
    some(:unknown) => "We can't be sure about {place} yet"
    some(:blocked) => "The way to {place} is blocked"
    none => "No way to {place} has been surveyed"
  }
}

pub fn barrier(found: Barrier) -> Text {
  match found {
    :closed(reason) => "Closed: {reason}"
    :stairs => "These are stairs, which you can't use."
    :too_narrow(width, limit) =>
      "It's {Measure.width.show(width)} wide, and you need {Measure.width.show(limit)}."
    :too_high(step, limit) =>
      "It has a step of {Measure.step.show(step)}, and you can manage {Measure.step.show(limit)}."
    :too_steep(slope, limit) =>
      "Its slope is {Measure.slope.show(slope)}, and you can manage {Measure.slope.show(limit)}."
    :steeper_than_assumed(slope, limit) => "Its slope is {Measure.slope.show(slope)}. A limit of {Measure.slope.show(limit)} is assumed until you give your own."
  }
}

// A saved figure that can't be right.
pub fn doubted(measure: Measure, amount: Amount) -> Text {
  "{measure.show(amount)}, to be measured again"
}

// A figure of none was withdrawn.
pub fn saved(figures: [(Measure, Amount?)]) -> Text {
  if figures.is_empty() { return "Nothing to save" }
  sentences = [
    sentence("Saved", figures.filter(it => it.1 is not none).map(it => it.0)),
    sentence("Withdrew", figures.filter(it => it.1 is none).map(it => it.0)),
  ]

  sentences.filter_map(it => it).join(" ")
}

fn sentence(verb: Str, measures: [Measure]) -> Text? {
  nouns = measures.map(it => "the {it.noun}")
  last = try nouns.last()
  others = nouns[..nouns.size - 1]
  if others.is_empty() { "{verb} {last}." } else { "{verb} {others.join(", ")} and {last}." }
}

pub fn summary(limits: Limits) -> Text {
  var parts: List<Text> = [
    "doors from {Measure.width.show(limits.narrowest_door)}",
    "steps up to {Measure.step.show(limits.highest_step)}",
  ]

  if limits.steepest_ramp is some(slope) {
    parts.push("ramps up to {Measure.slope.show(slope)}")
  } else {
    parts.push("ramps up to {Measure.slope.show(assumed_slope)} (assumed until you give your own)")
  }

  if limits.avoids_stairs { parts.push("no stairs") }
  parts.join(", ")
}
