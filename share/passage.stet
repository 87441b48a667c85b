// A passage joins two places, and is the same in both directions.
import calls
import ./building { Name, Note }
import ./measure { Amount, Measure, Readings }

pub table PassageKind | label: Str {
  door                | "Door or gate"
  path                | "Level path or corridor"
  ramp                | "Ramp or slope"
  stairs              | "Stairs"
  lift                | "Lift"
}

pub fn PassageKind.needs(self, measure: Measure) -> Bool { measure != :slope or self == :ramp }

// In centimetres. Anything lower was typed in metres, or isn't stairs.
pub const lowest_stair: Amount = 5

// This isn't a `where`, since earlier releases saved figures that fail it.
pub fn PassageKind.can_have(self, measure: Measure, amount: Amount) -> Bool {
  self != :stairs or measure != :step or amount >= lowest_stair
}

// Refuses a figure that doesn't suit this kind of passage. None withdraws a figure.
pub fn PassageKind.check(self, measure: Measure, figure: Amount?) {
  if not @needs(measure) { fail calls.invalid("Only a ramp has a slope to measure.") }
  if figure is some(amount) and not @can_have(measure, amount) {
    fail calls.invalid(
      "A step on stairs is at least {measure.show(lowest_stair)}. Enter it in centimetres. A lower sill belongs on a door or a path."
    )
  }
}

pub data PassageDetails { name: Name, note: Note = "" }

pub type Reason = Text
  where not it.is_blank() and it.char_count() <= 120, "Say why, in up to 120 characters."

pub data Closure { reason: Reason, since: Moment }

// `from` and `to` are the ids of places.
pub data Passage {
  key id: Text,
  from: Text,
  to: Text,
  kind: PassageKind,
  details: PassageDetails,
  readings: Readings,
  closure: Closure? = none,
}

// What's still to be measured, or to be measured again.
pub fn Passage.missing(self) -> List<Measure> {
  Measure.all.filter(measure => match @readings.get(measure) {
    some(reading) => not @kind.can_have(measure, reading.amount)
    none => @kind.needs(measure)
  })
}
