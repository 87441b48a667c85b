// What one reader can manage.
import ./measure { Amount, Tenths }

// These ranges catch a door in metres, most steps in millimetres and most slopes that have lost
// their point. Any of those would let her be sent where she can't go.
pub type DoorLimit = Tenths where 30 <= it <= 300, "Enter a width from 30 to 300 cm."
pub type StepLimit = Tenths where 0 <= it <= 45, "Enter a height from 0 to 45 cm."
pub type SlopeLimit = Tenths where 0 <= it <= 30, "Enter a slope from 0 to 30%."

// A rise of 1 in 12, in percent. It's never saved, so that it can't be taken for her own figure.
pub const assumed_slope: Amount = 8.3

// The limits that a reader is judged by. An old slope of over 30% can only be in
// rows.UncappedLimits.
pub data Limits {
  narrowest_door: DoorLimit,
  highest_step: StepLimit,
  steepest_ramp: SlopeLimit? = none,  // While it's none, `assumed_slope` applies.
  avoids_stairs: Bool = false,
}
