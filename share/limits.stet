// What one reader can manage.
import ./measure { Amount, Tenths }

// These ranges catch a door in metres and most steps in millimetres. Either would let her be sent
// where she can't go.
pub type DoorLimit = Tenths where 30 <= it <= 300, "Enter a width from 30 to 300 cm."
pub type StepLimit = Tenths where 0 <= it <= 45, "Enter a height from 0 to 45 cm."

pub data Limits {
  narrowest_door: DoorLimit,
  highest_step: StepLimit,
  steepest_ramp: Amount? = none,  // None if any slope will do.
  avoids_stairs: Bool = false,
}
