import ../share/measure { Amount }
import ../share/passage { Closure }
import ./helpers/doors { measured }
import ./helpers/users { crutches, door_and_step, wheelchair }

test "a figure that equals a limit meets it, and a tenth beyond doesn't" {
  expect judge(measured(:ramp, 80, 2, slope: 8.3), wheelchair) == :usable
  expect barriers(measured(:ramp, 79.9, 2.1, slope: 8.4), wheelchair)
    == [:too_narrow(79.9, 80), :too_high(2.1, 2), :too_steep(8.4, 8.3)]
}

test "a missing figure never counts as a good one, even if she has no limit for it" {
  expect judge(measured(:door, none, 0), crutches) == :unknown
  expect judge(measured(:door, 90, none), crutches) == :unknown
  expect judge(measured(:ramp, 90, 0), crutches) == :unknown
  expect judge(measured(:ramp, 90, 0, slope: 8.3), crutches) == :usable
}

test "her own slope limit takes the place of 8.3%, whether it's higher or lower" {
  (higher, lower) =
    (Limits { ..door_and_step, steepest_ramp: 12 }, Limits { ..door_and_step, steepest_ramp: 5 })
  expect barriers(ramp(8.4), door_and_step) == [:steeper_than_assumed(8.4, 8.3)]
  expect judge(ramp(12), higher) == :usable
  expect barriers(ramp(12.1), higher) == [:too_steep(12.1, 12)]
  expect barriers(ramp(8.3), lower) == [:too_steep(8.3, 5)]
}

fn ramp(slope: Amount) -> Passage { measured(:ramp, 100, 0, slope) }

test "a known barrier outweighs a missing figure" {
  expect judge(measured(:door, 60, none), wheelchair) == :blocked
  expect judge(measured(:ramp, none, none, slope: 12), wheelchair) == :blocked
  expect judge(measured(:stairs, none, none), wheelchair) == :blocked
}

test "a step of under 5 cm is no measurement of stairs, but still stops her if it's too high" {
  expect judge(measured(:stairs, 120, each(0, 0.2, 4.9)), crutches) == :unknown
  expect barriers(measured(:stairs, 120, 4.9), door_and_step) == [:too_high(4.9, 2)]
  expect barriers(measured(:stairs, 120, 2), wheelchair) == [:stairs]
}

test "stairs stop only those who avoid them, and a closure stops everyone" {
  low_stairs = measured(:stairs, 120, 5)
  expect barriers(low_stairs, Limits { ..crutches, avoids_stairs: true }) == [:stairs]
  expect judge(low_stairs, crutches) == :usable

  closure = Closure { reason: "Wet paint", since: Moment.epoch() }
  expect barriers(Passage { ..low_stairs, closure }, crutches) == [:closed("Wet paint")]
}
