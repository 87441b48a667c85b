// The icon for each kind of thing in the guide.
import icons { Drawing }
import ../../share/building { BuildingKind }
import ../../share/measure { Measure }

pub table of_building(kind: BuildingKind) -> Drawing {
  :government => icons.landmark
  :health     => icons.hospital
  :court      => icons.scale
  :education  => icons.graduation_cap
  :transport  => icons.bus
  :commerce   => icons.store
  :worship    => icons.hand_heart
  :other      => icons.building_2
}

pub table of_measure(measure: Measure) -> Drawing {
  :width => icons.move_horizontal
  :step  => icons.arrow_up_from_line
  :slope => icons.triangle_right
}
