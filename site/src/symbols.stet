// The icon for each kind of thing in the guide.
import icons { Drawing }
import ../../share/building { BuildingKind }

pub table of_building(kind: BuildingKind) -> Drawing {
  :government => icons.landmark
  :health     => icons.hospital
  :court      => icons.scale
  :education  => icons.graduation_cap
  :transport  => icons.bus
  :commerce   => icons.store
  :worship    => icons.hand_heart
  :other      => icons.building_2
}
