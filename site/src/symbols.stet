// The icon for each kind of thing in the guide.
import icons { Drawing }
import ../../share/building { BuildingKind }
import ../../share/measure { Measure }
import ../../share/passage { PassageKind }
import ../../share/place { PlaceKind }
import ../../src/fit { Fit }

pub table of_building(kind: BuildingKind) -> Drawing {
  :government => icons.landmark
  :health     => icons.hospital
  :court      => icons.scale
  :education  => icons.graduation_cap
  :transport  => icons.bus
  :commerce   => icons.store
  :worship    => icons.hand_heart
  :other      => icons.building_2
}

pub table of_measure(measure: Measure) -> Drawing {
  :width => icons.move_horizontal
  :step  => icons.arrow_up_from_line
  :slope => icons.triangle_right
}

pub table of_place(kind: PlaceKind) -> Drawing {
  :entrance => icons.fence
  :outdoors => icons.trees
  :hall     => icons.sofa
  :counter  => icons.concierge_bell
  :room     => icons.briefcase
  :toilet   => icons.toilet
}

pub table of_passage(kind: PassageKind) -> Drawing {
  :door   => icons.door_open
  :path   => icons.route
  :ramp   => icons.triangle_right
  :stairs => icons.chart_no_axes_column_increasing
  :lift   => icons.arrow_up_down
}

pub table of_fit(fit: Fit?) -> Drawing {
  some(:usable)  => icons.circle_check
  some(:unknown) => icons.circle_question_mark
  some(:blocked) => icons.octagon_x
  none           => icons.circle_dashed
}
