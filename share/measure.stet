// What's measured on a passage.
import calls { LateEdit }

// To one decimal place, since a sill of 1.5 cm stops some wheelchairs.
pub type Tenths = Decimal(1)

// Centimetres, or percent for a slope. The upper limit catches a door that was measured in
// millimetres, which would otherwise look wide enough for anyone.
pub type Amount = Tenths where 0 <= it <= 300, "Enter a number from 0 to 300."

pub table Measure | label: Str       | noun: Str | unit: Str {
  width           | "Clear width"    | "width"   | "cm"
  step            | "Highest step"   | "step"    | "cm"
  slope           | "Steepest slope" | "slope"   | "%"
}

// As in "80" or "8.3".
pub fn digits(amount: Tenths) -> Text {
  if amount.units % 10 == 0 { "{amount.units / 10}" } else { "{amount}" }
}

// As in "80 cm" or "8.3%".
pub fn Measure.show(self, amount: Tenths) -> Text {
  number = digits(amount)
  if self is :slope { "{number}%" } else { "{number} cm" }
}

pub data Reading { amount: Amount, taken_at: Moment }

// Each is none until someone has measured it.
pub data Readings { width: Reading? = none, step: Reading? = none, slope: Reading? = none }

pub fn Readings.get(self, measure: Measure) -> Reading? {
  match measure {
    :width => @width
    :step => @step
    :slope => @slope
  }
}

pub fn Readings.set(edit self, measure: Measure, reading: Reading?) {
  claim @get(measure) == reading
  claim every other: Measure { other == measure or @get(other) == (old self).get(other) }

  match measure {
    :width => @width = reading
    :step => @step = reading
    :slope => @slope = reading
  }
}

// What each of a surveyor's boxes began with, and what it holds now. None is blank. An Edit hides
// those figures, and can't be skipped once it's out of date, so these are Stet's open form of one.
pub data Corrections {
  width: LateEdit<Amount?> = still_blank,
  step: LateEdit<Amount?> = still_blank,
  slope: LateEdit<Amount?> = still_blank,
}

pub const still_blank = LateEdit<Amount?> { was: none, now: none }

pub fn Corrections.get(self, measure: Measure) -> LateEdit<Amount?> {
  match measure {
    :width => @width
    :step => @step
    :slope => @slope
  }
}

// The claims about "Save all" read her boxes with `get`, just as its code does.
pub proof fn gets_each_box(boxes: Corrections) {
  claim (boxes.get(:width), boxes.get(:step), boxes.get(:slope))
    == (boxes.width, boxes.step, boxes.slope)
}

expect Measure.width.show(80) == "80 cm"
expect Measure.step.show(0.5) == "0.5 cm"
expect Measure.slope.show(8.3) == "8.3%"
