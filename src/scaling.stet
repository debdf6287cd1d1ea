// Log scaling: how one party's rules turn a log's measurements into the sizes that are paid for.

// No log is 50 m long or 5 m thick. These ranges keep all the arithmetic exact.
pub const max_measure = 5000
pub type Centimetres = Int where 0 <= it <= max_measure
pub type Millimetres = Int where 0 <= it <= max_measure

// A diameter in millimetres, with enough places to take bark off it without rounding.
pub type Diameter = Decimal(4)
pub type Hundredths = Decimal(2)
pub type BarkMillimetres = Hundredths where 0 <= it <= 5000
pub type Percent = Hundredths where 0 <= it <= 100

// Diameters are measured over bark, and the top is the small end. A defect takes some length or
// some diameter off the log.
pub data Log {
  length: Centimetres,
  top: Millimetres,
  butt: Millimetres,
  defect_length: Centimetres = 0,
  defect_diameter: Millimetres = 0,
} where top <= butt

// What comes off a diameter for the bark on both sides together.
pub data Bark { fixed: BarkMillimetres, share: Percent }

// What's left of an end's diameter without its bark and defects. It may be less than nothing.
pub fn Bark.sound_diameter(self, over_bark: Millimetres, defect: Millimetres) -> Diameter {
  claim result <= Diameter(over_bark)
  claim result
    == Diameter(over_bark - defect)
      - Diameter.units(100 * @fixed.units)
      - Diameter.units(over_bark * @share.units)

  bark = Diameter.units(@fixed.units * 100 + over_bark * @share.units)
  Diameter(over_bark - defect) - bark
}

// The diameter in a class that's paid for.
pub type PaidDiameter = bottom | middle | measured

// Each limit is the bottom of a class. Past the last limit, the last class's width repeats.
pub data Classes { limits: Limits, paid: PaidDiameter }
pub type Limits = List<Millimetres> where are_limits(it)

pub fn are_limits(limits: [Millimetres]) -> Bool {
  limits.size >= 2 and every i in 1..limits.size { limits[i - 1] < limits[i] }
}

// The diameters from `bottom` millimetres up to, but not including, `next`.
pub data Class { bottom: Int, next: Int }

pub Class is Shown {
  fn text(self) -> Text { "{@bottom}-{@next - 1}" }
}

spec fn Classes.has(self, class: Class) -> Bool {
  last = @limits[@limits.size - 1]
  width = last - @limits[@limits.size - 2]
  if class.bottom >= last {
    (class.bottom - last) % width == 0 and class.next == class.bottom + width
  } else {
    any i in 1..@limits.size { class.bottom == @limits[i - 1] and class.next == @limits[i] }
  }
}

// Returns none if the diameter is too small for every class.
pub fn Classes.class_of(self, diameter: Diameter) -> Class? {
  require diameter <= 5000
  claim (result is none) == (diameter <= 0 or diameter < Diameter(@limits[0]))
  claim if result is some(class) { @has(class) }
  claim if result is some(class) { @limits[0] <= class.bottom and class.next <= 2 * max_measure }
  claim if result is some(class) {
    class.bottom * 10_000 <= diameter.units < class.next * 10_000
  }

  if diameter <= 0 or diameter < Diameter(@limits[0]) { return none }
  whole = diameter.units / 10_000
  for i in 1..@limits.size {
    if whole < @limits[i] { return Class { bottom: @limits[i - 1], next: @limits[i] } }
  }

  last = @limits[@limits.size - 1]
  width = last - @limits[@limits.size - 2]
  bottom = whole - (whole - last) % width
  Class { bottom, next: bottom + width }
}

// The lengths that are paid for are `shortest` and every `step` above it. A log has to be longer
// than that by `trim`, which is left for sawing.
pub data Lengths { shortest: Centimetres, step: Step, trim: Centimetres }
pub type Step = Int where 1 <= it <= max_measure

// Returns 0 if the log is too short.
pub fn Lengths.payable(self, length: Centimetres, defect: Centimetres) -> Centimetres {
  claim result <= length
  claim if length - defect - @trim < @shortest {
    result == 0
  } else {
    result >= @shortest
      and (result - @shortest) % @step == 0
      and result <= length - defect - @trim < result + @step
  }

  usable = length - defect - @trim
  if usable < @shortest { return 0 }
  usable - (usable - @shortest) % @step
}

pub type Shape = cylinder | cone

// One party's way of measuring.
pub data Rules { bark: Bark, classes: Classes, lengths: Lengths, shape: Shape }

pub fn Rules.class(self, log: Log) -> Class? {
  @classes.class_of(@bark.sound_diameter(log.top, log.defect_diameter))
}

pub fn Rules.payable_length(self, log: Log) -> Centimetres {
  @lengths.payable(log.length, log.defect_length)
}
