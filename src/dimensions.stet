// What kind of thing a quantity measures.

// The power of each base dimension. They add when units multiply, and subtract when units divide.
// They're floats because a vector's fields have to be, but they only ever hold whole numbers.
//
// Angle counts as a dimension, so that a bare "30" is never taken for 30 radians.
pub data Dimension {
  mass: F64 = 0,
  length: F64 = 0,
  time: F64 = 0,
  current: F64 = 0,
  temperature: F64 = 0,
  amount: F64 = 0,
  luminosity: F64 = 0,
  angle: F64 = 0,
}

pub Dimension is vector

pub const number = Dimension {}
pub const mass = Dimension { mass: 1 }
pub const length = Dimension { length: 1 }
pub const time = Dimension { time: 1 }
pub const current = Dimension { current: 1 }
pub const temperature = Dimension { temperature: 1 }
pub const amount = Dimension { amount: 1 }
pub const luminosity = Dimension { luminosity: 1 }
pub const angle = Dimension { angle: 1 }

pub const area = length * 2
pub const volume = length * 3
pub const frequency = -time
pub const speed = length - time
pub const acceleration = speed - time
pub const force = mass + acceleration
pub const pressure = force - area
pub const energy = force + length
pub const power = energy - time
pub const charge = current + time
pub const voltage = energy - charge
pub const resistance = voltage - current
pub const capacitance = charge - voltage
pub const magnetic_field = voltage + time - area

const names: List<(Dimension, Text)> = [
  (mass, "mass"),
  (length, "length"),
  (time, "time"),
  (current, "electric current"),
  (temperature, "temperature"),
  (amount, "amount of substance"),
  (luminosity, "luminous intensity"),
  (angle, "angle"),
  (area, "area"),
  (volume, "volume"),
  (frequency, "frequency"),
  (speed, "speed"),
  (acceleration, "acceleration"),
  (force, "force"),
  (pressure, "pressure"),
  (energy, "energy"),
  (power, "power"),
  (charge, "electric charge"),
  (voltage, "voltage"),
  (resistance, "resistance"),
  (capacitance, "capacitance"),
  (magnetic_field, "magnetic field"),
  (mass - volume, "density"),
  (mass + speed, "momentum"),
  (mass - time, "mass flow"),
  (volume - time, "volume flow"),
]

// Each power, with the name of its dimension and the symbol of that dimension's base unit.
fn Dimension.powers(self) -> [(F64, Str, Str); 8] {
  [
    (@mass, "mass", "kg"),
    (@length, "length", "m"),
    (@time, "time", "s"),
    (@current, "current", "A"),
    (@temperature, "temperature", "K"),
    (@amount, "amount", "mol"),
    (@luminosity, "luminosity", "cd"),
    (@angle, "angle", "rad"),
  ]
}

pub fn Dimension.has_powers_within(self, limit: F64) -> Bool {
  @powers().all(each => each.0.abs() <= limit)
}

// Its usual name, or else a formula, and then its base units, as in "speed (m s^-1)".
pub fn Dimension.describe(self) -> Text {
  if self == number { return "pure number (no unit)" }

  var formula = List<Text>(), base_units = List<Text>()
  for (exponent, name, symbol) in @powers() {
    if exponent == 0 { continue }
    raised = if exponent == 1 { "" } else { "^{exponent}" }
    formula.push("{name}{raised}")
    base_units.push("{symbol}{raised}")
  }

  name = names.first_where(named => named.0 == self)?.1 else formula.join(" ")
  "{name} ({base_units.join(" ")})"
}

expect mass.describe() == "mass (kg)"
expect (power + time).describe() == "energy (kg m^2 s^-2)"
expect frequency.describe() == "frequency (s^-1)"
expect (speed - speed).describe() == "pure number (no unit)"
expect (length - temperature * 2).describe() == "length temperature^-2 (m K^-2)"
expect names.all(one => names.count(other => other.0 == one.0) == 1)
