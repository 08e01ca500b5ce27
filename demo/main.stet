// Turns a beam by 7° a thousand times, first with rounded sines and cosines, and then exactly.

import rotations { Drawing, Fraction, Point, Rotation, approximate, shorten }

const turn_count = 1000
const budget = 64

fn squared_length_with_floats() -> F64 {
  (cos, sin) = (0.992546151641322, 0.12186934340514748)
  var x = 300.0, y = 400.0
  for _ in 0..turn_count { (x, y) = (cos * x - sin * y, sin * x + cos * y) }
  x * x + y * y
}

fn squared_length(beam: Drawing) -> Fraction {
  [start, end] = beam.points() else panic("a beam has two ends")
  start.squared_distance(end)
}

fn main() {
  beam = Drawing([Point(0, 0), Point(300, 400)])
  Console.print("Squared length at the start: {squared_length(beam)}")
  Console.print("After {turn_count} turns with floats: {squared_length_with_floats()}")

  step = approximate(:degrees(Fraction(7)), :degrees(Fraction(1, 1_000_000)))
  Console.print("7°, to a millionth of a degree: {step}")

  // Compose the turns, and apply the total to the original drawing. Shortening the total then keeps
  // every number small, and its bounds add up to a bound for the whole chain.
  var total = Rotation.identity(), drift = Fraction(0)
  for _ in 0..turn_count {
    shortened = shorten(total.then(step), budget)
    total = shortened.rotation
    drift = drift.add(shortened.max_change_radians)
  }

  turned = beam.rotated(total)
  Console.print("After {turn_count} exact turns: {squared_length(turned)}")
  Console.print(
    "The chain has {total.bits()} bits, and is at {total.to_radians().to_degrees().to_fixed(4)}°"
  )
  Console.print(
    "Shortening moved it by under 1e-15 radians: {drift.compare(Fraction.power_of_ten(-15)) < 0}"
  )
  Console.print("The inverse restores the beam: {turned.rotated(total.inverse()) == beam}")
}
