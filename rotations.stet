// Rotations whose sine and cosine are fractions, so that rotated drawings keep their lengths
// exactly.

pub module

import ./src/angle
import ./src/fraction
import ./src/point
import ./src/rotation

pub type Fraction = fraction.Fraction
pub type Rotation = rotation.Rotation
pub type Point = point.Point
pub type Angle = angle.Angle
