// How much of a torque is given. A scale is a whole number of steps, from none of it to all of it.
import ./torque { ExactTorque, FineTorque, Torque, each_axis, exact }

// With steps of this size, a change of one tick in each of the four wheels is one step of 1 µN·m.
// So the wheels can give any scale of any torque exactly.
const millionths_per_step = 4

pub const full_scale = 1_000_000 / millionths_per_step

pub type Scale = Int where 0 <= it <= full_scale

// How a report gives a scale, from 0 to 1.
pub type Fraction = Decimal(6)

pub fn as_fraction(scale: Scale) -> Fraction {
  claim is_fraction_of(result, scale)

  Fraction.units(millionths_per_step * scale)
}

// A FineTorque's units are millionths of a Torque's, so nothing is rounded.
pub fn scaled(torque: Torque, scale: Scale) -> [FineTorque; 3] {
  claim exact(result) == at_scale(torque, scale)

  each_axis(axis => FineTorque.units(millionths_per_step * scale * torque[axis]))
}

// Claims spell out the size of a step, and that there are 250,000, so that a slip in the constants
// above can't change them too.
pub spec fn is_fraction_of(fraction: Fraction, scale: Int) -> Bool { fraction.units == 4 * scale }

// A torque in µN·m at this scale, in pN·m.
pub spec fn at_scale(torque: [Int; 3], scale: Int) -> ExactTorque {
  ExactTorque { x: 4 * scale * torque[0], y: 4 * scale * torque[1], z: 4 * scale * torque[2] }
}
