// The spacecraft, as a rigid body that carries the wheels. Units are SI.
//
// It keeps the momentum of craft and wheels together, as seen from the stars, and works out its
// rate from what the wheels don't hold. So the wheels can't create momentum by rounding errors,
// and the gyroscopic effect of spinning wheels needs no term of its own.
import json { Json }
import vectors { Vec3 }
import extra/space { Quat }
import ./torque { FineTorque, Torque }

pub type Vector = Vec3<F64>

pub const cycle_seconds = 0.1
const steps_per_cycle = 10
const inertia = Vector { x: 12, y: 10, z: 8 }

pub type Craft {
  attitude: Quat<F64> = Quat.identity(),               // from the craft's axes to the stars'
  total_momentum: Vector = Vec3.zero(),                // in the stars' axes
  pub readonly wheel_momentum: Vector = Vec3.zero(),   // in the craft's axes
  pub readonly external_torque: Vector = Vec3.zero(),  // in the craft's axes
}

pub fn Craft.new() -> Craft { Craft {} }

// Whether the craft has this external torque, and is otherwise as it was.
pub spec fn sets_external_torque(before: Craft, after: Craft, torque: Torque) -> Bool {
  identical(after, Craft { ..before, external_torque: after.external_torque })
    and after.external_torque.x == F64(torque[0]) / 1e6
    and after.external_torque.y == F64(torque[1]) / 1e6
    and after.external_torque.z == F64(torque[2]) / 1e6
}

// Sets a torque that acts in every cycle from now on, as a disturbance would.
pub fn Craft.set_external_torque(edit self, torque: Torque) {
  claim sets_external_torque(old self, self, torque)

  @external_torque = vectors.vec3(F64(torque[0]), F64(torque[1]), F64(torque[2])) / 1e6
}

// In the craft's own axes.
fn Craft.rate(self) -> Vector {
  (@attitude.inverse().rotate(@total_momentum) - @wheel_momentum) / inertia
}

// Moves on by one cycle, over which the wheels' momentum changes steadily to `wheel_momentum`, and
// the thrust acts on top of the external torque.
pub fn Craft.advance(edit self, wheel_momentum: Vector, thrust: [FineTorque; 3] = [0, 0, 0]) {
  claim identical(@wheel_momentum, wheel_momentum)
  claim identical(@external_torque, old @external_torque)

  wheel_torque = (wheel_momentum - @wheel_momentum) / cycle_seconds
  outside_torque = @external_torque
    + vectors.vec3(F64(thrust[0].units), F64(thrust[1].units), F64(thrust[2].units)) / 1e12
  seconds = cycle_seconds / F64(steps_per_cycle)
  for _ in 0..steps_per_cycle {
    // This is the midpoint method: a whole step at the pace that's found halfway through it.
    halfway = @moved(self, wheel_torque, outside_torque, seconds / 2)
    self = @moved(halfway, wheel_torque, outside_torque, seconds)
  }

  @wheel_momentum = wheel_momentum
}

// The craft one cycle later, for claims, which can't call a method that edits.
pub fn Craft.advanced(self, wheel_momentum: Vector, thrust: [FineTorque; 3]) -> Craft {
  var later = self
  later.advance(wheel_momentum, thrust)
  later
}

// The craft after `seconds` of changing as fast as `pace` does.
fn Craft.moved(
  self,
  pace: Craft,
  wheel_torque: Vector,
  outside_torque: Vector,
  seconds: F64,
) -> Craft {
  turned = @attitude.times(Quat.from_rotation_vector(pace.rate() * seconds))
  Craft {
    ..self,
    attitude: turned.normalize() else panic("a product of rotations is a rotation"),
    total_momentum: @total_momentum + pace.attitude.rotate(outside_torque) * seconds,
    wheel_momentum: @wheel_momentum + wheel_torque * seconds,
  }
}

pub data Rotation {
  rate: [F64; 3],      // in rad/s, about the craft's own axes
  attitude: [F64; 4],  // the quaternion (x, y, z, w) that turns the craft from how it started
}

pub Rotation is Json

pub fn Craft.rotation(self) -> Rotation {
  rate = @rate()
  Rotation { rate: [rate.x, rate.y, rate.z], attitude: @attitude.parts }
}
