// The spacecraft, which its wheels, its thrusters and an external torque turn. Units are SI.
import json { Json }
import vectors { Vec3 }
import ./integrator { motion_after }
import ./motion { Motion, Torques, Vector }
import ./torque { FineTorque, Torque }

pub const cycle_seconds = 0.1

pub type Craft {
  pub readonly motion: Motion = Motion {},
  pub readonly external_torque: Vector = Vec3.zero(),  // in the craft's axes
}

pub fn Craft.new() -> Craft { Craft {} }

// Whether the craft has this external torque, and is otherwise as it was.
pub spec fn sets_external_torque(before: Craft, after: Craft, torque: Torque) -> Bool {
  identical(after, Craft { ..before, external_torque: after.external_torque })
    and after.external_torque.x == F64(torque[0]) / 1e6
    and after.external_torque.y == F64(torque[1]) / 1e6
    and after.external_torque.z == F64(torque[2]) / 1e6
}

// Sets a torque that acts in every cycle from now on, as a disturbance would.
pub fn Craft.set_external_torque(edit self, torque: Torque) {
  claim sets_external_torque(old self, self, torque)

  @external_torque = vectors.vec3(F64(torque[0]), F64(torque[1]), F64(torque[2])) / 1e6
}

// Moves on by one cycle, over which the wheels' momentum changes steadily to `wheel_momentum`, and
// the thrust acts on top of the external torque.
pub fn Craft.advance(edit self, wheel_momentum: Vector, thrust: [FineTorque; 3]) {
  claim identical(@motion.wheel_momentum, wheel_momentum)
  claim identical(@external_torque, old @external_torque)

  torques = Torques {
    on_wheels: (wheel_momentum - @motion.wheel_momentum) / cycle_seconds,
    from_outside: @external_torque
      + vectors.vec3(F64(thrust[0].units), F64(thrust[1].units), F64(thrust[2].units)) / 1e12,
  }

  // The wheels' momentum is known exactly, so it takes on none of the integrator's rounding.
  @motion = Motion { ..motion_after(@motion, torques, cycle_seconds), wheel_momentum }
}

// The craft one cycle later, for claims, which can't call a method that edits.
pub fn Craft.advanced(self, wheel_momentum: Vector, thrust: [FineTorque; 3]) -> Craft {
  var later = self
  later.advance(wheel_momentum, thrust)
  later
}

pub data Rotation {
  rate: [F64; 3],      // in rad/s, about the craft's own axes
  attitude: [F64; 4],  // the quaternion (x, y, z, w) that turns the craft from how it started
}

pub Rotation is Json

pub fn Craft.rotation(self) -> Rotation {
  rate = @motion.rate()
  Rotation { rate: [rate.x, rate.y, rate.z], attitude: @motion.attitude.parts }
}
