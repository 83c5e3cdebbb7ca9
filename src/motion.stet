// How a rigid body that carries the wheels moves. Units are SI.
//
// It keeps the momentum of craft and wheels together, as seen from the stars, and works out its
// rate from what the wheels don't hold. So the wheels can't create momentum by rounding errors,
// and the gyroscopic effect of spinning wheels needs no term of its own.
import vectors { Vec3 }
import extra/space { Quat }

pub type Vector = Vec3<F64>

const inertia = Vector { x: 12, y: 10, z: 8 }

// How the craft is turned and turning at one instant.
pub data Motion {
  attitude: Quat<F64> = Quat.identity(),  // from the craft's axes to the stars'
  total_momentum: Vector = Vec3.zero(),   // in the stars' axes
  wheel_momentum: Vector = Vec3.zero(),   // in the craft's axes
}

// What acts steadily through a cycle, about the craft's axes.
pub data Torques { on_wheels: Vector, from_outside: Vector }

// In the craft's own axes.
pub fn Motion.rate(self) -> Vector {
  (@attitude.inverse().rotate(@total_momentum) - @wheel_momentum) / inertia
}

// The motion after `seconds` of changing as fast as `pace` does.
pub fn Motion.moved(self, pace: Motion, torques: Torques, seconds: F64) -> Motion {
  turned = @attitude.times(Quat.from_rotation_vector(pace.rate() * seconds))
  Motion {
    attitude: turned.normalize() else panic("a product of rotations is a rotation"),
    total_momentum: @total_momentum + pace.attitude.rotate(torques.from_outside) * seconds,
    wheel_momentum: @wheel_momentum + torques.on_wheels * seconds,
  }
}
