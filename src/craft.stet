// The spacecraft, as a rigid body that carries the wheels. Units are SI.
//
// It keeps the momentum of craft and wheels together, as seen from the stars, and works out its
// rate from what the wheels don't hold. So the wheels can't create momentum by rounding errors,
// and the gyroscopic effect of spinning wheels needs no term of its own.
import json { Json }
import vectors { Vec3, Vec4 }
import extra/space { Quat }
import ./torque { FineTorque, Torque }

pub type Vector = Vec3<F64>

pub const cycle_seconds = 0.1
const inertia = Vector { x: 12, y: 10, z: 8 }

// A tumble magnifies each cycle's error for the rest of the flight, so a cycle is worked out almost
// to the last digit. That takes a few passes for a slow craft, and all of these at 10 rad/s.
const max_passes = 8
const negligible_change = 1e-12

pub type Craft {
  attitude: Quat<F64> = Quat.identity(),               // from the craft's axes to the stars'
  total_momentum: Vector = Vec3.zero(),                // in the stars' axes
  pub readonly wheel_momentum: Vector = Vec3.zero(),   // in the craft's axes
  pub readonly external_torque: Vector = Vec3.zero(),  // in the craft's axes
}

pub fn Craft.new() -> Craft { Craft {} }

// Whether the craft has this external torque, and is otherwise as it was.
pub spec fn sets_external_torque(before: Craft, after: Craft, torque: Torque) -> Bool {
  identical(after, Craft { ..before, external_torque: after.external_torque })
    and after.external_torque.x == F64(torque[0]) / 1e6
    and after.external_torque.y == F64(torque[1]) / 1e6
    and after.external_torque.z == F64(torque[2]) / 1e6
}

// Sets a torque that acts in every cycle from now on, as a disturbance would.
pub fn Craft.set_external_torque(edit self, torque: Torque) {
  claim sets_external_torque(old self, self, torque)

  @external_torque = vectors.vec3(F64(torque[0]), F64(torque[1]), F64(torque[2])) / 1e6
}

// In the craft's own axes.
fn Craft.rate(self) -> Vector {
  (@attitude.inverse().rotate(@total_momentum) - @wheel_momentum) / inertia
}

// Moves on by one cycle, over which the wheels' momentum changes steadily to `wheel_momentum`, and
// the thrust acts on top of the external torque.
pub fn Craft.advance(edit self, wheel_momentum: Vector, thrust: [FineTorque; 3] = [0, 0, 0]) {
  claim identical(@wheel_momentum, wheel_momentum)
  claim identical(@external_torque, old @external_torque)

  wheel_torque = (wheel_momentum - @wheel_momentum) / cycle_seconds
  outside_torque = @external_torque
    + vectors.vec3(F64(thrust[0].units), F64(thrust[1].units), F64(thrust[2].units)) / 1e12
  best = @extrapolated_cycle(wheel_torque, outside_torque)
  @attitude = Quat { parts: [best.turn.x, best.turn.y, best.turn.z, best.turn.w] }.normalize()
    else panic("an estimate of a rotation isn't zero")
  @total_momentum = best.total_momentum
  @wheel_momentum = wheel_momentum
}

// The craft one cycle later, for claims, which can't call a method that edits.
pub fn Craft.advanced(self, wheel_momentum: Vector, thrust: [FineTorque; 3]) -> Craft {
  var later = self
  later.advance(wheel_momentum, thrust)
  later
}

// The attitude and the total momentum at the end of a cycle, as numbers that can be added up.
data Estimate { turn: Vec4<F64>, total_momentum: Vector }

// The estimate that's `factor` times as far again from `rougher` as this one is.
fn Estimate.beyond(self, rougher: Estimate, factor: F64) -> Estimate {
  Estimate {
    turn: @turn + (@turn - rougher.turn) * factor,
    total_momentum: @total_momentum + (@total_momentum - rougher.total_momentum) * factor,
  }
}

fn Estimate.distance_to(self, other: Estimate) -> F64 {
  (@turn - other.turn).length() + (@total_momentum - other.total_momentum).length()
}

// This is the Bulirsch-Stoer method. Each pass goes through the cycle in two more steps than the
// last, and the passes so far are extrapolated to what steps of no length would give.
fn Craft.extrapolated_cycle(self, wheel_torque: Vector, outside_torque: Vector) -> Estimate {
  // Each of these draws on one pass and all the later ones, so the first is the best.
  var estimates: List<Estimate> = [@stepped_cycle(2, wheel_torque, outside_torque)]
  for pass in 2..=max_passes {
    earlier_best = estimates[0]
    estimates.push(@stepped_cycle(2 * pass, wheel_torque, outside_torque))
    for at in reverse 0..pass - 1 {
      step_ratio = F64(pass) / F64(at + 1)
      estimates[at] = estimates[at + 1].beyond(estimates[at], 1 / (step_ratio * step_ratio - 1))
    }

    if estimates[0].distance_to(earlier_best) <= negligible_change { break }
  }

  estimates[0]
}

// This is the midpoint method: each move spans two steps, at the pace that's found between them.
// Over an even number of steps, its error has only even powers of a step's length, which the
// extrapolation relies on.
fn Craft.stepped_cycle(self, steps: Int, wheel_torque: Vector, outside_torque: Vector) -> Estimate {
  seconds = cycle_seconds / F64(steps)
  var behind = self, ahead = @moved(self, wheel_torque, outside_torque, seconds)
  for _ in 1..steps {
    behind = behind.moved(ahead, wheel_torque, outside_torque, 2 * seconds)
    swap(edit behind, edit ahead)
  }

  [x, y, z, w] = ahead.attitude.parts
  Estimate { turn: vectors.vec4(x, y, z, w), total_momentum: ahead.total_momentum }
}

// The craft after `seconds` of changing as fast as `pace` does.
fn Craft.moved(
  self,
  pace: Craft,
  wheel_torque: Vector,
  outside_torque: Vector,
  seconds: F64,
) -> Craft {
  turned = @attitude.times(Quat.from_rotation_vector(pace.rate() * seconds))
  Craft {
    ..self,
    attitude: turned.normalize() else panic("a product of rotations is a rotation"),
    total_momentum: @total_momentum + pace.attitude.rotate(outside_torque) * seconds,
    wheel_momentum: @wheel_momentum + wheel_torque * seconds,
  }
}

pub data Rotation {
  rate: [F64; 3],      // in rad/s, about the craft's own axes
  attitude: [F64; 4],  // the quaternion (x, y, z, w) that turns the craft from how it started
}

pub Rotation is Json

pub fn Craft.rotation(self) -> Rotation {
  rate = @rate()
  Rotation { rate: [rate.x, rate.y, rate.z], attitude: @attitude.parts }
}
