// How much momentum the wheels hold, and how much of that the thrusters could unload.
import vectors { vec3 }
import ./cluster { Cluster }
import ./craft { cycle_seconds }
import ./motion { Vector }
import ./sharing { along_axes, each_wheel, reaction }
import ./wheel { Wheel }

// The momentum that the wheels hold, in N·m·s about the craft's axes.
pub fn stored_momentum(cluster: Cluster) -> Vector {
  claim is_stored([result.x, result.y, result.z], cluster)

  in_si_units(along_axes(each_wheel(at => cluster.wheels[at].speed)))
}

// The momentum of the wheels that haven't failed, in N·m·s about the craft's axes.
pub fn unloadable_momentum(cluster: Cluster) -> Vector {
  claim is_unloadable([result.x, result.y, result.z], cluster)
  claim if every wheel in cluster.wheels { not wheel.has_failed } {
    identical(result, stored_momentum(cluster))
  }

  in_si_units(stopping_torque(cluster))
}

// The torque on the craft, in pN·m, that would stop the wheels that haven't failed in one cycle.
pub fn stopping_torque(cluster: Cluster) -> [Int; 3] {
  claim every axis in 0..3 { result[axis] == held_by_working(cluster, axis) }

  wheels = cluster.wheels
  along_axes(each_wheel(at => if wheels[at].has_failed { 0 } else { wheels[at].speed }))
}

// The momentum, in N·m·s, that a torque in pN·m gives in one cycle.
fn in_si_units(torque: [Int; 3]) -> Vector {
  vec3(F64(torque[0]), F64(torque[1]), F64(torque[2])) * (cycle_seconds / 1e12)
}

// What the wheels hold about one axis: the torque on the craft, in pN·m, that would stop them all
// in one cycle.
pub spec fn held(cluster: Cluster, axis: Int) -> Int {
  [w0, w1, w2, w3] = cluster.wheels
  reaction([-w0.speed, -w1.speed, -w2.speed, -w3.speed]).about(axis)
}

// Whether `stored` is that in N·m·s, apart from rounding. A cycle is 0.1 s.
pub spec fn is_stored(stored: [F64; 3], cluster: Cluster) -> Bool {
  every axis in 0..3 {
    (stored[axis] - F64(held(cluster, axis)) / 1e13).abs() <= 1e-14
  }
}

spec fn working_speed(wheel: Wheel) -> Int {
  if wheel.has_failed { 0 } else { wheel.speed }
}

// The part of `held` that's in the wheels that haven't failed.
pub spec fn held_by_working(cluster: Cluster, axis: Int) -> Int {
  [w0, w1, w2, w3] = cluster.wheels
  reaction([-working_speed(w0), -working_speed(w1), -working_speed(w2), -working_speed(w3)])
    .about(axis)
}

// Whether `unloadable` is that in N·m·s, apart from rounding.
pub spec fn is_unloadable(unloadable: [F64; 3], cluster: Cluster) -> Bool {
  every axis in 0..3 {
    (unloadable[axis] - F64(held_by_working(cluster, axis)) / 1e13).abs() <= 1e-14
  }
}
