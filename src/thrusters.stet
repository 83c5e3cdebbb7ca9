// The thrusters, which push the craft against the wheels' momentum while the wheels cancel that
// push, and so slow down.
import ./cluster { Cluster, can_exert, is_within_limits, spares_the_fastest }
import ./momentum { held_by_working, stopping_torque }
import ./scale { Scale, at_scale, full_scale, scaled }
import ./sharing { reaction }
import ./torque { Component, ExactTorque, FineTorque, Torque, each_axis, exact }
import ./wheel { Change }

// In µN·m·s.
pub type Fuel = Int where 0 <= it <= 1_000_000_000

pub const starting_fuel = 100_000_000

// About each axis, in µN·m.
const max_thrust = 50_000

// One µN·m·s of fuel gives this many pN·m for a cycle.
const thrust_per_fuel = 10_000_000

// A cycle's thrust, with the changes in the wheels' speeds and the fuel that go with it.
pub data Burn { thrust: [FineTorque; 3], changes: [Change; 4], fuel_used: Fuel }

// Plans as much thrust as the fuel can pay for, and the wheels can cancel on top of what's planned.
pub fn plan_burn(cluster: Cluster, fuel: Fuel, planned: [Change; 4]) -> Burn {
  proved require is_within_limits(cluster, planned)
  claim is_within_limits(cluster, result.changes) and spares_the_fastest(cluster, result.changes)
  claim reaction(result.changes) == reaction(planned).minus(exact(result.thrust))
  claim is_strongest_thrust(exact(result.thrust), cluster, fuel, reaction(planned))
  claim only_unloads(exact(result.thrust), cluster)
  claim result.fuel_used == fuel_for(exact(result.thrust)) and result.fuel_used <= fuel

  full = thrust_against(cluster)
  share = cluster.plan_to_cancel(full, affordable_scale(full, fuel), planned)

  // A smaller scale is a weaker thrust, and no scale gives more than the full thrust.
  spec thrust = at_scale(full, share.scale)
  prove every scale in 0..=share.scale { size_of(at_scale(full, scale)) <= size_of(thrust) }
  prove every axis in 0..3 {
    spec whole = 1_000_000 * full[axis]
    min(0, whole) <= thrust.about(axis) <= max(0, whole)
  }

  Burn {
    thrust: scaled(full, share.scale),
    changes: share.changes,
    fuel_used: total(full, share.scale).ceil_div(thrust_per_fuel),
  }
}

fn thrust_against(cluster: Cluster) -> Torque {
  claim result == full_thrust(cluster)

  stopping = stopping_torque(cluster)
  each_axis(axis => Component((-stopping[axis] / 1_000_000).clamp(-max_thrust, max_thrust)))
}

// The largest scale of the thrust that the fuel can pay for.
fn affordable_scale(thrust: Torque, fuel: Fuel) -> Scale {
  claim every scale in 0..=250_000 {
    (scale <= result) == (fuel_for(at_scale(thrust, scale)) <= fuel)
  }

  per_step = total(thrust, 1)
  if per_step == 0 { full_scale } else { min(full_scale, fuel * thrust_per_fuel / per_step) }
}

// The sum of the sizes of a thrust's parts at this scale, in pN·m.
fn total(thrust: Torque, scale: Scale) -> Int {
  claim result == size_of(at_scale(thrust, scale))

  [x, y, z] = scaled(thrust, scale)
  x.units.abs() + y.units.abs() + z.units.abs()
}

// The torque, in whole µN·m, that would unload the working wheels in one cycle, or as near as the
// thrusters come to it.
spec fn full_thrust(cluster: Cluster) -> [Int; 3] {
  [full_thrust_about(cluster, 0), full_thrust_about(cluster, 1), full_thrust_about(cluster, 2)]
}

spec fn full_thrust_about(cluster: Cluster, axis: Int) -> Int {
  max(-50_000, min(50_000, -held_by_working(cluster, axis) / 1_000_000))
}

spec fn size_of(thrust: ExactTorque) -> Int { thrust.x.abs() + thrust.y.abs() + thrust.z.abs() }

// The fuel for a thrust: 0.1 s times the sizes of its parts in µN·m, rounded up.
pub spec fn fuel_for(thrust: ExactTorque) -> Int { size_of(thrust).ceil_div(10 * 1_000_000) }

// Whether the thrust is the full thrust at one scale, and no stronger one could have been both paid
// for and cancelled, in a cycle in which the craft is to feel `felt`.
pub spec fn is_strongest_thrust(
  thrust: ExactTorque,
  cluster: Cluster,
  fuel: Int,
  felt: ExactTorque,
) -> Bool {
  full = full_thrust(cluster)
  (any scale in 0..=250_000 { thrust == at_scale(full, scale) }) and every scale in 0..=250_000 {
    spec other = at_scale(full, scale)
    if fuel_for(other) <= fuel and can_exert(cluster, felt.minus(other)) {
      size_of(other) <= size_of(thrust)
    }
  }
}

// Whether the thrust neither adds to what the working wheels hold about any axis, nor takes away
// more than that.
pub spec fn only_unloads(thrust: ExactTorque, cluster: Cluster) -> Bool {
  every axis in 0..3 {
    spec load = held_by_working(cluster, axis)
    min(0, -load) <= thrust.about(axis) <= max(0, -load)
  }
}
