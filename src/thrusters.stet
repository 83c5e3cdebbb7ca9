// The thrusters, which push the craft against the wheels' momentum while the wheels cancel that
// push, and so slow down.
import ./cluster {
  Cluster, Delivery, can_avoid_drag, can_make, cancels, changes_between, is_balanced, is_friction,
  is_largest, is_scaled, is_unaided, makes,
}
import ./momentum { held_by_working, stopping_torque }
import ./scale { Scale, full_scale, scaled }
import ./sharing { reaction }
import ./torque { Component, FineTorque, Torque, each_axis }

// In µN·m·s.
pub type Fuel = Int where 0 <= it <= 1_000_000_000

pub const starting_fuel = 100_000_000

// About each axis, in µN·m.
const max_thrust = 50_000

// One µN·m·s of fuel gives this many pN·m for a cycle.
const thrust_per_fuel = 10_000_000

// The torque about one axis, in whole µN·m, that would unload the working wheels in one cycle, or
// as near as a thruster comes to it.
spec fn full_thrust(cluster: Cluster, axis: Int) -> Int {
  max(-50_000, min(50_000, -held_by_working(cluster, axis) / 1_000_000))
}

// The sum of the sizes of a thrust's parts, in pN·m.
pub spec fn size_of(thrust: [FineTorque; 3]) -> Int {
  thrust[0].units.abs() + thrust[1].units.abs() + thrust[2].units.abs()
}

// The same, for so many steps of the full thrust.
spec fn size_at(cluster: Cluster, steps: Int) -> Int {
  4 * steps * (
    full_thrust(cluster, 0).abs() + full_thrust(cluster, 1).abs() + full_thrust(cluster, 2).abs()
  )
}

// The fuel for a thrust of this size: 0.1 s times its µN·m, rounded up.
pub spec fn fuel_for(size: Int) -> Int { size.ceil_div(10 * 1_000_000) }

spec fn is_steps_of_full(thrust: [FineTorque; 3], cluster: Cluster, steps: Int) -> Bool {
  every axis in 0..3 { thrust[axis].units == 4 * steps * full_thrust(cluster, axis) }
}

// Whether the thrust is the full thrust times one fraction, in whole steps from 0 to 1.
pub spec fn is_share_of_full(thrust: [FineTorque; 3], cluster: Cluster) -> Bool {
  any steps in 0..=250_000 { is_steps_of_full(thrust, cluster, steps) }
}

// Whether the changes cancel so many steps of the full thrust, on top of `torque` and `drag`.
spec fn makes_room(changes: [Int; 4], cluster: Cluster, steps: Int, delivery: Delivery) -> Bool {
  every axis in 0..3 {
    reaction(changes, axis) + 4 * steps * full_thrust(cluster, axis)
      == delivery.torque[axis].units + delivery.drag[axis].units
  }
}

// Whether no more of the full thrust could have been both paid for and cancelled.
pub spec fn is_strongest(cluster: Cluster, fuel: Int, delivery: Delivery) -> Bool {
  every changes: [Int; 4] {
    every steps in 0..=250_000 {
      if fuel_for(size_at(cluster, steps)) <= fuel
          and can_make(cluster, changes)
          and makes_room(changes, cluster, steps, delivery) {
        size_at(cluster, steps) <= size_of(delivery.thrust)
      }
    }
  }
}

// Runs the wheels for one cycle as Cluster.drive does, and fires as much thrust as they can cancel
// on top of that, and the fuel can pay for.
pub fn drive_and_unload(edit cluster: Cluster, edit fuel: Fuel, command: Torque) -> Delivery {
  spec before = old cluster
  claim can_make(before, changes_between(before, cluster))
  claim every at in 0..4 {
    cluster.wheels[at].has_failed == before.wheels[at].has_failed
  }

  // The command comes first, and is delivered as if there were no thrusters.
  claim is_scaled(result, command) and is_unaided(before, command, result)
  claim is_largest(before, command, result)
  claim result.drag == [0, 0, 0] or is_friction(before, result.drag)
  claim (result.drag == [0, 0, 0]) == can_avoid_drag(before, command)

  claim makes(changes_between(before, cluster), result) and is_balanced(before, cluster, result)
  claim is_share_of_full(result.thrust, before) and is_strongest(before, old fuel, result)
  claim fuel == old fuel - fuel_for(size_of(result.thrust))

  start = copy cluster
  delivery = cluster.drive(command)
  spec alone = changes_between(start, cluster)
  full = thrust_against(start)
  scale = cluster.cancel(full, affordable_scale(full, fuel), start)
  thrust = scaled(full, scale)
  fuel -= total(thrust).ceil_div(thrust_per_fuel)

  // Any thrust that could be paid for and cancelled was open to Cluster.cancel.
  prove is_steps_of_full(thrust, start, scale)
  prove size_of(thrust) == size_at(start, scale)
  prove every changes: [Int; 4] {
    every steps in 0..=250_000 {
      if fuel_for(size_at(start, steps)) <= old fuel
          and can_make(start, changes)
          and makes_room(changes, start, steps, delivery) {
        size_at(start, steps) <= size_of(thrust)
      }
    }
  } by {
    if fuel_for(size_at(start, steps)) <= old fuel
        and can_make(start, changes)
        and makes_room(changes, start, steps, delivery) {
      prove cancels(changes, full, steps, alone)
      prove steps <= scale
    }
  }

  Delivery { ..delivery, thrust }
}

fn thrust_against(cluster: Cluster) -> Torque {
  claim every axis in 0..3 { result[axis] == full_thrust(cluster, axis) }

  stopping = stopping_torque(cluster)
  each_axis(axis => Component((-stopping[axis] / 1_000_000).clamp(-max_thrust, max_thrust)))
}

fn total(thrust: [FineTorque; 3]) -> Int {
  thrust[0].units.abs() + thrust[1].units.abs() + thrust[2].units.abs()
}

// The largest scale of the thrust that the fuel can pay for.
fn affordable_scale(thrust: Torque, fuel: Fuel) -> Scale {
  claim every steps in 0..=250_000 {
    (steps <= result) == (fuel_for(total(scaled(thrust, steps))) <= fuel)
  }

  per_step = total(scaled(thrust, 1))
  if per_step == 0 { full_scale } else { min(full_scale, fuel * thrust_per_fuel / per_step) }
}
