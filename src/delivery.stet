// Carries out a vote with the wheels and the thrusters, and says what that did to the craft.
import json { Json }
import ./cluster {
  Cluster, changes_between, drags_only_if_it_must, is_largest_scale, is_within_limits,
  spares_the_fastest,
}
import ./scale { Fraction, as_fraction, at_scale, is_fraction_of, scaled }
import ./sharing { reaction }
import ./thrusters { Burn, Fuel, fuel_for, is_strongest_thrust, only_unloads, plan_burn }
import ./torque { ExactTorque, FineTorque, Torque, exact }

// What was done to the craft in one cycle, which is `torque` plus `drag`.
pub data Delivery {
  scale: Fraction,
  torque: [FineTorque; 3],  // the command times `scale`
  drag: [FineTorque; 3],    // the friction of failed wheels, when the others can't cancel it
  thrust: [FineTorque; 3],  // from the thrusters, which the wheels cancel
}

pub Delivery is Json

// Runs the wheels and the thrusters for one cycle. The command comes first, and is delivered as if
// there were no thrusters.
pub fn deliver(edit cluster: Cluster, edit fuel: Fuel, command: Torque, unload: Bool) -> Delivery {
  claim keeps_wheels_within_limits(old cluster, cluster)
  claim gives_most_of_command(result, old cluster, command)
  claim wheels_match_delivery(result, old cluster, cluster)
  claim thrusts_as_asked(result, old cluster, old fuel, unload)
  claim pays_for_thrust(result, old fuel, fuel)

  plan = cluster.plan(command)
  burn = if unload {
    plan_burn(cluster, fuel, plan.changes)
  } else {
    Burn { thrust: [0, 0, 0], changes: plan.changes, fuel_used: 0 }
  }

  cluster.change_speeds(burn.changes)
  fuel -= burn.fuel_used
  Delivery {
    scale: as_fraction(plan.scale),
    torque: scaled(command, plan.scale),
    drag: plan.drag,
    thrust: burn.thrust,
  }
}

// No wheel passes its motor's limit or its speed limit, and none fails or is repaired.
pub spec fn keeps_wheels_within_limits(before: Cluster, after: Cluster) -> Bool {
  is_within_limits(before, changes_between(before, after))
    and every at in 0..4 { after.wheels[at].has_failed == before.wheels[at].has_failed }
}

// `torque` is the command at the largest scale that the wheels alone could give, with drag only if
// no scale avoids it.
pub spec fn gives_most_of_command(delivery: Delivery, before: Cluster, command: Torque) -> Bool {
  drags_only_if_it_must(before, command, delivery.drag) and any scale in 0..=250_000 {
    is_fraction_of(delivery.scale, scale)
      and exact(delivery.torque) == at_scale(command, scale)
      and is_largest_scale(before, command, scale, delivery.drag)
  }
}

// The wheels give the craft exactly `torque` plus `drag` less `thrust`, and so give up that much
// momentum. They do it in the way that leaves the fastest wheel slowest.
pub spec fn wheels_match_delivery(delivery: Delivery, before: Cluster, after: Cluster) -> Bool {
  changes = changes_between(before, after)
  reaction(changes) == felt(delivery).minus(exact(delivery.thrust))
    and spares_the_fastest(before, changes)
}

// Unloading fires as much of the full thrust as it can, and nothing else fires any. No thrust makes
// the wheels' load worse.
pub spec fn thrusts_as_asked(delivery: Delivery, before: Cluster, fuel: Int, unload: Bool) -> Bool {
  thrust = exact(delivery.thrust)
  only_unloads(thrust, before)
    and if unload {
      is_strongest_thrust(thrust, before, fuel, felt(delivery))
    } else {
      delivery.thrust == [0, 0, 0]
    }
}

// The thrust costs exactly its fuel. So none is free, and no fuel is lost without one.
pub spec fn pays_for_thrust(delivery: Delivery, fuel_before: Int, fuel_after: Int) -> Bool {
  fuel_after == fuel_before - fuel_for(exact(delivery.thrust))
    and 0 <= fuel_after <= fuel_before
    and (fuel_after == fuel_before) == (delivery.thrust == [0, 0, 0])
}

spec fn felt(delivery: Delivery) -> ExactTorque {
  exact(delivery.torque).plus(exact(delivery.drag))
}
