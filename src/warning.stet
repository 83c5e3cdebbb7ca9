// The warning that the wheels need unloading.
import ./cluster { Cluster }
import ./wheel { ticks, ticks_per_rpm }

// The speed at which the warning to unload comes on.
pub type WarningRpm = Int where 1 <= it <= 6000

// Four fifths of the limit.
pub const starting_warning_rpm = 4800

// The warning is on from here whatever its level, so that it comes before a wheel is saturated.
// That takes over 5,999 rpm, and a cycle adds at most 20.
const latest_warning_rpm = 5979

// Sharing keeps the fastest wheel as slow as it can, so a fast wheel means that much is stored, or
// that a wheel failed while it was fast and the others have to keep pace with it.
pub fn needs_unloading(cluster: Cluster, level: WarningRpm) -> Bool {
  claim result == any wheel in cluster.wheels {
    wheel.speed.abs() >= ticks(level) or wheel.speed.abs() >= ticks(5979)
  }

  cluster.wheels.any(wheel => wheel.speed.abs() >= min(level, latest_warning_rpm) * ticks_per_rpm)
}

// A cycle that starts with the warning off leaves no wheel much past its level. And none gets past
// 5,999 rpm, where it's saturated, unless the warning was already on at whatever level it had.
pub spec fn warns_in_time(before: Cluster, after: Cluster, level: WarningRpm) -> Bool {
  is_within_a_cycle = every wheel in after.wheels { wheel.speed.abs() < ticks(level + 21) }
  is_saturated = any wheel in after.wheels { wheel.speed.abs() > ticks(5999) }
  was_on_at_every_level = every other: WarningRpm { needs_unloading(before, other) }
  (needs_unloading(before, level) or is_within_a_cycle)
    and (was_on_at_every_level or not is_saturated)
}
