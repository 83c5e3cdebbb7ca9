// The warning that the wheels need unloading.
import ./cluster { Cluster }
import ./wheel { ticks, ticks_per_rpm }

// The speed at which the warning to unload comes on.
pub type WarningRpm = Int where 1 <= it <= 6000

// Four fifths of the limit.
pub const starting_warning_rpm = 4800

// The warning is on from here whatever its level, so that it comes before a wheel is saturated.
// That takes over 5,999 rpm, and a cycle adds at most 20.
const latest_warning_rpm = 5979

// Sharing keeps the fastest wheel as slow as it can, so a fast wheel means that much is stored, or
// that a wheel failed while it was fast and the others have to keep pace with it.
pub fn needs_unloading(cluster: Cluster, level: WarningRpm) -> Bool {
  claim result == any wheel in cluster.wheels {
    wheel.speed.abs() >= ticks(level) or wheel.speed.abs() >= ticks(5979)
  }

  cluster.wheels.any(wheel => wheel.speed.abs() >= min(level, latest_warning_rpm) * ticks_per_rpm)
}
