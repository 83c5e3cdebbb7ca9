import ./cluster { at_rest_but_for, spinning_at }
import ./delivery { drive }
import ./wheel { Wheel, max_speed }

test "unloading is needed from the level on, either way, on any wheel" {
  level: WarningRpm = each(1, 2000, 4800, 5978, 5979)
  expect not needs_unloading(spinning_at([level - 1, 1 - level, level - 1, 1 - level]), level)
  expect needs_unloading(spinning_at([level, 0, 0, 0]), level)
  expect needs_unloading(spinning_at([0, 0, 0, -level]), level)
}

test "at any higher level, unloading is needed from 5,979 rpm, either way, failed or not" {
  level: WarningRpm = each(5980, 5981, 5990, 6000)
  (at, way, has_failed) = (each(0..4), each(1, -1), each(false, true))
  speed = way * 5979 * ticks_per_rpm
  expect needs_unloading(at_rest_but_for(at, Wheel { speed, has_failed }), level)
  expect not needs_unloading(at_rest_but_for(at, Wheel { speed: speed - way, has_failed }), level)
}

test "the warning stays on for wheels that stop a hair short of the highest level" {
  var cluster = Cluster()
  for _ in 0..400 { _ = drive(edit cluster, [0, 0, 199_999]) }
  expect cluster.wheels.all(wheel => wheel.is_saturated() and wheel.speed.abs() < max_speed)
  expect needs_unloading(cluster, 6000)
}
