import ./helpers { rpms }
import ./scale { full_scale }
import ./wheel { ticks_per_rpm }

pub fn spinning_at(speeds: [Int; 4]) -> Cluster {
  Cluster { wheels: each_wheel(at => Wheel { speed: speeds[at] * ticks_per_rpm }) }
}

pub fn at_rest_but_for(at: WheelIndex, wheel: Wheel) -> Cluster {
  var cluster = Cluster {}
  cluster.wheels[at] = wheel
  cluster
}

// Runs a cycle in which the wheels cancel a thrust on top of the command, and returns how much of
// it.
fn Cluster.cancel(edit self, thrust: Torque, limit: Scale, command: Torque) -> Scale {
  share = @plan_to_cancel(thrust, limit, @plan(command).changes)
  @change_speeds(share.changes)
  share.scale
}

test "the wheels cancel a thrust with what their motors have left after the command" {
  // Each motor has 20 rpm, and friction helps it by 0.3. The command takes 18 of that.
  var cluster = spinning_at([1000, 1000, -1000, -1000])
  expect cluster.cancel([-46_000, 0, 0], full_scale, command: [180_000, 0, 0]) == full_scale / 2
  expect rpms(cluster.readings()) == [979.7, 979.7, -979.7, -979.7]
}

test "a thrust can use the motors' room that a command the other way has made" {
  var cluster = spinning_at([1000, 1000, -1000, -1000])
  expect cluster.plan([-300_000, 0, 0]).scale < full_scale
  expect cluster.cancel([-50_000, 0, 0], full_scale, command: [-300_000, 0, 0]) == full_scale
}

test "a failed wheel coasts only once in a cycle with a thrust" {
  var cluster = spinning_at([3000, 3000, -3000, -3000])
  cluster.set_failed(0, true)
  expect cluster.cancel([-50_000, 0, 0], full_scale / 5, command: [0, 0, 0]) == full_scale / 5
  expect rpms(cluster.readings()) == [2999.5, 2999.5, -2998.5, -2998.5]
}
