import ./helpers { rpms }
import ./scale { full_scale }
import ./wheel { max_speed, ticks_per_rpm }

const no_drag: [FineTorque; 3] = [0, 0, 0]

pub fn spinning_at(speeds: [Int; 4]) -> Cluster {
  Cluster { wheels: each_wheel(at => Wheel { speed: speeds[at] * ticks_per_rpm }) }
}

pub fn at_rest_but_for(at: WheelIndex, wheel: Wheel) -> Cluster {
  var cluster = Cluster {}
  cluster.wheels[at] = wheel
  cluster
}

test "the wheels turn against the craft, and their motors make up for friction" {
  var cluster = Cluster {}
  for _ in 0..100 {
    expect cluster.drive([40_000, 0, 0])
      == Delivery { scale: 1, torque: [40_000, 0, 0], drag: no_drag }
  }

  _ = cluster.drive([0, 0, 0])
  expect rpms(cluster.readings()) == [-400, -400, 400, 400]
}

test "saturated wheels deliver nothing more that way, but can still go back" {
  var cluster = Cluster {}
  for _ in 0..400 { _ = cluster.drive([0, 0, 200_000]) }
  expect cluster.wheels.all(wheel => max_speed - wheel.speed.abs() < ticks_per_rpm)
  expect cluster.drive([1000, 0, 200_000]).scale == 0
  expect cluster.drive([0, 0, -200_000]).scale == 1
}

test "three wheels deliver a command and cancel the friction of a fourth that has failed" {
  var cluster = spinning_at([3000, 3000, -3000, -3000])
  cluster.set_failed(0, true)
  expect cluster.drive([0, 5000, 0]) == Delivery { scale: 1, torque: [0, 5000, 0], drag: no_drag }
  expect cluster.wheels[0].speed == 3000 * ticks_per_rpm - ticks_per_rpm / 2
}

test "friction that the working wheels can't cancel is reported as drag" {
  var cluster = spinning_at([3000, 0, 0, -6000])
  cluster.set_failed(0, true)
  expect cluster.drive([0, 0, 0]).drag == [1250, 1250, 1250]
}

test "with every wheel failed, they all coast to a stop" {
  var cluster = spinning_at([30, -20, 10, 0])
  for at in 0..4 { cluster.set_failed(at, true) }
  for _ in 0..200 { expect cluster.drive([1, 2, 3]).scale == 0 }
  expect cluster.wheels.all(wheel => wheel.speed == 0)
}

test "the wheels cancel a thrust with what their motors have left after the command" {
  // Each motor has 20 rpm, and friction helps it by 0.3. The command takes 18 of that.
  start = spinning_at([1000, 1000, -1000, -1000])
  var cluster = copy start
  _ = cluster.drive([180_000, 0, 0])
  expect cluster.cancel([-46_000, 0, 0], full_scale, start) == full_scale / 2
  expect rpms(cluster.readings()) == [979.7, 979.7, -979.7, -979.7]
}

test "a thrust can use the motors' room that a command the other way has made" {
  start = spinning_at([1000, 1000, -1000, -1000])
  var cluster = copy start
  expect cluster.drive([-300_000, 0, 0]).scale < 1
  expect cluster.cancel([-50_000, 0, 0], full_scale, start) == full_scale
}

test "a failed wheel coasts only once in a cycle with a thrust" {
  var start = spinning_at([3000, 3000, -3000, -3000])
  start.set_failed(0, true)
  var cluster = copy start
  _ = cluster.drive([0, 0, 0])
  expect cluster.cancel([-50_000, 0, 0], full_scale / 5, start) == full_scale / 5
  expect rpms(cluster.readings()) == [2999.5, 2999.5, -2998.5, -2998.5]
}
