import ./cluster { spinning_at }
import ./helpers { rpms }
import ./thrusters { starting_fuel }
import ./wheel { max_speed, ticks_per_rpm }

// Runs a cycle that doesn't unload.
pub fn drive(edit cluster: Cluster, command: Torque) -> Delivery {
  var fuel: Fuel = starting_fuel
  deliver(edit cluster, edit fuel, command, unload: false)
}

// A delivery by the wheels alone.
pub fn unaided(scale: Fraction, torque: [FineTorque; 3], drag: [FineTorque; 3]) -> Delivery {
  Delivery { scale, torque, drag, thrust: [0, 0, 0] }
}

test "the wheels turn against the craft, and their motors make up for friction" {
  var cluster = Cluster()
  for _ in 0..100 {
    expect drive(edit cluster, [40_000, 0, 0])
      == unaided(scale: 1, torque: [40_000, 0, 0], drag: [0, 0, 0])
  }

  _ = drive(edit cluster, [0, 0, 0])
  expect rpms(cluster.readings()) == [-400, -400, 400, 400]
}

test "saturated wheels deliver nothing more that way, but can still go back" {
  var cluster = Cluster()
  for _ in 0..400 { _ = drive(edit cluster, [0, 0, 200_000]) }
  expect cluster.wheels.all(wheel => max_speed - wheel.speed.abs() < ticks_per_rpm)
  expect drive(edit cluster, [1000, 0, 200_000]).scale == 0
  expect drive(edit cluster, [0, 0, -200_000]).scale == 1
}

test "three wheels deliver a command and cancel the friction of a fourth that has failed" {
  var cluster = spinning_at([3000, 3000, -3000, -3000])
  cluster.set_failed(0, true)
  expect drive(edit cluster, [0, 5000, 0])
    == unaided(scale: 1, torque: [0, 5000, 0], drag: [0, 0, 0])
  expect cluster.wheels[0].speed == 3000 * ticks_per_rpm - ticks_per_rpm / 2
}

test "friction that the working wheels can't cancel is reported as drag" {
  var cluster = spinning_at([3000, 0, 0, -6000])
  cluster.set_failed(0, true)
  expect drive(edit cluster, [0, 0, 0]).drag == [1250, 1250, 1250]
}

test "with every wheel failed, they all coast to a stop" {
  var cluster = spinning_at([30, -20, 10, 0])
  for at in 0..4 { cluster.set_failed(at, true) }
  for _ in 0..200 { expect drive(edit cluster, [1, 2, 3]).scale == 0 }
  expect cluster.wheels.all(wheel => wheel.speed == 0)
}
