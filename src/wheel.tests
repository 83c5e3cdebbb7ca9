const rpm = ticks_per_rpm

test "friction grows with speed, and stops a slow wheel dead" {
  expect Wheel {}.coasting() == 0
  expect Wheel { speed: 7 }.coasting() == -7
  expect Wheel { speed: 3000 * rpm }.coasting() == -rpm / 2
  expect Wheel { speed: -6000 * rpm }.coasting() == rpm * 4 / 5
}

test "friction works against speeding up, and helps in slowing down" {
  expect Wheel { speed: 3000 * rpm }.reach() == Reach { low: -rpm * 41 / 2, high: rpm * 39 / 2 }
}

test "a wheel at its limit can hold its speed or slow down" {
  expect Wheel { speed: 6000 * rpm }.reach() == Reach { low: -rpm * 104 / 5, high: 0 }
}

test "a reading has the speed in rpm, and the wheel's condition" {
  expect Wheel { speed: -rpm * 3 / 2 }.reading() == Reading { rpm: -1.5, condition: :working }
  expect Wheel { speed: 5999 * rpm }.reading().condition == :working
  expect Wheel { speed: -5999 * rpm - 1 }.reading().condition == :saturated
  expect Wheel { speed: 6000 * rpm, has_failed: true }.reading().condition == :failed
}
