import vectors { vec3 }
import extra/space { Quat }
import /test/near { is_near }

const no_thrust: [FineTorque; 3] = [0, 0, 0]

test "a steady torque turns the craft by half its acceleration times the time squared" {
  // The wheels take up -0.08 N·m about z for 10 s, so the craft gains 0.01 rad/s each second.
  var craft = Craft {}
  for cycle in 1..=100 { craft.advance(vec3(0, 0, -0.008 * F64(cycle)), no_thrust) }
  expect is_near(craft.rotation().rate, [0, 0, 0.1])
  expect is_near(craft.rotation().attitude, [0, 0, F64(0.25).sin(), F64(0.25).cos()])
}

test "the craft stops when the wheels do" {
  var craft = Craft {}
  for _ in 0..50 { craft.advance(vec3(1, -2, 3), no_thrust) }
  expect is_near(craft.rotation().rate, [-1.0 / 12, 0.2, -0.375])
  craft.advance(Vec3.zero(), no_thrust)
  expect craft.rotation().rate == [0, 0, 0]
}

// Euler's equations in the craft's own axes, which is not how Craft goes about it.
fn rate_by_eulers_equations(start: Vector, wheels: Vector, seconds: Int) -> Vector {
  var rate = start
  moments: Vector = vec3(12, 10, 8)
  for _ in 0..seconds * 10_000 {
    rate -= rate.cross(rate * moments + wheels) / moments * 0.0001
  }

  rate
}

test "a craft with spinning wheels wobbles as Euler's equations say" {
  var craft = Craft {
    motion: Motion { total_momentum: vec3(0.6, 0.3, 4), wheel_momentum: vec3(0, 0, 4) },
  }

  for _ in 0..100 { craft.advance(vec3(0, 0, 4), no_thrust) }
  expected = rate_by_eulers_equations(vec3(0.05, 0.03, 0), vec3(0, 0, 4), 10)
  expect expected.x < 0
  expect is_near(craft.rotation().rate, [expected.x, expected.y, expected.z], 1e-5)
}

test "an external torque acts about the craft's own axes, wherever it points" {
  var craft = Craft { motion: Motion { attitude: Quat.from_rotation_vector(vec3(1.0, 2, 0)) } }
  craft.set_external_torque([0, 0, 80_000])
  for _ in 0..100 { craft.advance(Vec3.zero(), no_thrust) }
  expect is_near(craft.rotation().rate, [0, 0, 0.1])
}

test "a thrust adds to the external torque, about the craft's own axes, for its cycle only" {
  var craft = Craft { motion: Motion { attitude: Quat.from_rotation_vector(vec3(1.0, 2, 0)) } }
  craft.set_external_torque([0, 0, 80_000])
  craft.advance(Vec3.zero(), thrust: [0, 0, 40_000])
  expect is_near(craft.rotation().rate, [0, 0, 0.0015])
  craft.advance(Vec3.zero(), no_thrust)
  expect is_near(craft.rotation().rate, [0, 0, 0.0025])
}

test "a craft that tumbles too fast to follow still has a finite rotation" {
  var craft = Craft { motion: Motion { total_momentum: vec3(1e12, -1e12, 1e12) } }
  craft.set_external_torque([10_000_000, -10_000_000, 10_000_000])
  for _ in 0..100 { craft.advance(vec3(6, 0, 0), no_thrust) }
  Rotation { rate, attitude } = craft.rotation()
  expect rate.all(value => value.abs() < 1e12)
  expect is_near([attitude.sum(part => part * part)], [1])
}
