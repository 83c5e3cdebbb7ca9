// Worked examples of saturated and failed wheels, and the helpers by which flights.tests and
// trials.tests drive a Bench too.
import ./delivery { unaided }
import ./helpers { rpms }
import ./protocol { ExternalTorque, WheelChoice }
import ./sharing { WheelIndex }
import ./torque { Torque }

// Has all three computers ask for the same torque, and returns the report.
pub fn play(edit bench: Bench, torque: Torque, unload: Bool = false) -> Report {
  command = Command { cycle: bench.panel.open_cycle, torque, unload }
  for computer in Computer.all { _ = bench.answer(:computer(computer), :command(command)) }
  bench.run_cycle_if_due(Clock.monotonic()) else panic("a cycle with three commands is due")
}

pub fn push_craft(edit bench: Bench, torque: Torque) {
  _ = bench.answer(:operator, :external_torque(ExternalTorque { torque }))
}

pub fn fail_wheel(edit bench: Bench, wheel: WheelIndex) {
  _ = bench.answer(:operator, :fail_wheel(WheelChoice { wheel }))
}

pub fn status_of(bench: Bench) -> Status { bench.status() }

// In ticks, which a report rounds.
pub fn speeds_of(bench: Bench) -> List<Int> { bench.cluster.wheels.map(wheel => Int(wheel.speed)) }

// Fills the wheels with a steady torque, and fails one of them halfway.
fn saturated_by(torque: Torque, failing: WheelIndex) -> Bench {
  var bench = Bench(1s)
  for _ in 0..300 { _ = play(edit bench, torque) }
  fail_wheel(edit bench, failing)
  for _ in 0..300 { _ = play(edit bench, torque) }
  bench
}

// Wheels 0 and 2 coast from 1,000 rpm, in opposite directions.
fn with_two_failed() -> Bench {
  var bench = Bench(1s)
  for _ in 0..100 { _ = play(edit bench, [100_000, 0, 0]) }
  fail_wheel(edit bench, 0)
  fail_wheel(edit bench, 2)
  bench
}

test "holding still against a disturbance fills the wheels, and its opposite empties them" {
  var bench = Bench(1s)
  push_craft(edit bench, [0, 100_000, 0])
  reports = List.filled_by(610, _ => play(edit bench, [0, -100_000, 0]))

  // Each wheel gains 10 rpm a cycle, so the warning comes at cycle 480 and the limit at 600.
  for report in reports {
    expect report.momentum.needs_unloading == (report.cycle >= 480)
    expect report.delivery.scale == if report.cycle <= 600 { 1 } else { 0 }
    expect (report.craft.rate[1].abs() < 1e-9) == (report.cycle <= 600)
  }

  full = reports[609]
  expect full.wheels.all(wheel => wheel.condition == :saturated)
  expect (full.momentum.stored[1] - 6).abs() < 1e-9

  push_craft(edit bench, [0, -100_000, 0])
  for _ in 0..599 { _ = play(edit bench, [0, 100_000, 0]) }
  empty = play(edit bench, [0, 100_000, 0])
  expect empty.wheels.all(wheel => wheel.rpm == 0) and not empty.momentum.needs_unloading
}

test "backing out of saturation with a failed wheel has no drag" {
  var bench = saturated_by([100_000, 0, 0], failing: 0)
  expect rpms(status_of(bench).wheels) == [-2852.220, -2922.601, 5999.999, 5999.999]
  expect play(edit bench, [-5000, 0, 0]).delivery
    == unaided(scale: 1, torque: [-5000, 0, 0], drag: [0, 0, 0])
  expect rpms(status_of(bench).wheels) == [-2851.735, -2922.116, 5999.485, 5999.485]
}

test "backing out has no drag with another wheel failed, and a torque on every axis" {
  var bench = saturated_by([0, -100_000, 0], failing: 2)
  expect play(edit bench, [1000, 20_000, -3000]).delivery
    == unaided(scale: 1, torque: [1000, 20_000, -3000], drag: [0, 0, 0])
  expect rpms(status_of(bench).wheels) == [2922.516, -5996.685, 2851.735, -5995.885]
}

test "backing out too hard is scaled down, and has no drag" {
  var bench = saturated_by([100_000, 0, 0], failing: 0)
  expect play(edit bench, [-600_000, 0, 0]).delivery
    == unaided(scale: 0.177376, torque: [-106_425.6, 0, 0], drag: [0, 0, 0])
  expect rpms(status_of(bench).wheels) == [-2851.735, -2922.116, 5979.200, 5979.200]
}

test "a smaller scale with no drag is chosen over a larger one with drag" {
  // Wheel 1's motor could give 0.170768 of this if it didn't also have to follow wheel 0.
  var bench = saturated_by([100_000, 0, 0], failing: 0)
  delivery = play(edit bench, [-400_000, 300_000, 300_000]).delivery
  expect delivery.scale == 0.166724 and delivery.drag == [0, 0, 0]
}

test "backing out gently has drag only until the wheels have room to cancel it" {
  var bench = saturated_by([100_000, 0, 0], failing: 0)
  expect play(edit bench, [-2000, 0, 0]).delivery
    == unaided(scale: 1, torque: [-2000, 0, 0], drag: [-1213.055097; 3])
  expect rpms(status_of(bench).wheels) == [-2851.735, -2922.601, 5999.599, 5999.599]
  expect play(edit bench, [-2000, 0, 0]).delivery
    == unaided(scale: 1, torque: [-2000, 0, 0], drag: [0, 0, 0])
  expect rpms(status_of(bench).wheels) == [-2851.249, -2922.116, 5999.685, 5999.685]
}

test "saturated wheels that hold still or push on can't cancel a failed wheel's friction" {
  var bench = saturated_by([100_000, 0, 0], failing: 0)
  expect play(edit bench, [0, 0, 0]).delivery
    == unaided(scale: 1, torque: [0, 0, 0], drag: [-1213.055097; 3])
  expect play(edit bench, [100_000, 0, 0]).delivery
    == unaided(scale: 0, torque: [0, 0, 0], drag: [-1212.933791; 3])
}

test "two failed wheels drag, and a command isn't bent into the plane of the others" {
  var bench = with_two_failed()
  expect play(edit bench, [0, 50_000, 0]).delivery
    == unaided(scale: 1, torque: [0, 50_000, 0], drag: [-1500, 0, -1500])
  expect play(edit bench, [0, 50_000, 1]).delivery
    == unaided(scale: 0, torque: [0, 0, 0], drag: [-1499.85, 0, -1499.85])
}

test "a command outside that plane is delivered if the friction is exactly what it lacks" {
  // The friction is the part outside the plane at a scale of 1, of 1/2, and of 3/7, which isn't a
  // whole number of steps.
  (z, expected) = each(
    (-3000, unaided(scale: 1, torque: [0, 50_000, -3000], drag: [0, 0, 0])),
    (-6000, unaided(scale: 0.5, torque: [0, 25_000, -3000], drag: [0, 0, 0])),
    (-7000, unaided(scale: 0, torque: [0, 0, 0], drag: [-1500, 0, -1500])),
  )
  var bench = with_two_failed()
  expect play(edit bench, [0, 50_000, z]).delivery == expected
}
