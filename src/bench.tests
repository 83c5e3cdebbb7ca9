import ./protocol { ExternalTorque }
import ./torque { Torque }

// Has all three computers ask for the same torque, and returns the report.
fn Bench.play(edit self, torque: Torque) -> Report {
  command = Command { cycle: @panel.open_cycle, torque }
  for computer in Computer.all { _ = @answer(:computer(computer), :command(command)) }
  @run_cycle_if_due(Clock.monotonic()) else panic("a cycle with three commands is due")
}

fn Bench.push_craft(edit self, torque: Torque) {
  _ = @answer(:operator, :external_torque(ExternalTorque { torque }))
}

test "holding still against a disturbance fills the wheels, and thrusters empty them again" {
  var bench = Bench(1s)
  bench.push_craft([0, 100_000, 0])
  reports = List.filled_by(610, _ => bench.play([0, -100_000, 0]))

  // Each wheel gains 10 rpm a cycle, so the warning comes at cycle 480 and the limit at 600.
  for report in reports {
    expect report.momentum.needs_unloading == (report.cycle >= 480)
    expect report.delivery.scale == if report.cycle <= 600 { 1 } else { 0 }
    expect (report.craft.rate[1].abs() < 1e-9) == (report.cycle <= 600)
  }

  full = reports[609]
  expect full.wheels.all(wheel => wheel.condition == :saturated)
  expect (full.momentum.stored[1] - 6).abs() < 1e-9

  bench.push_craft([0, -100_000, 0])
  for _ in 0..599 { _ = bench.play([0, 100_000, 0]) }
  empty = bench.play([0, 100_000, 0])
  expect empty.wheels.all(wheel => wheel.rpm == 0) and not empty.momentum.needs_unloading
}
