// The craft's motion over whole flights, against Euler's equations.
import /test/near { is_near }
import ./bench { Bench, fail_wheel, play, push_craft, status_of }
import ./helpers { Effort, torque_for }
import ./model { Course }
import ./protocol { Report }
import ./sharing { WheelIndex }
import ./torque { Torque, no_torque }

// Has the computers ask for the same up to the `last` cycle, and returns that one's report.
fn play_until(
  edit bench: Bench,
  last: Int,
  torque: Torque = no_torque,
  unload: Bool = false,
) -> Report {
  while status_of(bench).open_cycle < last { _ = play(edit bench, torque, unload) }
  play(edit bench, torque, unload)
}

fn push_until(edit bench: Bench, last: Int, torque: Torque) {
  push_craft(edit bench, torque)
  _ = play_until(edit bench, last)
  push_craft(edit bench, no_torque)
}

// The true values are from Euler's equations, rounded to four places.
fn expect_motion(report: Report, rate: [F64; 3], attitude: [F64; 4]) {
  expect is_near(report.craft.rate, rate, 1e-4)
  expect is_near(report.craft.attitude, attitude, 1e-4)
}

test "a tumble near the z axis stays on its true path" {
  var bench = Bench(1s)
  push_until(edit bench, 65, [0, 10_000_000, 10_000_000])
  expect_motion(
    play_until(edit bench, 600),
    [-1.4572, 0.1988, 8.5928],
    [-0.0677, -0.2704, -0.8307, 0.4819],
  )
  expect_motion(
    play_until(edit bench, 3000),
    [-0.7775, -1.9197, 8.4591],
    [0.4632, -0.0174, 0.2259, -0.8568],
  )
  expect_motion(
    play_until(edit bench, 6000),
    [1.0437, -1.5879, 8.5020],
    [-0.4550, -0.0564, 0.1140, 0.8814],
  )
}

test "a tumble near the x axis stays on its true path" {
  var bench = Bench(1s)
  push_until(edit bench, 90, [10_000_000, 3_000_000, 3_000_000])
  expect_motion(
    play_until(edit bench, 6000),
    [7.2938, 1.2026, 0.4612],
    [0.4633, -0.0258, 0.1560, 0.8720],
  )
}

test "a tumble stays on its true path while the wheels are unloaded" {
  var bench = Bench(1s)
  _ = play_until(edit bench, 300, [-100_000, 0, 0])
  push_until(edit bench, 360, [0, 10_000_000, 10_000_000])
  report = play_until(edit bench, 3000, unload: true)
  expect_motion(report, [0.8227, 0.7778, 7.9636], [0.3081, -0.6865, 0.6274, 0.2005])
}

test "unloading adds no net torque, but changes the path of a turning craft" {
  (unload, rate) = each((false, [0.2083, 0.1750, 0.1250]), (true, [0.1965, 0.2043, -0.0943]))
  var bench = Bench(1s)
  _ = play_until(edit bench, 250, [100_000, 70_000, 40_000])
  reports = List.filled_by(350, _ => play(edit bench, no_torque, unload))
  for report in reports {
    expect report.delivery.torque == [0, 0, 0] and report.delivery.drag == [0, 0, 0]
  }

  expect is_near(reports[349].craft.rate, rate, 1e-4)
}

type NewtonMeters = Int where -10 <= it <= 10

// A part of a flight. The operator pushes the craft for the first 100 cycles, but only while it's
// well within 10 rad/s, and the computers ask for the same all the way through.
data Leg { push: [NewtonMeters; 3], efforts: [Effort; 3], unload: Bool, failing: WheelIndex? }

test "over 6,000 cycles, the craft stays within 0.1° and 0.005 rad/s of its true path" (
  legs: [Leg; 3],
) {
  var bench = Bench(1s), course = Course {}
  for leg in legs {
    if leg.failing is some(wheel) { fail_wheel(edit bench, wheel) }
    for cycle in 0..2000 {
      size = if cycle < 100 and course.body.rate.length() < 9.3 { 1_000_000 } else { 0 }
      push: Torque = [size * leg.push[0], size * leg.push[1], size * leg.push[2]]
      push_craft(edit bench, push)
      course.check_cycle(play(edit bench, torque_for(leg.efforts), leg.unload), push)
      if course.is_excepted { return }
    }
  }
}
