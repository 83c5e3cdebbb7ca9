import /test/near { is_near }
import ./cluster { Delivery }
import ./helpers { Slip, rpms }
import ./model { Body, Course, Voting, Wheels }
import ./protocol { ComputerChoice, ExternalTorque, FuelAmount, WarningLevel, WheelChoice }
import ./sharing { WheelIndex }
import ./torque { Torque }

// Has all three computers ask for the same torque, and returns the report.
fn Bench.play(edit self, torque: Torque, unload: Bool = false) -> Report {
  command = Command { cycle: @panel.open_cycle, torque, unload }
  for computer in Computer.all { _ = @answer(:computer(computer), :command(command)) }
  @run_cycle_if_due(Clock.monotonic()) else panic("a cycle with three commands is due")
}

fn Bench.push_craft(edit self, torque: Torque) {
  _ = @answer(:operator, :external_torque(ExternalTorque { torque }))
}

test "holding still against a disturbance fills the wheels, and thrusters empty them again" {
  var bench = Bench(1s)
  bench.push_craft([0, 100_000, 0])
  reports = List.filled_by(610, _ => bench.play([0, -100_000, 0]))

  // Each wheel gains 10 rpm a cycle, so the warning comes at cycle 480 and the limit at 600.
  for report in reports {
    expect report.momentum.needs_unloading == (report.cycle >= 480)
    expect report.delivery.scale == if report.cycle <= 600 { 1 } else { 0 }
    expect (report.craft.rate[1].abs() < 1e-9) == (report.cycle <= 600)
  }

  full = reports[609]
  expect full.wheels.all(wheel => wheel.condition == :saturated)
  expect (full.momentum.stored[1] - 6).abs() < 1e-9

  bench.push_craft([0, -100_000, 0])
  for _ in 0..599 { _ = bench.play([0, 100_000, 0]) }
  empty = bench.play([0, 100_000, 0])
  expect empty.wheels.all(wheel => wheel.rpm == 0) and not empty.momentum.needs_unloading
}

fn Bench.fail_wheel(edit self, wheel: WheelIndex) {
  _ = @answer(:operator, :fail_wheel(WheelChoice { wheel }))
}

// Fills the wheels with a steady torque, and fails one of them halfway.
fn saturated_by(torque: Torque, failing: WheelIndex) -> Bench {
  var bench = Bench(1s)
  for _ in 0..300 { _ = bench.play(torque) }
  bench.fail_wheel(failing)
  for _ in 0..300 { _ = bench.play(torque) }
  bench
}

test "backing out of saturation with a failed wheel has no drag" {
  var bench = saturated_by([100_000, 0, 0], failing: 0)
  expect rpms(bench.status().wheels) == [-2852.220, -2922.601, 5999.999, 5999.999]
  expect bench.play([-5000, 0, 0]).delivery
    == Delivery { scale: 1, torque: [-5000, 0, 0], drag: [0, 0, 0] }
  expect rpms(bench.status().wheels) == [-2851.735, -2922.116, 5999.485, 5999.485]
}

test "backing out has no drag with another wheel failed, and a torque on every axis" {
  var bench = saturated_by([0, -100_000, 0], failing: 2)
  expect bench.play([1000, 20_000, -3000]).delivery
    == Delivery { scale: 1, torque: [1000, 20_000, -3000], drag: [0, 0, 0] }
  expect rpms(bench.status().wheels) == [2922.516, -5996.685, 2851.735, -5995.885]
}

test "backing out too hard is scaled down, and has no drag" {
  var bench = saturated_by([100_000, 0, 0], failing: 0)
  expect bench.play([-600_000, 0, 0]).delivery
    == Delivery { scale: 0.177376, torque: [-106_425.6, 0, 0], drag: [0, 0, 0] }
  expect rpms(bench.status().wheels) == [-2851.735, -2922.116, 5979.200, 5979.200]
}

test "a smaller scale with no drag is chosen over a larger one with drag" {
  // Wheel 1's motor could give 0.170768 of this if it didn't also have to follow wheel 0.
  var bench = saturated_by([100_000, 0, 0], failing: 0)
  delivery = bench.play([-400_000, 300_000, 300_000]).delivery
  expect delivery.scale == 0.166724 and delivery.drag == [0, 0, 0]
}

test "backing out gently has drag only until the wheels have room to cancel it" {
  var bench = saturated_by([100_000, 0, 0], failing: 0)
  expect bench.play([-2000, 0, 0]).delivery
    == Delivery { scale: 1, torque: [-2000, 0, 0], drag: [-1213.055097; 3] }
  expect rpms(bench.status().wheels) == [-2851.735, -2922.601, 5999.599, 5999.599]
  expect bench.play([-2000, 0, 0]).delivery
    == Delivery { scale: 1, torque: [-2000, 0, 0], drag: [0, 0, 0] }
  expect rpms(bench.status().wheels) == [-2851.249, -2922.116, 5999.685, 5999.685]
}

test "saturated wheels that hold still or push on can't cancel a failed wheel's friction" {
  var bench = saturated_by([100_000, 0, 0], failing: 0)
  expect bench.play([0, 0, 0]).delivery
    == Delivery { scale: 1, torque: [0, 0, 0], drag: [-1213.055097; 3] }
  expect bench.play([100_000, 0, 0]).delivery
    == Delivery { scale: 0, torque: [0, 0, 0], drag: [-1212.933791; 3] }
}

// Wheels 0 and 2 coast from 1,000 rpm, in opposite directions.
fn with_two_failed() -> Bench {
  var bench = Bench(1s)
  for _ in 0..100 { _ = bench.play([100_000, 0, 0]) }
  bench.fail_wheel(0)
  bench.fail_wheel(2)
  bench
}

test "two failed wheels drag, and a command isn't bent into the plane of the others" {
  var bench = with_two_failed()
  expect bench.play([0, 50_000, 0]).delivery
    == Delivery { scale: 1, torque: [0, 50_000, 0], drag: [-1500, 0, -1500] }
  expect bench.play([0, 50_000, 1]).delivery
    == Delivery { scale: 0, torque: [0, 0, 0], drag: [-1499.85, 0, -1499.85] }
}

test "a command outside that plane is delivered if the friction is exactly what it lacks" {
  // The friction is the part outside the plane at a scale of 1, of 1/2, and of 3/7, which isn't a
  // whole number of steps.
  (z, expected) = each(
    (-3000, Delivery { scale: 1, torque: [0, 50_000, -3000], drag: [0, 0, 0] }),
    (-6000, Delivery { scale: 0.5, torque: [0, 25_000, -3000], drag: [0, 0, 0] }),
    (-7000, Delivery { scale: 0, torque: [0, 0, 0], drag: [-1500, 0, -1500] }),
  )
  var bench = with_two_failed()
  expect bench.play([0, 50_000, z]).delivery == expected
}

// Has the computers ask for the same up to the `last` cycle, and returns that one's report.
fn Bench.play_until(
  edit self,
  last: Int,
  torque: Torque = no_torque,
  unload: Bool = false,
) -> Report {
  while @panel.open_cycle < last { _ = @play(torque, unload) }
  @play(torque, unload)
}

fn Bench.push_until(edit self, last: Int, torque: Torque) {
  @push_craft(torque)
  _ = @play_until(last)
  @push_craft(no_torque)
}

// The true values are from Euler's equations, rounded to four places.
fn expect_motion(report: Report, rate: [F64; 3], attitude: [F64; 4]) {
  expect is_near(report.craft.rate, rate, 1e-4)
  expect is_near(report.craft.attitude, attitude, 1e-4)
}

test "a tumble near the z axis stays on its true path" {
  var bench = Bench(1s)
  bench.push_until(65, [0, 10_000_000, 10_000_000])
  expect_motion(
    bench.play_until(600),
    [-1.4572, 0.1988, 8.5928],
    [-0.0677, -0.2704, -0.8307, 0.4819],
  )
  expect_motion(
    bench.play_until(3000),
    [-0.7775, -1.9197, 8.4591],
    [0.4632, -0.0174, 0.2259, -0.8568],
  )
  expect_motion(
    bench.play_until(6000),
    [1.0437, -1.5879, 8.5020],
    [-0.4550, -0.0564, 0.1140, 0.8814],
  )
}

test "a tumble near the x axis stays on its true path" {
  var bench = Bench(1s)
  bench.push_until(90, [10_000_000, 3_000_000, 3_000_000])
  expect_motion(bench.play_until(6000), [7.2938, 1.2026, 0.4612], [0.4633, -0.0258, 0.1560, 0.8720])
}

test "a tumble stays on its true path while the wheels are unloaded" {
  var bench = Bench(1s)
  _ = bench.play_until(300, [-100_000, 0, 0])
  bench.push_until(360, [0, 10_000_000, 10_000_000])
  report = bench.play_until(3000, unload: true)
  expect_motion(report, [0.8227, 0.7778, 7.9636], [0.3081, -0.6865, 0.6274, 0.2005])
}

test "unloading adds no net torque, but changes the path of a turning craft" {
  (unload, rate) = each((false, [0.2083, 0.1750, 0.1250]), (true, [0.1965, 0.2043, -0.0943]))
  var bench = Bench(1s)
  _ = bench.play_until(250, [100_000, 70_000, 40_000])
  reports = List.filled_by(350, _ => bench.play(no_torque, unload))
  for report in reports {
    expect report.delivery.torque == [0, 0, 0] and report.delivery.drag == [0, 0, 0]
  }

  expect is_near(reports[349].craft.rate, rate, 1e-4)
}

type Axis = Int where 0 <= it <= 2

// How far a computer strays from what it should ask. With so few choices, commands are often equal,
// just near enough to agree, or just too far apart, and two may each agree only with the third.
table Stray  | amount: Int {
  not_at_all | 0
  slightly   | -1
  to_edge    | 100
  past_edge  | 101
  back       | -100
  far        | 1000
  further    | 2000
}

// One choice in four is wrong about whether to unload, so that most commands can still agree.
type Doubt = Int where 0 <= it <= 3

data Opinion { axis: Axis, stray: Stray, doubt: Doubt }

table Pause | length: Duration {
  short     | 1us
  half      | 500ms
  almost    | 999_999us
  deadline  | 1s
}

// A torque about one axis, from about as little as friction to far more than the wheels can give.
table Effort  | amount: Int {
  idle        | 0
  firm        | 100_000
  firm_back   | -100_000
  gentle      | 2000
  gentle_back | -2000
  hard        | 433_337
  hard_back   | -600_000
  utmost_back | -9_999_900
}

fn torque_for(efforts: [Effort; 3]) -> Torque {
  [efforts[0].amount, efforts[1].amount, efforts[2].amount]
}

// From none, through what a cycle or two of thrust uses, to the most that the tank holds.
table Tank   | fuel: Int {
  empty      | 0
  last_drop  | 1
  low        | 1999
  one_axis   | 5000
  two_cycles | 29_999
  full       | 1_000_000_000
}

// From what one cycle passes, to those so near the limit that they'd come too late by themselves.
table Level | rpm: Int {
  lowest    | 1
  one_cycle | 10
  early     | 2000
  usual     | 4800
  in_time   | 5979
  too_late  | 5980
  later     | 5981
  at_limit  | 6000
}

type Repeats = Int where 1 <= it <= 4

type Step =
  | send(Computer, Opinion)
  | send_for_another_cycle(Computer, Slip, Opinion)
  | all_send([Opinion; 3], Repeats)
  | wait(Pause)
  | reinstate(Computer)
  | fly([Effort; 3], Bool, Repeats)
  | fail_wheel(WheelIndex)
  | repair_wheel(WheelIndex)
  | push_craft([Effort; 3])
  | set_fuel(Tank)
  | set_warning(Level)

// The bench and its model, which are given the same requests and compared after each.
type Trial {
  bench: Bench = Bench(1s),
  voting: Voting = Voting {},
  wheels: Wheels = Wheels {},
  body: Body = Body {},
  external_torque: Torque = [0, 0, 0],
  now: MonotonicTime,
  aim: Torque = [5000, 0, -7],  // what the computers should ask for
  should_unload: Bool = false,
}

fn Trial.compare(edit self) {
  outcome = @bench.run_cycle_if_due(@now)
  expect outcome?.vote == @voting.vote_if_due(@now)
  expect @bench.deadline == @voting.deadline and @bench.status().open_cycle == @voting.cycle
  report = outcome else return
  @wheels.check_cycle(report, @bench.cluster.wheels.map(wheel => Int(wheel.speed)))
  @body.check_cycle(report, @external_torque)
}

fn Trial.send(edit self, computer: Computer, cycle: Int, opinion: Opinion) {
  var torque = @aim
  torque[opinion.axis] += opinion.stray.amount
  command = Command { cycle, torque, unload: @should_unload != (opinion.doubt == 3) }
  _ = @bench.answer(:computer(computer), :command(command))
  @voting.send(computer, command)
  @compare()
}

fn Trial.all_send(edit self, opinions: [Opinion; 3]) {
  cycle = @voting.cycle
  for computer in Computer.all { @send(computer, cycle, opinions[Int(computer)]) }
}

// Has the computers agree on a new aim for some cycles.
fn Trial.fly(edit self, efforts: [Effort; 3], unload: Bool, cycles: Int) {
  @aim = torque_for(efforts)
  @should_unload = unload
  for _ in 0..cycles {
    @all_send([Opinion { axis: 0, stray: :not_at_all, doubt: 0 }; 3])
  }
}

fn Trial.take_step(edit self, step: Step) {
  match step {
    :send(computer, opinion) => @send(computer, @voting.cycle, opinion)
    :send_for_another_cycle(computer, slip, opinion) =>
      @send(computer, @voting.cycle + slip, opinion)
    :all_send(opinions, repeats) => for _ in 0..repeats { @all_send(opinions) }
    :wait(pause) => @now += pause.length
    :reinstate(computer) => {
      _ = @bench.answer(:operator, :reinstate(ComputerChoice { computer }))
      @voting.reinstate(computer)
    }
    :fly(efforts, unload, cycles) => @fly(efforts, unload, cycles)
    :fail_wheel(wheel) => {
      @bench.fail_wheel(wheel)
      @wheels.has_failed[wheel] = true
    }
    :repair_wheel(wheel) => {
      _ = @bench.answer(:operator, :repair_wheel(WheelChoice { wheel }))
      @wheels.has_failed[wheel] = false
    }
    :push_craft(efforts) => {
      @external_torque = torque_for(efforts)
      @bench.push_craft(@external_torque)
    }
    :set_fuel(tank) => {
      _ = @bench.answer(:operator, :set_fuel(FuelAmount { fuel: tank.fuel }))
      @wheels.fuel = tank.fuel
    }
    :set_warning(level) => {
      _ = @bench.answer(:operator, :set_warning(WarningLevel { rpm: level.rpm }))
      @wheels.warning_rpm = level.rpm
    }
  }

  @compare()
  @wheels.check_warning(@bench.status().momentum)
}

test "the bench votes, drives its wheels and turns as a plain model does" (steps: List<Step>) {
  var trial = Trial { now: Clock.monotonic() }
  for step in steps { trial.take_step(step) }
}

// It takes some 300 cycles to saturate a wheel, which drawn steps alone would never reach.
test "the bench agrees with the model once its wheels are saturated" (
  filling: [Effort; 3],
  failing: WheelIndex?,
  steps: List<Step>,
) {
  var trial = Trial { now: Clock.monotonic() }
  trial.fly(filling, unload: false, cycles: 200)
  if failing is some(wheel) { trial.take_step(:fail_wheel(wheel)) }
  trial.fly(filling, unload: false, cycles: 130)
  for step in steps { trial.take_step(step) }
}

// Drawn steps seldom set a level just before the wheels pass it.
test "at any level, the bench warns as the model does, and before a wheel is saturated" (
  level: Level,
  filling: [Effort; 3],
  failing: WheelIndex?,
) {
  var trial = Trial { now: Clock.monotonic() }
  trial.take_step(:set_warning(level))
  for cycle in 1..=330 {
    if cycle == 305 and failing is some(wheel) { trial.take_step(:fail_wheel(wheel)) }
    was_warned = trial.bench.status().momentum.needs_unloading
    trial.fly(filling, unload: false, cycles: 1)
    expect was_warned or rpms(trial.bench.status().wheels).all(rpm => -5999 <= rpm <= 5999)
  }
}

// Drawn steps seldom ask to unload for long, or just when the wheels are full.
test "the bench agrees with the model while it unloads" (
  filling: [Effort; 3],
  is_full: Bool,
  failed: [WheelIndex?; 2],
  tank: Tank?,
  flights: [[Effort; 3]; 4],
) {
  var trial = Trial { now: Clock.monotonic() }
  trial.fly(filling, unload: false, cycles: if is_full { 330 } else { 3 })
  for wheel in failed {
    if wheel is some(at) { trial.take_step(:fail_wheel(at)) }
  }

  if tank is some(level) { trial.take_step(:set_fuel(level)) }
  for efforts in [filling, [:idle; 3]] { trial.fly(efforts, unload: true, cycles: 15) }
  for efforts in flights { trial.fly(efforts, unload: true, cycles: 3) }
}

type NewtonMeters = Int where -10 <= it <= 10

// A part of a flight. The operator pushes the craft for the first 100 cycles, but only while it's
// well within 10 rad/s, and the computers ask for the same all the way through.
data Leg { push: [NewtonMeters; 3], efforts: [Effort; 3], unload: Bool, failing: WheelIndex? }

test "over 6,000 cycles, the craft stays within 0.1° and 0.005 rad/s of its true path" (
  legs: [Leg; 3],
) {
  var bench = Bench(1s), course = Course {}
  for leg in legs {
    if leg.failing is some(wheel) { bench.fail_wheel(wheel) }
    for cycle in 0..2000 {
      size = if cycle < 100 and course.body.rate.length() < 9.3 { 1_000_000 } else { 0 }
      push: Torque = [size * leg.push[0], size * leg.push[1], size * leg.push[2]]
      bench.push_craft(push)
      course.check_cycle(bench.play(torque_for(leg.efforts), leg.unload), push)
      if course.is_excepted { return }
    }
  }
}
