// Gives the bench and the plain model in model.tests the same generated steps, and compares them.
import ./bench { Bench, fail_wheel, push_craft, speeds_of, status_of }
import ./computer { Computer }
import ./helpers { Effort, Slip, rpms, torque_for }
import ./model { Body, Voting, Wheels }
import ./protocol { ComputerChoice, FuelAmount, WarningLevel, WheelChoice }
import ./sharing { WheelIndex }
import ./torque { Axis, Torque }
import ./vote { Command }

// How far a computer strays from what it should ask. With so few choices, commands are often equal,
// just near enough to agree, or just too far apart, and two may each agree only with the third.
table Stray  | amount: Int {
  not_at_all | 0
  slightly   | -1
  to_edge    | 100
  past_edge  | 101
  back       | -100
  far        | 1000
  further    | 2000
}

// One choice in four is wrong about whether to unload, so that most commands can still agree.
type Doubt = Int where 0 <= it <= 3

data Opinion { axis: Axis, stray: Stray, doubt: Doubt }

table Pause | length: Duration {
  short     | 1us
  half      | 500ms
  almost    | 999_999us
  deadline  | 1s
}

// From none, through what a cycle or two of thrust uses, to the most that the tank holds.
table Tank   | fuel: Int {
  empty      | 0
  last_drop  | 1
  low        | 1999
  one_axis   | 5000
  two_cycles | 29_999
  full       | 1_000_000_000
}

// From what one cycle passes, to those so near the limit that they'd come too late by themselves.
table Level | rpm: Int {
  lowest    | 1
  one_cycle | 10
  early     | 2000
  usual     | 4800
  in_time   | 5979
  too_late  | 5980
  later     | 5981
  at_limit  | 6000
}

type Repeats = Int where 1 <= it <= 4

type Step =
  | send(Computer, Opinion)
  | send_for_another_cycle(Computer, Slip, Opinion)
  | all_send([Opinion; 3], Repeats)
  | wait(Pause)
  | reinstate(Computer)
  | fly([Effort; 3], Bool, Repeats)
  | fail_wheel(WheelIndex)
  | repair_wheel(WheelIndex)
  | push_craft([Effort; 3])
  | set_fuel(Tank)
  | set_warning(Level)

// The bench and its model, which are given the same requests and compared after each.
type Trial {
  bench: Bench = Bench(1s),
  voting: Voting = Voting {},
  wheels: Wheels = Wheels {},
  body: Body = Body {},
  external_torque: Torque = [0, 0, 0],
  now: MonotonicTime,
  aim: Torque = [5000, 0, -7],  // what the computers should ask for
  should_unload: Bool = false,
}

fn Trial.compare(edit self) {
  outcome = @bench.run_cycle_if_due(@now)
  expect outcome?.vote == @voting.vote_if_due(@now)
  expect @bench.deadline == @voting.deadline and status_of(@bench).open_cycle == @voting.cycle
  report = outcome else return
  @wheels.check_cycle(report, speeds_of(@bench))
  @body.check_cycle(report, @external_torque)
}

fn Trial.send(edit self, computer: Computer, cycle: Int, opinion: Opinion) {
  var torque = @aim
  torque[opinion.axis] += opinion.stray.amount
  command = Command { cycle, torque, unload: @should_unload != (opinion.doubt == 3) }
  _ = @bench.answer(:computer(computer), :command(command))
  @voting.send(computer, command)
  @compare()
}

fn Trial.all_send(edit self, opinions: [Opinion; 3]) {
  cycle = @voting.cycle
  for computer in Computer.all { @send(computer, cycle, opinions[Int(computer)]) }
}

// Has the computers agree on a new aim for some cycles.
fn Trial.fly(edit self, efforts: [Effort; 3], unload: Bool, cycles: Int) {
  @aim = torque_for(efforts)
  @should_unload = unload
  for _ in 0..cycles {
    @all_send([Opinion { axis: 0, stray: :not_at_all, doubt: 0 }; 3])
  }
}

fn Trial.take_step(edit self, step: Step) {
  match step {
    :send(computer, opinion) => @send(computer, @voting.cycle, opinion)
    :send_for_another_cycle(computer, slip, opinion) =>
      @send(computer, @voting.cycle + slip, opinion)
    :all_send(opinions, repeats) => for _ in 0..repeats { @all_send(opinions) }
    :wait(pause) => @now += pause.length
    :reinstate(computer) => {
      _ = @bench.answer(:operator, :reinstate(ComputerChoice { computer }))
      @voting.reinstate(computer)
    }
    :fly(efforts, unload, cycles) => @fly(efforts, unload, cycles)
    :fail_wheel(wheel) => {
      fail_wheel(edit @bench, wheel)
      @wheels.has_failed[wheel] = true
    }
    :repair_wheel(wheel) => {
      _ = @bench.answer(:operator, :repair_wheel(WheelChoice { wheel }))
      @wheels.has_failed[wheel] = false
    }
    :push_craft(efforts) => {
      @external_torque = torque_for(efforts)
      push_craft(edit @bench, @external_torque)
    }
    :set_fuel(tank) => {
      _ = @bench.answer(:operator, :set_fuel(FuelAmount { fuel: tank.fuel }))
      @wheels.fuel = tank.fuel
    }
    :set_warning(level) => {
      _ = @bench.answer(:operator, :set_warning(WarningLevel { rpm: level.rpm }))
      @wheels.warning_rpm = level.rpm
    }
  }

  @compare()
  @wheels.check_warning(status_of(@bench).momentum)
}

test "the bench votes, drives its wheels and turns as a plain model does" (steps: List<Step>) {
  var trial = Trial { now: Clock.monotonic() }
  for step in steps { trial.take_step(step) }
}

// It takes some 300 cycles to saturate a wheel, which drawn steps alone would never reach.
test "the bench agrees with the model once its wheels are saturated" (
  filling: [Effort; 3],
  failing: WheelIndex?,
  steps: List<Step>,
) {
  var trial = Trial { now: Clock.monotonic() }
  trial.fly(filling, unload: false, cycles: 200)
  if failing is some(wheel) { trial.take_step(:fail_wheel(wheel)) }
  trial.fly(filling, unload: false, cycles: 130)
  for step in steps { trial.take_step(step) }
}

// Drawn steps seldom set a level just before the wheels pass it.
test "at any level, the bench warns as the model does, and before a wheel is saturated" (
  level: Level,
  filling: [Effort; 3],
  failing: WheelIndex?,
) {
  var trial = Trial { now: Clock.monotonic() }
  trial.take_step(:set_warning(level))
  for cycle in 1..=330 {
    if cycle == 305 and failing is some(wheel) { trial.take_step(:fail_wheel(wheel)) }
    was_warned = status_of(trial.bench).momentum.needs_unloading
    trial.fly(filling, unload: false, cycles: 1)
    expect was_warned or rpms(status_of(trial.bench).wheels).all(rpm => -5999 <= rpm <= 5999)
  }
}

// Drawn steps seldom ask to unload for long, or just when the wheels are full.
test "the bench agrees with the model while it unloads" (
  filling: [Effort; 3],
  is_full: Bool,
  failed: [WheelIndex?; 2],
  tank: Tank?,
  flights: [[Effort; 3]; 4],
) {
  var trial = Trial { now: Clock.monotonic() }
  trial.fly(filling, unload: false, cycles: if is_full { 330 } else { 3 })
  for wheel in failed {
    if wheel is some(at) { trial.take_step(:fail_wheel(at)) }
  }

  if tank is some(level) { trial.take_step(:set_fuel(level)) }
  for efforts in [filling, [:idle; 3]] { trial.fly(efforts, unload: true, cycles: 15) }
  for efforts in flights { trial.fly(efforts, unload: true, cycles: 3) }
}
