import ./cluster { Delivery }
import ./panel { Verdict }
import ./protocol { ComputerChoice, ExternalTorque, WheelChoice }
import ./sharing { WheelIndex }
import ./torque { Torque }
import ./wheel { Rpm }

// Has all three computers ask for the same torque, and returns the report.
fn Bench.play(edit self, torque: Torque) -> Report {
  command = Command { cycle: @panel.open_cycle, torque }
  for computer in Computer.all { _ = @answer(:computer(computer), :command(command)) }
  @run_cycle_if_due(Clock.monotonic()) else panic("a cycle with three commands is due")
}

fn Bench.push_craft(edit self, torque: Torque) {
  _ = @answer(:operator, :external_torque(ExternalTorque { torque }))
}

test "holding still against a disturbance fills the wheels, and thrusters empty them again" {
  var bench = Bench(1s)
  bench.push_craft([0, 100_000, 0])
  reports = List.filled_by(610, _ => bench.play([0, -100_000, 0]))

  // Each wheel gains 10 rpm a cycle, so the warning comes at cycle 480 and the limit at 600.
  for report in reports {
    expect report.momentum.needs_unloading == (report.cycle >= 480)
    expect report.delivery.scale == if report.cycle <= 600 { 1 } else { 0 }
    expect (report.craft.rate[1].abs() < 1e-9) == (report.cycle <= 600)
  }

  full = reports[609]
  expect full.wheels.all(wheel => wheel.condition == :saturated)
  expect (full.momentum.stored[1] - 6).abs() < 1e-9

  bench.push_craft([0, -100_000, 0])
  for _ in 0..599 { _ = bench.play([0, 100_000, 0]) }
  empty = bench.play([0, 100_000, 0])
  expect empty.wheels.all(wheel => wheel.rpm == 0) and not empty.momentum.needs_unloading
}

fn Bench.fail_wheel(edit self, wheel: WheelIndex) {
  _ = @answer(:operator, :fail_wheel(WheelChoice { wheel }))
}

// Fills the wheels with a steady torque, and fails one of them halfway.
fn saturated_by(torque: Torque, failing: WheelIndex) -> Bench {
  var bench = Bench(1s)
  for _ in 0..300 { _ = bench.play(torque) }
  bench.fail_wheel(failing)
  for _ in 0..300 { _ = bench.play(torque) }
  bench
}

fn Bench.rpms(self) -> List<Rpm> { @status().wheels.map(wheel => wheel.rpm) }

test "backing out of saturation with a failed wheel has no drag" {
  var bench = saturated_by([100_000, 0, 0], failing: 0)
  expect bench.rpms() == [-2852.220, -2922.601, 5999.999, 5999.999]
  expect bench.play([-5000, 0, 0]).delivery
    == Delivery { scale: 1, torque: [-5000, 0, 0], drag: [0, 0, 0] }
  expect bench.rpms() == [-2851.735, -2922.116, 5999.485, 5999.485]
}

test "backing out has no drag with another wheel failed, and a torque on every axis" {
  var bench = saturated_by([0, -100_000, 0], failing: 2)
  expect bench.play([1000, 20_000, -3000]).delivery
    == Delivery { scale: 1, torque: [1000, 20_000, -3000], drag: [0, 0, 0] }
  expect bench.rpms() == [2922.516, -5996.685, 2851.735, -5995.885]
}

test "backing out too hard is scaled down, and has no drag" {
  var bench = saturated_by([100_000, 0, 0], failing: 0)
  expect bench.play([-600_000, 0, 0]).delivery
    == Delivery { scale: 0.177376, torque: [-106_425.6, 0, 0], drag: [0, 0, 0] }
  expect bench.rpms() == [-2851.735, -2922.116, 5979.200, 5979.200]
}

test "a smaller scale with no drag is chosen over a larger one with drag" {
  // Wheel 1's motor could give 0.170768 of this if it didn't also have to follow wheel 0.
  var bench = saturated_by([100_000, 0, 0], failing: 0)
  delivery = bench.play([-400_000, 300_000, 300_000]).delivery
  expect delivery.scale == 0.166724 and delivery.drag == [0, 0, 0]
}

test "backing out gently has drag only until the wheels have room to cancel it" {
  var bench = saturated_by([100_000, 0, 0], failing: 0)
  expect bench.play([-2000, 0, 0]).delivery
    == Delivery { scale: 1, torque: [-2000, 0, 0], drag: [-1213.055097; 3] }
  expect bench.rpms() == [-2851.735, -2922.601, 5999.599, 5999.599]
  expect bench.play([-2000, 0, 0]).delivery
    == Delivery { scale: 1, torque: [-2000, 0, 0], drag: [0, 0, 0] }
  expect bench.rpms() == [-2851.249, -2922.116, 5999.685, 5999.685]
}

test "saturated wheels that hold still or push on can't cancel a failed wheel's friction" {
  var bench = saturated_by([100_000, 0, 0], failing: 0)
  expect bench.play([0, 0, 0]).delivery
    == Delivery { scale: 1, torque: [0, 0, 0], drag: [-1213.055097; 3] }
  expect bench.play([100_000, 0, 0]).delivery
    == Delivery { scale: 0, torque: [0, 0, 0], drag: [-1212.933791; 3] }
}

// Wheels 0 and 2 coast from 1,000 rpm, in opposite directions.
fn with_two_failed() -> Bench {
  var bench = Bench(1s)
  for _ in 0..100 { _ = bench.play([100_000, 0, 0]) }
  bench.fail_wheel(0)
  bench.fail_wheel(2)
  bench
}

test "two failed wheels drag, and a command isn't bent into the plane of the others" {
  var bench = with_two_failed()
  expect bench.play([0, 50_000, 0]).delivery
    == Delivery { scale: 1, torque: [0, 50_000, 0], drag: [-1500, 0, -1500] }
  expect bench.play([0, 50_000, 1]).delivery
    == Delivery { scale: 0, torque: [0, 0, 0], drag: [-1499.85, 0, -1499.85] }
}

test "a command outside that plane is delivered if the friction is exactly what it lacks" {
  // The friction is the part outside the plane at a scale of 1, of 1/2, and of 3/7, which isn't a
  // whole number of steps.
  (z, expected) = each(
    (-3000, Delivery { scale: 1, torque: [0, 50_000, -3000], drag: [0, 0, 0] }),
    (-6000, Delivery { scale: 0.5, torque: [0, 25_000, -3000], drag: [0, 0, 0] }),
    (-7000, Delivery { scale: 0, torque: [0, 0, 0], drag: [-1500, 0, -1500] }),
  )
  var bench = with_two_failed()
  expect bench.play([0, 50_000, z]).delivery == expected
}

// With so few opinions and cycles, commands often agree and often collide.
type Opinion = Int where 0 <= it <= 2
type Slip = Int where -2 <= it <= 1

type Step =
  | send(Computer, Opinion)
  | send_for_another_cycle(Computer, Slip, Opinion)
  | all_send([Opinion; 3])
  | wait_out_deadline
  | reinstate(Computer)

// Different opinions are too far apart to agree.
fn torque_for(opinion: Opinion) -> Torque { [1000 * opinion, 0, -7] }

// The voting rules as README.md gives them.
type Model {
  cycle: Int = 1,
  opinions: Map<Computer, Opinion> = Map(),
  faults: Map<Computer, Int> = Map(),
}

fn Model.is_out(self, computer: Computer) -> Bool { (@faults.get(computer) else 0) >= 3 }

fn Model.vote_if_due(edit self, is_late: Bool) -> Verdict? {
  voters = Computer.all.filter(computer => not @is_out(computer))
  heard = voters.filter(computer => @opinions.has(computer))
  if heard.size < 2 or (heard != voters and not is_late) { return none }

  agreed = heard.filter(one => heard.count(other => @opinions.get(other) == @opinions.get(one)) > 1)
  if not agreed.is_empty() {
    for computer in voters {
      if agreed.has(computer) { @faults[computer] = 0 } else { @faults.increment(computer) }
    }
  }

  verdict = Verdict {
    outcome: match agreed.size {
      0 => :no_majority
      2 => :majority
      else => :unanimous
    },
    torque: if agreed.first() is some(winner) {
      @opinions.get(winner).map(torque_for)
    } else {
      none
    },
    agreed,
    disagreed: heard.filter(computer => not agreed.has(computer)),
    missing: voters.filter(computer => not heard.has(computer)),
    sidelined: Computer.all.filter(computer => @is_out(computer)),
  }

  @cycle += 1
  @opinions = Map()
  verdict
}

fn send_to_both(
  edit bench: Bench,
  edit model: Model,
  computer: Computer,
  cycle: Int,
  opinion: Opinion,
) {
  _ = bench.answer(:computer(computer), :command(Command { cycle, torque: torque_for(opinion) }))
  if cycle == model.cycle and not model.opinions.has(computer) {
    model.opinions[computer] = opinion
  }
}

test "the bench votes as a plain model does" (steps: List<Step>) {
  var bench = Bench(1s), model = Model {}, now = Clock.monotonic()
  for step in steps {
    cycle = model.cycle
    match step {
      :send(computer, opinion) => send_to_both(edit bench, edit model, computer, cycle, opinion)
      :send_for_another_cycle(computer, slip, opinion) =>
        send_to_both(edit bench, edit model, computer, cycle + slip, opinion)
      :all_send(opinions) => for computer in Computer.all {
        send_to_both(edit bench, edit model, computer, cycle, opinions[Int(computer)])
      }
      :wait_out_deadline => now += 1s
      :reinstate(computer) => {
        _ = bench.answer(:operator, :reinstate(ComputerChoice { computer }))
        if model.is_out(computer) { model.faults[computer] = 0 }
      }
    }

    expect bench.run_cycle_if_due(now)?.vote == model.vote_if_due(step is :wait_out_deadline)
    expect bench.status().open_cycle == model.cycle
  }
}
