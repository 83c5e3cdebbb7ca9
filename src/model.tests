// The bench's rules as README.md gives them, written the slow and obvious way. It takes only types
// from the code that it checks.
import vectors { Vec3, vec3 }
import ./computer { Computer }
import ./panel { Verdict }
import ./protocol { Momentum, Report }
import ./torque { Component, Torque }
import ./vote { Command }

pub data Voting {
  cycle: Int = 1,
  commands: Map<Computer, Command> = Map(),
  faults: Map<Computer, Int> = Map(),
  deadline: MonotonicTime? = none,
}

pub fn Voting.send(edit self, computer: Computer, command: Command) {
  if command.cycle == @cycle and not @commands.has(computer) { @commands[computer] = command }
}

fn Voting.is_out(self, computer: Computer) -> Bool { (@faults.get(computer) else 0) >= 3 }

pub fn Voting.reinstate(edit self, computer: Computer) {
  if @is_out(computer) { @faults[computer] = 0 }
}

fn Voting.command_of(self, computer: Computer) -> Command {
  @commands.get(computer) else panic("that computer wasn't heard")
}

fn are_alike(one: Command, other: Command) -> Bool {
  one.unload == other.unload
    and [0, 1, 2].all(axis => (one.torque[axis] - other.torque[axis]).abs() <= 100)
}

fn middle_of(torques: [Torque], axis: Int) -> Component {
  values = torques.map(torque => Int(torque[axis])).sorted()
  if values.size == 3 { values[1] } else { values.sum() / 2 }
}

// The patience is one second.
pub fn Voting.vote_if_due(edit self, now: MonotonicTime) -> Verdict? {
  voters = Computer.all.filter(computer => not @is_out(computer))
  heard = voters.filter(computer => @commands.has(computer))
  if heard.size < 2 { return none }
  if @deadline is none { @deadline = now + 1s }
  if heard != voters and @deadline is some(deadline) and now < deadline { return none }

  agreed =
    heard.filter(one => heard.count(other => are_alike(@command_of(one), @command_of(other))) > 1)
  if not agreed.is_empty() {
    for computer in voters {
      if not agreed.has(computer) {
        @faults.increment(computer)
      } else if @faults.get(computer) is some(count) and count > 0 {
        @faults[computer] = count - 1
      }
    }
  }

  torques = agreed.map(computer => @command_of(computer).torque)
  verdict = Verdict {
    outcome: match agreed.size {
      0 => :no_majority
      2 => :majority
      else => :unanimous
    },
    torque: if agreed.is_empty() {
      none
    } else {
      [middle_of(torques, 0), middle_of(torques, 1), middle_of(torques, 2)]
    },
    unload: agreed.count(computer => @command_of(computer).unload) >= 2,
    agreed,
    disagreed: heard.filter(computer => not agreed.has(computer)),
    missing: voters.filter(computer => not heard.has(computer)),
    sidelined: Computer.all.filter(computer => @is_out(computer)),
  }

  self = Voting { cycle: @cycle + 1, faults: @faults }
  verdict
}

// Speeds are in the bench's ticks, so a change of one in a cycle is 1 pN·m about each axis.
const rpm = 2_500_000_000
const wheel_axes: [[Int; 3]; 4] = [[1, 1, 1], [1, -1, -1], [-1, 1, -1], [-1, -1, 1]]
const all_wheels = [0, 1, 2, 3]
const all_axes = [0, 1, 2]
const last_step = 250_000

pub data Wheels {
  speeds: List<Int> = [0, 0, 0, 0],
  has_failed: [Bool; 4] = [false; 4],
  fuel: Int = 100_000_000,
  warning_rpm: Int = 4800,
}

// The changes in speed that one wheel can make in a cycle.
data Span { low: Int, high: Int }

fn Wheels.friction(self, at: Int) -> Int {
  pace = @speeds[at].abs()
  -@speeds[at].sign() * min(pace, rpm / 5 + pace / 10_000)
}

fn Wheels.span(self, at: Int) -> Span {
  motor = if @has_failed[at] { 0 } else { 20 * rpm }
  Span {
    low: max(@friction(at) - motor, -6000 * rpm - @speeds[at]),
    high: min(@friction(at) + motor, 6000 * rpm - @speeds[at]),
  }
}

fn vector_sum(amounts: [Int]) -> List<Int> {
  all_axes.map(axis => all_wheels.sum(at => amounts[at] * wheel_axes[at][axis]))
}

fn torque_from(changes: [Int]) -> List<Int> { vector_sum(changes).map(part => -part) }

// How much room the wheels have to spare at this step of scale. Below zero, they can't deliver it.
fn slack(spans: [Span], command: Torque, step: Int) -> Int {
  var low = Int.min_value(), high = Int.max_value()
  for at, span in spans {
    share = -step * all_axes.sum(axis => wheel_axes[at][axis] * command[axis])
    low = max(low, span.low - share)
    high = min(high, span.high - share)
  }

  high - low
}

// The first step, from `start` on, for which `is_reached` holds, or else the last step.
fn first_step(start: Int, is_reached: fn(Int) -> Bool) -> Int {
  var low = start, high = last_step
  while low < high {
    middle = (low + high) / 2
    if is_reached(middle) { high = middle } else { low = middle + 1 }
  }

  low
}

// The bench solves for this, and the model searches: slack rises to one peak, and then falls.
fn largest_step(spans: [Span], command: Torque) -> Int? {
  peak = first_step(0, step => slack(spans, command, step + 1) < slack(spans, command, step))
  if slack(spans, command, peak) < 0 { return none }
  first_step(peak, step => slack(spans, command, step + 1) < 0)
}

// The step of scale that's delivered, and the drag in pN·m.
fn Wheels.delivery(self, command: Torque) -> (Int, List<Int>) {
  if largest_step(all_wheels.map(at => @span(at)), command) is some(step) {
    return (step, [0, 0, 0])
  }

  working = all_wheels.map(at => if @has_failed[at] { Span { low: 0, high: 0 } } else { @span(at) })
  step = largest_step(working, command) else panic("working wheels can hold their speed")
  (step, torque_from(all_wheels.map(at => if @has_failed[at] { @friction(at) } else { 0 })))
}

// The momentum of the wheels that haven't failed, in units of 1 pN·m for 0.1 s.
fn Wheels.unloadable(self) -> List<Int> {
  vector_sum(all_wheels.map(at => if @has_failed[at] { 0 } else { @speeds[at] }))
}

// In µN·m·s, for a thrust in pN·m.
fn fuel_used_by(thrust: [Int]) -> Int { (thrust.sum(part => part.abs()) + 9_999_999) / 10_000_000 }

// The thrust in a cycle that unloads, and in which the craft is to feel `felt`. Both are in pN·m.
fn Wheels.thrust(self, felt: [Int]) -> List<Int> {
  full = @unloadable().map(part => -part.sign() * min(part.abs() / 1_000_000, 50_000))

  // This is what's left of each wheel's span after its share of `felt`, in quarters of a tick.
  spare = all_wheels.map(at => {
    share = -all_axes.sum(axis => wheel_axes[at][axis] * felt[axis])
    Span { low: 4 * @span(at).low - share, high: 4 * @span(at).high - share }
  })

  opposite: Torque = [-4 * full[0], -4 * full[1], -4 * full[2]]
  largest = first_step(
    0,
    step => slack(spare, opposite, step + 1) < 0
      or fuel_used_by(full.map(part => 4 * (step + 1) * part)) > @fuel,
  )
  full.map(part => 4 * largest * part)
}

fn Wheels.can_reach(self, speeds: [Int]) -> Bool {
  all_wheels.all(at => @span(at).low <= speeds[at] - @speeds[at] <= @span(at).high)
}

fn top_speed(speeds: [Int]) -> Int { speeds.map(speed => speed.abs()).max() else 0 }

// The warning is on from the level, and from 5,979 rpm whatever the level.
pub fn Wheels.check_warning(self, momentum: Momentum) {
  expect momentum.warning_rpm == @warning_rpm
  expect momentum.needs_unloading
    == (top_speed(@speeds) >= @warning_rpm * rpm or top_speed(@speeds) >= 5979 * rpm)
}

// Checks a cycle's report and the speeds that it left. Two sets of speeds may be equally good, so
// the model judges the bench's and then goes on from them.
pub fn Wheels.check_cycle(edit self, report: Report, speeds: [Int]) {
  command = report.vote.torque else [0, 0, 0]
  (step, drag) = @delivery(command)
  torque = all_axes.map(axis => 4 * step * command[axis])
  expect report.delivery.scale.units == 4 * step
  expect report.delivery.torque.map(part => part.units) == torque
  expect report.delivery.drag.map(part => part.units) == drag

  felt = all_axes.map(axis => torque[axis] + drag[axis])
  thrust: List<Int> = if report.vote.unload { @thrust(felt) } else { [0, 0, 0] }
  @fuel -= fuel_used_by(thrust)
  expect report.delivery.thrust.map(part => part.units) == thrust
  expect report.momentum.fuel == @fuel

  expect @can_reach(speeds)
  expect torque_from(all_wheels.map(at => speeds[at] - @speeds[at]))
    == all_axes.map(axis => felt[axis] - thrust[axis])
  for nudge in [-1, 1] {
    other = speeds.map(speed => speed + nudge)
    expect not @can_reach(other) or top_speed(other) >= top_speed(speeds)
  }

  @speeds = copy speeds
  for at, reading in report.wheels {
    expect reading.rpm.units == 1000 * speeds[at] / rpm
    expect reading.condition
      == if @has_failed[at] {
        :failed
      } else if speeds[at].abs() > 5999 * rpm {
        :saturated
      } else {
        :working
      }
  }

  @check_warning(report.momentum)
  for axis, part in @unloadable() {
    expect (report.momentum.unloadable[axis] - F64(part) / 1e13).abs() <= 1e-14
  }
}

type Vector = Vec3<F64>

fn vector_of(parts: [F64]) -> Vector { vec3(parts[0], parts[1], parts[2]) }

// The craft as Euler's equations move it, in its own axes. It knows the wheels only by each
// report's `delivery`, where the bench goes by their speeds and works in the stars' axes.
pub data Body {
  rate: Vector = Vec3.zero(),
  stored: Vector = Vec3.zero(),
  turn: Vector = Vec3.zero(),  // the attitude's x, y and z
  turn_w: F64 = 1,
}

// The body after a cycle, by Taylor's series. Euler's equations only add and multiply, so each term
// follows from those before it. Within 10 rad/s, the terms that are left out are lost in rounding.
fn Body.after_torques(self, felt: Vector, external: Vector) -> Body {
  moments: Vector = vec3(12, 10, 8)
  var terms: List<Body> = [self], sum = self
  for order in 1..=16 {
    from_wheels: Vector = if order == 1 { felt } else { Vec3.zero() }
    var torque: Vector = if order == 1 { felt + external } else { Vec3.zero() }
    var turning: Vector = Vec3.zero(), turning_w = 0.0
    for at, one in terms {
      other = terms[order - 1 - at]
      torque -= one.rate.cross(other.rate * moments + other.stored)
      turning += one.rate * other.turn_w + other.turn.cross(one.rate)
      turning_w -= other.turn.dot(one.rate)
    }

    seconds = 0.1 / F64(order)
    term = Body {
      rate: torque / moments * seconds,
      stored: -from_wheels * seconds,
      turn: turning * (seconds / 2),
      turn_w: turning_w * (seconds / 2),
    }

    terms.push(term)
    sum.rate += term.rate
    sum.stored += term.stored
    sum.turn += term.turn
    sum.turn_w += term.turn_w
  }

  sum
}

// The torques in a cycle, in N·m: what the craft feels from its wheels, and from outside.
fn torques_in(report: Report, external_torque: Torque) -> (Vector, Vector) {
  delivery = report.delivery
  thrust = vector_of(delivery.thrust.map(part => F64(part.units) / 1e12))
  net = vector_of(
    all_axes.map(axis => F64(delivery.torque[axis].units + delivery.drag[axis].units) / 1e12)
  )

  // The thrust comes from outside, and the craft feels its opposite from the wheels.
  (net - thrust, vector_of(external_torque.map(part => F64(part) / 1e6)) + thrust)
}

fn body_in(report: Report) -> Body {
  Body {
    rate: vector_of(report.craft.rate),
    stored: vector_of(report.momentum.stored),
    turn: vector_of(report.craft.attitude),
    turn_w: report.craft.attitude[3],
  }
}

// Checks a cycle's motion, and goes on from the reported one so that errors don't add up.
pub fn Body.check_cycle(edit self, report: Report, external_torque: Torque) {
  (felt, external) = torques_in(report, external_torque)
  expected = @after_torques(felt, external)
  self = body_in(report)

  // The error in angle grows with `pace`, which is how fast things change, in rad/s. Above 10 rad/s
  // the motion isn't to be relied on, so far more is allowed there.
  pace = @rate.length() + @stored.length() / 8 + ((felt.length() + external.length()) / 8).sqrt()
  angle_error = pace.powi(3) * if @rate.length() <= 10 { 1e-13 } else { 1e-6 }
  expect (@stored - expected.stored).length() <= 1e-13
  expect (@rate - expected.rate).length() <= 1e-13 + angle_error * pace
  expect (@turn - expected.turn).length() + (@turn_w - expected.turn_w).abs() <= 1e-13 + angle_error
}

// Whether the two are within 0.1° of each other, and within 0.005 rad/s on each axis. Quaternions
// that are a small angle apart differ by half of that angle.
fn Body.is_close_to(self, other: Body) -> Bool {
  gap = (@turn - other.turn).length().hypot(@turn_w - other.turn_w)
  (2 * gap).to_degrees() <= 0.1
    and [@rate.x - other.rate.x, @rate.y - other.rate.y, @rate.z - other.rate.z].all(
      part => part.abs() <= 0.005
    )
}

// The craft's true path from the start of a flight, which takes no rate or attitude from the bench.
pub data Course {
  body: Body = Body {},
  // The nudge is about what 1 µN·m on each axis gives in one cycle.
  nudged: Body = Body { rate: vec3(1e-8, 1e-8, 1e-8) },
  is_excepted: Bool = false,
}

// Checks a report against the true path, unless the flight has been too fast or too sensitive.
pub fn Course.check_cycle(edit self, report: Report, external_torque: Torque) {
  (felt, external) = torques_in(report, external_torque)
  @body = @body.after_torques(felt, external)
  @nudged = @nudged.after_torques(felt, external)
  if @body.rate.length() > 10 or not @nudged.is_close_to(@body) { @is_excepted = true }
  expect @is_excepted or body_in(report).is_close_to(@body)
}
