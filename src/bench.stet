// The whole bench, as a plain value: it takes requests and returns replies, and uses no port.
import ./callers { Caller }
import ./cluster { Cluster, sets_failed }
import ./computer { Computer }
import ./craft { Craft, Rotation, sets_external_torque }
import ./delivery {
  deliver, gives_most_of_command, keeps_wheels_within_limits, pays_for_thrust, thrusts_as_asked,
  wheels_match_delivery,
}
import ./momentum { is_stored, is_unloadable, stored_momentum, unloadable_momentum }
import ./panel { Panel, holds_the_vote, reinstates, two_ask_to_unload }
import ./protocol { Momentum, Reason, Refusal, Reply, Report, Request, Status, Waiting }
import ./thrusters { Fuel, starting_fuel }
import ./torque { no_torque }
import ./vote { Command, respects_agreement }
import ./warning { WarningRpm, needs_unloading, starting_warning_rpm, warns_in_time }
import ./wheel { Reading, is_reading_of }

// How long a cycle waits for its third command, once it has two. With less, a healthy computer that
// sent a moment after the others would be given a fault.
pub type Patience = Duration where it >= 10ms, "has to be at least 10 ms"

pub type Bench {
  patience: Patience,
  pub readonly deadline: MonotonicTime? = none,
  panel: Panel = Panel(),
  cluster: Cluster = Cluster(),
  craft: Craft = Craft(),
  fuel: Fuel = starting_fuel,
  warning_rpm: WarningRpm = starting_warning_rpm,
  last_report: Report? = none,
}
  claim if @last_report is some(report) { report.cycle == @panel.open_cycle - 1 }

  // No deadline is left over from an earlier cycle, to cut a computer's time short in this one.
  claim if @deadline is not none { @panel.has_quorum() }

  // The craft's rate is worked out from the momentum that the wheels really hold.
  claim identical(@craft.motion.wheel_momentum, stored_momentum(@cluster))

pub fn Bench.new(patience: Patience) -> Bench { Bench { patience } }

pub fn Bench.answer(edit self, caller: Caller, request: Request) -> Reply {
  // A computer can change nothing but its own command.
  claim if caller is :computer(sender) {
    identical(self, Bench { ..old self, panel: @panel })
      and @panel.open_cycle == old @panel.open_cycle
      and @panel.faults == old @panel.faults
      and every other: Computer {
        if other != sender {
          @panel.commands[Int(other)] == old @panel.commands[Int(other)]
        }
      }
  }

  // Its first command for the open cycle is held, and nothing else is.
  claim if caller is :computer(sender) {
    spec earlier = old @panel.commands[Int(sender)]
    if request is :command(command) and command.cycle == @panel.open_cycle and earlier is none {
      @panel.commands[Int(sender)] == command
    } else {
      @panel.commands[Int(sender)] == earlier
    }
  }

  // The operator changes what the request names, and nothing else.
  claim if caller is :operator {
    match request {
      :command(_) | :status => identical(self, old self)
      :reinstate(choice) => identical(self, Bench { ..old self, panel: @panel })
        and reinstates(old @panel, @panel, choice.computer)
      :fail_wheel(choice) => identical(self, Bench { ..old self, cluster: @cluster })
        and sets_failed(old @cluster, @cluster, choice.wheel, true)
      :repair_wheel(choice) => identical(self, Bench { ..old self, cluster: @cluster })
        and sets_failed(old @cluster, @cluster, choice.wheel, false)
      :external_torque(external) => identical(self, Bench { ..old self, craft: @craft })
        and sets_external_torque(old @craft, @craft, external.torque)
      :set_fuel(amount) => identical(self, Bench { ..old self, fuel: amount.fuel })
      :set_warning(level) => identical(self, Bench { ..old self, warning_rpm: level.rpm })
    }
  }

  // Each request gets the reply that the protocol gives it, so a valid one is never refused.
  claim match (caller, request) {
    (:computer(sender), :command(command)) =>
      answers_command(result, old self, self, sender, command)
    (:operator, :command(_)) => refuses(result, self, :not_allowed)
    (:operator, _) | (_, :status) => result is :status(status) and is_status_of(status, self)
    else => refuses(result, self, :not_allowed)
  }

  match (caller, request) {
    (:computer(computer), :command(command)) => return @answer_command(computer, command)
    (:operator, :command(_)) => return @refusal(:not_allowed, "only a flight computer can vote")
    (_, :status) => {}
    (:computer(_), _) => return @refusal(:not_allowed, "only the operator can change the bench")
    (:operator, :reinstate(choice)) => @panel.reinstate(choice.computer)
    (:operator, :fail_wheel(choice)) => @cluster.set_failed(choice.wheel, true)
    (:operator, :repair_wheel(choice)) => @cluster.set_failed(choice.wheel, false)
    (:operator, :external_torque(external)) => @craft.set_external_torque(external.torque)
    (:operator, :set_fuel(amount)) => @fuel = amount.fuel
    (:operator, :set_warning(level)) => @warning_rpm = level.rpm
  }

  :status(@status())
}

fn Bench.answer_command(edit self, computer: Computer, command: Command) -> Reply {
  // The computer was late, or its report was lost.
  if @last_report is some(report) and report.cycle == command.cycle { return :report(report) }

  @panel.accept(computer, command) catch rejection {
    return match rejection {
      :wrong_cycle => @refusal(:wrong_cycle, "cycle {command.cycle} isn't open")
      :changed_command => @refusal(:changed_command, "the first command for a cycle stands")
    }
  }

  :waiting(Waiting { cycle: command.cycle, missing: @panel.missing() })
}

// Whether a cycle that was run now would have to go without a computer's command.
pub fn Bench.is_overdue(self, now: MonotonicTime) -> Bool {
  @panel.has_quorum()
    and not @panel.missing().is_empty()
    and now >= (@deadline else (now + @patience))
}

// Runs the open cycle if every command has come or its deadline has passed, and returns its report.
// Call it after each request, and at the deadline.
pub fn Bench.run_cycle_if_due(edit self, now: MonotonicTime) -> Report? {
  // One command starts no clock, or a computer that ran ahead could use up the others' cycles.
  claim if not (old @panel).has_quorum() { result is none and identical(self, old self) }

  // A cycle with two commands runs just when nobody is missing or the deadline has passed.
  spec due = old @deadline else (now + old @patience)
  claim if (old @panel).has_quorum() {
    (result is not none) == ((old @panel).missing().is_empty() or now >= due)
  }

  // However the bench was set up, the third computer has 10 ms before it can be called missing,
  // unless the clock runs out, which takes 18,000 years.
  spec starts_wait =
    old @deadline is none and (old @panel).has_quorum() and not (old @panel).missing().is_empty()
  claim if starts_wait and now <= MonotonicTime.distant_future() - 10ms {
    result is none and @deadline is some(deadline) and deadline - now >= 10ms
  }

  // is_overdue tells the server beforehand just when a computer would be called missing.
  claim (old self).is_overdue(now)
    == (result is some(report) and any computer: Computer { report.vote.missing.has(computer) })

  // While two commands wait for the third, the deadline is set once and nothing else changes.
  claim if result is none { identical(self, Bench { ..old self, deadline: @deadline }) }
  claim if result is none and (old @panel).has_quorum() { @deadline == due }

  // One wrong computer can't outvote two that agree.
  claim if result is some(report) {
    respects_agreement((old @panel).counted_commands(), report.vote.torque)
  }

  // The vote, and the start of the next cycle.
  claim if result is some(report) {
    holds_the_vote(report.vote, old @panel, @panel)
      and opens_next_cycle(report, old self, self)
      and keeps_settings(old self, self)
  }

  // The wheels. With no majority, they're asked for zero.
  claim if result is some(report) {
    keeps_wheels_within_limits(old @cluster, @cluster)
      and gives_most_of_command(report.delivery, old @cluster, report.vote.torque else [0, 0, 0])
      and wheels_match_delivery(report.delivery, old @cluster, @cluster)
  }

  // The thrusters and their fuel.
  claim if result is some(report) {
    (report.delivery.thrust == [0, 0, 0] or two_ask_to_unload(old @panel, report.cycle))
      and thrusts_as_asked(report.delivery, old @cluster, old @fuel, report.vote.unload)
      and pays_for_thrust(report.delivery, old @fuel, @fuel)
  }

  // The warning.
  claim warns_in_time(old @cluster, @cluster, @warning_rpm)

  // The craft moves on by one cycle, and the report shows it and the wheels as they now are.
  claim if result is some(report) {
    identical(@craft, (old @craft).advanced(stored_momentum(@cluster), report.delivery.thrust))
      and shows_bench(report.wheels, report.momentum, report.craft, self)
  }

  if not @panel.has_quorum() { return none }
  deadline = @deadline else (now + @patience)
  if now < deadline and not @panel.missing().is_empty() {
    @deadline = deadline
    return none
  }

  @deadline = none
  @run_cycle()
}

fn Bench.run_cycle(edit self) -> Report {
  proved require @deadline is none

  // This keeps the proof of run_cycle_if_due short.
  claim identical(@craft, (old @craft).advanced(stored_momentum(@cluster), result.delivery.thrust))

  cycle = @panel.open_cycle
  verdict = @panel.close_cycle()
  delivery = deliver(edit @cluster, edit @fuel, verdict.torque else no_torque, verdict.unload)
  @craft.advance(stored_momentum(@cluster), delivery.thrust)
  report = Report {
    cycle,
    vote: verdict,
    delivery,
    wheels: @cluster.readings(),
    momentum: momentum_of(@cluster, @fuel, @warning_rpm),
    craft: @craft.rotation(),
  }

  @last_report = report
  report
}

fn momentum_of(cluster: Cluster, fuel: Fuel, warning_rpm: WarningRpm) -> Momentum {
  stored = stored_momentum(cluster)
  unloadable = unloadable_momentum(cluster)
  Momentum {
    stored: [stored.x, stored.y, stored.z],
    unloadable: [unloadable.x, unloadable.y, unloadable.z],
    needs_unloading: needs_unloading(cluster, warning_rpm),
    warning_rpm,
    fuel,
  }
}

fn Bench.status(self) -> Status {
  Status {
    open_cycle: @panel.open_cycle,
    missing: @panel.missing(),
    sidelined: @panel.sidelined(),
    wheels: @cluster.readings(),
    momentum: momentum_of(@cluster, @fuel, @warning_rpm),
    craft: @craft.rotation(),
  }
}

pub fn Bench.refusal(self, reason: Reason, detail: Str) -> Reply {
  :refused(Refusal { reason, detail, open_cycle: @panel.open_cycle })
}

// Whether the readings in a report or a status are those of the bench as it is now.
spec fn shows_bench(
  wheels: [Reading; 4],
  momentum: Momentum,
  craft: Rotation,
  bench: Bench,
) -> Bool {
  is_stored(momentum.stored, bench.cluster)
    and is_unloadable(momentum.unloadable, bench.cluster)
    and momentum.needs_unloading == needs_unloading(bench.cluster, bench.warning_rpm)
    and momentum.warning_rpm == bench.warning_rpm
    and momentum.fuel == bench.fuel
    and identical(craft, bench.craft.rotation())
    and every at in 0..4 { is_reading_of(wheels[at], bench.cluster.wheels[at]) }
}

spec fn is_status_of(status: Status, bench: Bench) -> Bool {
  status.open_cycle == bench.panel.open_cycle
    and status.missing == bench.panel.missing()
    and status.sidelined == bench.panel.sidelined()
    and shows_bench(status.wheels, status.momentum, status.craft, bench)
}

spec fn refuses(reply: Reply, bench: Bench, reason: Reason) -> Bool {
  reply is :refused(refusal)
    and refusal.reason == reason
    and refusal.open_cycle == bench.panel.open_cycle
}

spec fn answers_command(
  reply: Reply,
  before: Bench,
  after: Bench,
  sender: Computer,
  command: Command,
) -> Bool {
  if command.cycle == before.panel.open_cycle - 1 and before.last_report is some(latest) {
    reply is :report(report) and identical(report, latest)
  } else if command.cycle != before.panel.open_cycle {
    refuses(reply, after, :wrong_cycle)
  } else if before.panel.commands[Int(sender)] is some(first) and first != command {
    refuses(reply, after, :changed_command)
  } else {
    reply is :waiting(waiting)
      and waiting.cycle == command.cycle
      and waiting.missing == after.panel.missing()
  }
}

// The next cycle starts afresh, and the report is kept for a computer that asks again.
spec fn opens_next_cycle(report: Report, before: Bench, after: Bench) -> Bool {
  report.cycle == before.panel.open_cycle
    and after.panel.open_cycle == report.cycle + 1
    and after.panel.commands == [none, none, none]
    and after.deadline is none
    and after.last_report is some(kept)
    and identical(kept, report)
}

// No cycle changes the patience, the warning's level or the external torque.
spec fn keeps_settings(before: Bench, after: Bench) -> Bool {
  after.patience == before.patience
    and after.warning_rpm == before.warning_rpm
    and identical(after.craft.external_torque, before.craft.external_torque)
}
