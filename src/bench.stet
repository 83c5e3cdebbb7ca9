// The whole bench, as a plain value: it takes requests and returns replies, and uses no port.
import ./callers { Caller }
import ./cluster { Cluster, can_avoid_drag, can_make, changes_between, exerts }
import ./computer { Computer }
import ./craft { Craft }
import ./panel { Command, Panel }
import ./protocol { Momentum, Reason, Refusal, Reply, Report, Request, Status, Waiting }
import ./torque { no_torque }
import ./vote { has_ally, respects_agreement }

pub type Bench {
  // How long a cycle waits for its third command, once it has two.
  patience: Duration,
  pub readonly deadline: MonotonicTime? = none,
  panel: Panel = Panel(),
  cluster: Cluster = Cluster(),
  craft: Craft = Craft(),
  last_report: Report? = none,
}
  claim if @last_report is some(report) { report.cycle == @panel.open_cycle - 1 }

pub fn Bench.new(patience: Duration) -> Bench { Bench { patience } }

pub fn Bench.answer(edit self, caller: Caller, request: Request) -> Reply {
  // A computer can change nothing but its own ballot.
  claim if caller is :computer(sender) {
    identical(self, Bench { ..old self, panel: @panel })
      and @panel.open_cycle == old @panel.open_cycle
      and @panel.faults == old @panel.faults
      and every other: Computer {
        if other != sender { @panel.ballots[Int(other)] == old @panel.ballots[Int(other)] }
      }
  }

  // Its first command for the open cycle becomes that ballot, and nothing else does.
  claim if caller is :computer(sender) {
    spec earlier = old @panel.ballots[Int(sender)]
    if request is :command(command) and command.cycle == @panel.open_cycle and earlier is none {
      @panel.ballots[Int(sender)] == command
    } else {
      @panel.ballots[Int(sender)] == earlier
    }
  }

  match (caller, request) {
    (:computer(computer), :command(command)) => return @answer_command(computer, command)
    (:operator, :command(_)) => return @refusal(:not_allowed, "only a flight computer can vote")
    (_, :status) => {}
    (:computer(_), _) => return @refusal(:not_allowed, "only the operator can change the bench")
    (:operator, :reinstate(choice)) => @panel.reinstate(choice.computer)
    (:operator, :fail_wheel(choice)) => @cluster.set_failed(choice.wheel, true)
    (:operator, :repair_wheel(choice)) => @cluster.set_failed(choice.wheel, false)
    (:operator, :external_torque(external)) => @craft.set_external_torque(external.torque)
  }

  :status(@status())
}

fn Bench.answer_command(edit self, computer: Computer, command: Command) -> Reply {
  // The computer was late, or its report was lost.
  if @last_report is some(report) and report.cycle == command.cycle { return :report(report) }

  @panel.accept(computer, command) catch rejection {
    return match rejection {
      :wrong_cycle => @refusal(:wrong_cycle, "cycle {command.cycle} isn't open")
      :changed_command => @refusal(:changed_command, "the first command for a cycle stands")
    }
  }

  :waiting(Waiting { cycle: command.cycle, missing: @panel.missing() })
}

// Runs the open cycle if every command has come or its deadline has passed, and returns its report.
// Call it after each request, and at the deadline.
pub fn Bench.run_cycle_if_due(edit self, now: MonotonicTime) -> Report? {
  // One command starts no clock, or a computer that ran ahead could use up the others' cycles.
  claim if not (old @panel).has_quorum() { result is none and identical(self, old self) }

  // A cycle with two commands runs just when nobody is missing or the deadline has passed.
  spec due = old @deadline else (now + old @patience)
  claim if (old @panel).has_quorum() {
    (result is not none) == ((old @panel).missing().is_empty() or now >= due)
  }

  if not @panel.has_quorum() { return none }
  deadline = @deadline else (now + @patience)
  if now < deadline and not @panel.missing().is_empty() {
    @deadline = deadline
    return none
  }

  @deadline = none
  @run_cycle()
}

fn Bench.run_cycle(edit self) -> Report {
  spec counted = (old @panel).counted_commands()
  claim result.cycle == old @panel.open_cycle and @panel.open_cycle == result.cycle + 1
  claim respects_agreement(counted, result.vote.torque)
  claim (result.vote.torque is not none) == (has_ally(counted, :a) or has_ally(counted, :b))

  // The wheels are driven by the vote's torque and nothing else, and hold still if there's none.
  claim can_make(old @cluster, changes_between(old @cluster, @cluster))
  claim exerts(
    changes_between(old @cluster, @cluster),
    result.vote.torque else [0, 0, 0],
    result.delivery.scale.units,
    result.delivery.drag,
  )

  claim (result.delivery.drag == [0, 0, 0])
    == can_avoid_drag(old @cluster, result.vote.torque else [0, 0, 0])

  claim result.momentum.needs_unloading == @cluster.needs_unloading()

  cycle = @panel.open_cycle
  verdict = @panel.close_cycle()
  delivery = @cluster.drive(verdict.torque else no_torque)
  @craft.advance(@cluster.momentum())
  report = Report {
    cycle,
    vote: verdict,
    delivery,
    wheels: @cluster.readings(),
    momentum: momentum_of(@cluster),
    craft: @craft.rotation(),
  }

  @last_report = report
  report
}

fn momentum_of(cluster: Cluster) -> Momentum {
  stored = cluster.momentum()
  Momentum { stored: [stored.x, stored.y, stored.z], needs_unloading: cluster.needs_unloading() }
}

fn Bench.status(self) -> Status {
  Status {
    open_cycle: @panel.open_cycle,
    missing: @panel.missing(),
    sidelined: @panel.sidelined(),
    wheels: @cluster.readings(),
    momentum: momentum_of(@cluster),
    craft: @craft.rotation(),
  }
}

pub fn Bench.refusal(self, reason: Reason, detail: Str) -> Reply {
  :refused(Refusal { reason, detail, open_cycle: @panel.open_cycle })
}
