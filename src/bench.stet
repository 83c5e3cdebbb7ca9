// The whole bench, as a plain value: it takes requests and returns replies, and uses no port.
import ./callers { Caller }
import ./computer { Computer }
import ./panel { Command, Panel }
import ./protocol { Reason, Refusal, Reply, Report, Request, Status, Waiting }

pub type Bench {
  // How long a cycle waits for its third command, once it has two.
  patience: Duration,
  pub readonly deadline: MonotonicTime? = none,
  panel: Panel = Panel(),
  last_report: Report? = none,
}

pub fn Bench.new(patience: Duration) -> Bench { Bench { patience } }

pub fn Bench.answer(edit self, caller: Caller, request: Request) -> Reply {
  // A computer can change nothing but its own ballot.
  claim if caller is :computer(sender) {
    identical(self, Bench { ..old self, panel: @panel })
      and @panel.open_cycle == old @panel.open_cycle
      and @panel.faults == old @panel.faults
      and every other: Computer {
        if other != sender { @panel.ballots[Int(other)] == old @panel.ballots[Int(other)] }
      }
  }

  match (caller, request) {
    (:computer(computer), :command(command)) => return @answer_command(computer, command)
    (:operator, :command(_)) => return @refusal(:not_allowed, "only a flight computer can vote")
    (_, :status) => {}
    (:computer(_), _) => return @refusal(:not_allowed, "only the operator can change the bench")
    (:operator, :reinstate(choice)) => @panel.reinstate(choice.computer)
  }

  :status(@status())
}

fn Bench.answer_command(edit self, computer: Computer, command: Command) -> Reply {
  // The computer was late, or its report was lost.
  if @last_report is some(report) and report.cycle == command.cycle { return :report(report) }

  @panel.accept(computer, command) catch rejection {
    return match rejection {
      :wrong_cycle => @refusal(:wrong_cycle, "cycle {command.cycle} isn't open")
      :changed_command => @refusal(:changed_command, "the first command for a cycle stands")
    }
  }

  :waiting(Waiting { cycle: command.cycle, missing: @panel.missing() })
}

// Runs the open cycle if every command has come or its deadline has passed, and returns its report.
// Call it after each request, and at the deadline.
pub fn Bench.run_cycle_if_due(edit self, now: MonotonicTime) -> Report? {
  // One command starts no clock, or a computer that ran ahead could use up the others' cycles.
  claim if not (old @panel).has_quorum() { result is none and identical(self, old self) }

  if not @panel.has_quorum() { return none }
  deadline = @deadline else (now + @patience)
  if now < deadline and not @panel.missing().is_empty() {
    @deadline = deadline
    return none
  }

  @deadline = none
  @run_cycle()
}

fn Bench.run_cycle(edit self) -> Report {
  cycle = @panel.open_cycle
  report = Report { cycle, vote: @panel.close_cycle() }
  @last_report = report
  report
}

fn Bench.status(self) -> Status {
  Status { open_cycle: @panel.open_cycle, missing: @panel.missing(), sidelined: @panel.sidelined() }
}

pub fn Bench.refusal(self, reason: Reason, detail: Str) -> Reply {
  :refused(Refusal { reason, detail, open_cycle: @panel.open_cycle })
}
