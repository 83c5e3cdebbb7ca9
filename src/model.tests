// The bench's rules as README.md gives them, written the slow and obvious way. It takes only types
// from the code that it checks.
import ./computer { Computer }
import ./panel { Command, Verdict }
import ./torque { Component, Torque }

pub data Voting {
  cycle: Int = 1,
  torques: Map<Computer, Torque> = Map(),
  faults: Map<Computer, Int> = Map(),
  deadline: MonotonicTime? = none,
}

pub fn Voting.send(edit self, computer: Computer, command: Command) {
  if command.cycle == @cycle and not @torques.has(computer) { @torques[computer] = command.torque }
}

fn Voting.is_out(self, computer: Computer) -> Bool { (@faults.get(computer) else 0) >= 3 }

pub fn Voting.reinstate(edit self, computer: Computer) {
  if @is_out(computer) { @faults[computer] = 0 }
}

fn Voting.torque_of(self, computer: Computer) -> Torque {
  @torques.get(computer) else panic("that computer wasn't heard")
}

fn are_near(one: Torque, other: Torque) -> Bool {
  [0, 1, 2].all(axis => (one[axis] - other[axis]).abs() <= 100)
}

fn middle_of(torques: [Torque], axis: Int) -> Component {
  values = torques.map(torque => Int(torque[axis])).sorted()
  if values.size == 3 { values[1] } else { values.sum() / 2 }
}

// The patience is one second.
pub fn Voting.vote_if_due(edit self, now: MonotonicTime) -> Verdict? {
  voters = Computer.all.filter(computer => not @is_out(computer))
  heard = voters.filter(computer => @torques.has(computer))
  if heard.size < 2 { return none }
  if @deadline is none { @deadline = now + 1s }
  if heard != voters and @deadline is some(deadline) and now < deadline { return none }

  agreed =
    heard.filter(one => heard.count(other => are_near(@torque_of(one), @torque_of(other))) > 1)
  if not agreed.is_empty() {
    for computer in voters {
      if agreed.has(computer) { @faults[computer] = 0 } else { @faults.increment(computer) }
    }
  }

  torques = agreed.map(computer => @torque_of(computer))
  verdict = Verdict {
    outcome: match agreed.size {
      0 => :no_majority
      2 => :majority
      else => :unanimous
    },
    torque: if agreed.is_empty() {
      none
    } else {
      [middle_of(torques, 0), middle_of(torques, 1), middle_of(torques, 2)]
    },
    agreed,
    disagreed: heard.filter(computer => not agreed.has(computer)),
    missing: voters.filter(computer => not heard.has(computer)),
    sidelined: Computer.all.filter(computer => @is_out(computer)),
  }

  self = Voting { cycle: @cycle + 1, faults: @faults }
  verdict
}
