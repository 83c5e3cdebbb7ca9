// Collects the computers' commands, one cycle at a time, puts them to the vote, and sidelines a
// computer that keeps losing it.
import json { Json }
import ./computer { Computer }
import ./sidelining { Faults, count_after, faults_after, faults_to_sideline, mark_of }
import ./torque { Torque }
import ./vote {
  Command, Commands, has_ally, is_torque_decision, is_unload_decision, respects_agreement,
  two_agree,
}

pub type Outcome = unanimous | majority | no_majority

pub data Verdict {
  outcome: Outcome,
  torque: Torque?,
  unload: Bool,
  agreed: List<Computer>,
  disagreed: List<Computer>,
  missing: List<Computer>,
  sidelined: List<Computer>,  // including one that this vote has just sidelined
}

pub Verdict is Json

pub type Panel {
  pub readonly open_cycle: Int = 1,
  pub readonly commands: Commands = [none, none, none],
  pub readonly faults: [Faults; 3] = [0, 0, 0],
}
  // Two computers are always left to vote.
  claim every first: Computer {
    every second: Computer {
      if @faults[Int(first)] == 3 and @faults[Int(second)] == 3 { first == second }
    }
  }

  // Only commands for the open cycle are held, so no vote ever sees two cycle numbers.
  claim every held in @commands {
    if held is some(command) { command.cycle == @open_cycle }
  }

pub fn Panel.new() -> Panel { Panel {} }

pub fn Panel.is_sidelined(self, computer: Computer) -> Bool {
  claim result == (@faults[Int(computer)] == 3)

  @faults[Int(computer)] == faults_to_sideline
}

pub fn Panel.sidelined(self) -> List<Computer> {
  claim every computer: Computer { result.has(computer) == @is_sidelined(computer) }

  Computer.all.filter(computer => @is_sidelined(computer))
}

// Lets a sidelined computer vote again. It does nothing to any other, so it's safe to repeat.
pub fn Panel.reinstate(edit self, computer: Computer) {
  claim not @is_sidelined(computer)
  claim reinstates(old self, self, computer)

  if @is_sidelined(computer) { @faults[Int(computer)] = 0 }
}

pub type Rejection = wrong_cycle | changed_command

// Holds a computer's command for the vote. It's safe to repeat, as UDP may.
pub fn Panel.accept(edit self, computer: Computer, command: Command) fails Rejection {
  // A computer gets one vote, which is the first that it sends, and can touch nobody else's.
  spec earlier = old @commands[Int(computer)]
  claim succeeds == (command.cycle == @open_cycle and (earlier is none or earlier == command))
  claim if succeeds { @commands[Int(computer)] == command } else { self == old self }
  claim every other: Computer {
    if other != computer { @commands[Int(other)] == old @commands[Int(other)] }
  }

  claim self == Panel { ..old self, commands: @commands }

  if command.cycle != @open_cycle { fail :wrong_cycle }
  if @commands[Int(computer)] is some(held) and held != command { fail :changed_command }
  @commands[Int(computer)] = command
}

fn Panel.counted_command(self, computer: Computer) -> Command? {
  if @is_sidelined(computer) { none } else { @commands[Int(computer)] }
}

// The commands that the open cycle's vote would be among, if it were held now.
pub fn Panel.counted_commands(self) -> Commands {
  claim every computer: Computer {
    if @is_sidelined(computer) {
      result[Int(computer)] is none
    } else {
      result[Int(computer)] == @commands[Int(computer)]
    }
  }

  [@counted_command(:a), @counted_command(:b), @counted_command(:c)]
}

// The computers that the open cycle is still waiting for.
pub fn Panel.missing(self) -> List<Computer> {
  claim every computer: Computer {
    result.has(computer) == (@commands[Int(computer)] is none and not @is_sidelined(computer))
  }

  Computer.all.filter(computer => @commands[Int(computer)] is none and not @is_sidelined(computer))
}

// Whether there are enough commands for a vote.
pub fn Panel.has_quorum(self) -> Bool {
  spec counted = @counted_commands()
  claim result
    == ((counted[0] is not none and (counted[1] is not none or counted[2] is not none))
      or (counted[1] is not none and counted[2] is not none))

  @counted_commands().count(command => command is not none) >= 2
}

// Holds the open cycle's vote, and opens the next cycle.
pub fn Panel.close_cycle(edit self) -> Verdict {
  claim is_torque_decision((old self).counted_commands(), result.torque)
  claim respects_agreement((old self).counted_commands(), result.torque)
  claim is_unload_decision((old self).counted_commands(), result.unload)
  claim @open_cycle == old @open_cycle + 1 and @commands == [none, none, none]
  claim counts_faults(old self, self)
  claim describes_vote(result, old self, self)

  counted = @counted_commands()
  torque = vote.decide_torque(counted)
  heard = Computer.all.filter(computer => counted[Int(computer)] is not none)
  agreed = heard.filter(computer => vote.is_seconded(counted, computer))
  disagreed = heard.filter(computer => not agreed.has(computer))
  missing = @missing()

  @faults = [
    faults_after(@faults[0], :a, agreed),
    faults_after(@faults[1], :b, agreed),
    faults_after(@faults[2], :c, agreed),
  ]
  @commands = [none, none, none]
  @open_cycle += 1
  Verdict {
    outcome: outcome_for(agreed.size),
    torque,
    unload: vote.decide_unload(counted),
    agreed,
    disagreed,
    missing,
    sidelined: @sidelined(),
  }
}

table outcome_for(agreeing: Size) -> Outcome {
  3    => :unanimous
  2    => :majority
  else => :no_majority
}

// Whether one computer has a clean record if it was sidelined, and everything else is as it was.
pub spec fn reinstates(before: Panel, after: Panel, named: Computer) -> Bool {
  after.open_cycle == before.open_cycle
    and after.commands == before.commands
    and every computer: Computer {
      spec faults = before.faults[Int(computer)]
      after.faults[Int(computer)] == if computer == named and faults == 3 { 0 } else { faults }
    }
}

// The vote is among the commands that counted, faults are counted by it, and the verdict says so.
pub spec fn holds_the_vote(verdict: Verdict, before: Panel, after: Panel) -> Bool {
  is_torque_decision(before.counted_commands(), verdict.torque)
    and is_unload_decision(before.counted_commands(), verdict.unload)
    and counts_faults(before, after)
    and describes_vote(verdict, before, after)
}

// Whether each computer's faults were counted as the open cycle's vote calls for.
spec fn counts_faults(before: Panel, after: Panel) -> Bool {
  every computer: Computer {
    after.faults[Int(computer)]
      == count_after(before.faults[Int(computer)], mark_of(before.counted_commands(), computer))
  }
}

// Whether the verdict's outcome and lists of names tell the truth about the vote.
spec fn describes_vote(verdict: Verdict, before: Panel, after: Panel) -> Bool {
  counted = before.counted_commands()
  allies = (has_ally(counted, :a), has_ally(counted, :b), has_ally(counted, :c))
  (verdict.outcome == :unanimous) == (allies == (true, true, true))
    and (verdict.outcome == :no_majority) == (allies == (false, false, false))
    and every computer: Computer {
      spec at = Int(computer)
      verdict.agreed.has(computer) == has_ally(counted, computer)
        and verdict.disagreed.has(computer)
          == (counted[at] is not none and not has_ally(counted, computer))
        and verdict.missing.has(computer) == (before.commands[at] is none and before.faults[at] < 3)
        and verdict.sidelined.has(computer) == (after.faults[at] == 3)
    }
}

// Whether two computers that count, and that agree, have both asked to unload in this cycle.
pub spec fn two_ask_to_unload(panel: Panel, cycle: Int) -> Bool {
  any first: Computer {
    any second: Computer {
      asks_to_unload(panel, first, cycle)
        and asks_to_unload(panel, second, cycle)
        and two_agree(panel.counted_commands(), first, second)
    }
  }
}

spec fn asks_to_unload(panel: Panel, computer: Computer, cycle: Int) -> Bool {
  panel.faults[Int(computer)] < 3
    and panel.commands[Int(computer)] is some(command)
    and command.cycle == cycle
    and command.unload
}
