// Turns the computers' commands for one cycle into one torque, and a decision whether to unload.
import ./computer { Computer }
import ./torque { Component, Torque }

// The torques of two commands that agree differ by no more than this on every axis, in µN·m.
const tolerance = 100

// What one computer asks for in one cycle. The panel only puts those of the same cycle to a vote.
pub data Command { cycle: Int, torque: Torque, unload: Bool = false }

// Each computer's command, at the computer's position, or none if it has none.
pub type Commands = [Command?; 3]

pub spec fn is_close(first: Command, second: Command) -> Bool {
  first.unload == second.unload
    and every axis in 0..3 { -100 <= first.torque[axis] - second.torque[axis] <= 100 }
}

pub spec fn two_agree(commands: Commands, first: Computer, second: Computer) -> Bool {
  first != second
    and commands[Int(first)] is some(one)
    and commands[Int(second)] is some(other)
    and is_close(one, other)
}

pub spec fn has_ally(commands: Commands, computer: Computer) -> Bool {
  two_agree(commands, computer, :a)
    or two_agree(commands, computer, :b)
    or two_agree(commands, computer, :c)
}

pub spec fn has_majority(commands: Commands) -> Bool {
  has_ally(commands, :a) or has_ally(commands, :b) or has_ally(commands, :c)
}

// Whether `torque` is, on every axis, somewhere from what one computer asked to what the other did.
pub spec fn is_between(torque: Torque?, one: Torque?, other: Torque?) -> Bool {
  torque is some(value) and one is some(first) and other is some(second) and every axis in 0..3 {
    min(first[axis], second[axis]) <= value[axis] <= max(first[axis], second[axis])
  }
}

// Whatever the third computer says, two that agree get what they asked for.
pub spec fn respects_agreement(commands: Commands, torque: Torque?) -> Bool {
  every first: Computer {
    every second: Computer {
      if two_agree(commands, first, second) {
        is_between(torque, commands[Int(first)]?.torque, commands[Int(second)]?.torque)
      }
    }
  }
}

// Whether `torque` is halfway from one to the other on every axis, rounded toward zero.
spec fn is_midpoint(torque: Torque?, one: Torque?, other: Torque?) -> Bool {
  torque is some(value)
    and one is some(first)
    and other is some(second)
    and every axis in 0..3 { value[axis] == (first[axis] + second[axis]) / 2 }
}

// Whether `torque` is the median of three commands that have allies, or the midpoint of two, or
// else none. The median is the only value that's between each pair.
pub spec fn is_torque_decision(commands: Commands, torque: Torque?) -> Bool {
  (a, b, c) = (commands[0]?.torque, commands[1]?.torque, commands[2]?.torque)
  match (has_ally(commands, :a), has_ally(commands, :b), has_ally(commands, :c)) {
    (true, true, true) =>
      is_between(torque, a, b) and is_between(torque, a, c) and is_between(torque, b, c)
    (true, true, false) => is_midpoint(torque, a, b)
    (true, false, true) => is_midpoint(torque, a, c)
    (false, true, true) => is_midpoint(torque, b, c)
    else => torque is none
  }
}

// Whether `unload` is what every two computers that agree asked for, and false if no two do.
pub spec fn is_unload_decision(commands: Commands, unload: Bool) -> Bool {
  (not unload or has_majority(commands)) and every computer: Computer {
    if has_ally(commands, computer) { commands[Int(computer)]?.unload == unload }
  }
}

fn agree(first: Command, second: Command) -> Bool {
  claim result == is_close(first, second)

  for axis in 0..3 {
    if (first.torque[axis] - second.torque[axis]).abs() > tolerance { return false }
  }

  first.unload == second.unload
}

// Whether the computer's command agrees with at least one other.
pub fn is_seconded(commands: Commands, computer: Computer) -> Bool {
  claim result == has_ally(commands, computer)

  own = commands[Int(computer)] else return false
  Computer.all.any(
    other => other != computer and commands[Int(other)] is some(theirs) and agree(own, theirs)
  )
}

fn seconded_command(commands: Commands, computer: Computer) -> Command? {
  if is_seconded(commands, computer) { commands[Int(computer)] } else { none }
}

fn midpoint(first: Component, second: Component) -> Component { (first + second) / 2 }

fn median(first: Component, second: Component, third: Component) -> Component {
  max(min(first, second), min(max(first, second), third))
}

// Returns the torque that the majority wants, or none if no two commands agree.
//
// Agreement isn't transitive: a wrong command may agree with just one of two right ones. Taking the
// median, and not the mean, keeps the result between the right ones even then.
pub fn decide_torque(commands: Commands) -> Torque? {
  claim is_torque_decision(commands, result)
  claim respects_agreement(commands, result)

  // No computer gets its way alone.
  claim (result is not none) == has_majority(commands)

  a = seconded_command(commands, :a)?.torque
  b = seconded_command(commands, :b)?.torque
  c = seconded_command(commands, :c)?.torque
  match (a, b, c) {
    (some(p), some(q), some(r)) => [
      median(p[0], q[0], r[0]),
      median(p[1], q[1], r[1]),
      median(p[2], q[2], r[2]),
    ]
    (some(p), some(q), none) | (some(p), none, some(q)) | (none, some(p), some(q)) => [
      midpoint(p[0], q[0]),
      midpoint(p[1], q[1]),
      midpoint(p[2], q[2]),
    ]
    else => none
  }
}

// Returns whether the majority wants to unload. Any two pairs of three computers have one in
// common, so all that are seconded have asked for the same.
pub fn decide_unload(commands: Commands) -> Bool {
  claim is_unload_decision(commands, result)

  Computer.all.any(computer => seconded_command(commands, computer)?.unload == true)
}
