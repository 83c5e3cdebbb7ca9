const right: Torque = [5000, -2000, 0]
const wrong: Torque = [-9_000_000, 0, 7]

fn asking(torque: Torque, unload: Bool) -> Command { Command { cycle: 1, torque, unload } }

// The vote's torque, when nobody asks to unload.
fn torque_voted(torques: [Torque?; 3]) -> Torque? {
  commands = torques.map(torque => torque.map(value => asking(value, false)))
  decide_torque([commands[0], commands[1], commands[2]])
}

test "two that agree win, wherever the wrong one sits" {
  expect torque_voted([wrong, right, right]) == right
  expect torque_voted([right, wrong, right]) == right
  expect torque_voted([right, right, wrong]) == right
  expect torque_voted([right, none, right]) == right
}

test "there's no torque unless two agree" {
  expect torque_voted([none, none, none]) is none
  expect torque_voted([right, none, none]) is none
  expect torque_voted([right, wrong, none]) is none
  expect torque_voted([right, wrong, [0, 0, 0]]) is none
}

test "commands agree up to 100 µN·m apart on each axis, and their midpoint is taken" {
  expect torque_voted([[0, 0, 0], [100, -100, 100], none]) == [50, -50, 50]
  expect torque_voted([[0, 0, 0], each([101, 0, 0], [0, -101, 0], [0, 0, 101]), none]) is none
}

test "a command that agrees with no other has no pull on the result" {
  expect torque_voted([[0, 0, 0], [100, 0, 0], each([201, 0, 0], [-101, 0, 0])]) == [50, 0, 0]
}

test "a command that agrees with one of a pair can't pull the result outside the pair" {
  expect torque_voted([[0, 0, 0], [10, 0, 0], [110, 100, -100]]) == [10, 0, 0]
}

fn widened(small: [i8; 3]) -> Torque { [small[0], small[1], small[2]] }

test "the order of the computers doesn't matter" (offsets: [[i8; 3]; 3]) {
  [a, b, c] = [widened(offsets[0]), widened(offsets[1]), widened(offsets[2])]
  expect torque_voted([a, b, c]) == torque_voted([b, c, a])
    and torque_voted([a, b, c]) == torque_voted([b, a, c])
}

test "commands don't agree unless both or neither ask to unload" {
  commands: Commands = [asking(right, true), asking(right, false), none]
  expect decide_torque(commands) is none and not decide_unload(commands)
}

test "two that agree decide whether to unload, and the third has no pull on the torque" {
  unload = each(false, true)
  var commands: Commands = [asking([0, 0, 0], unload), asking([100, 0, 0], unload), none]
  commands[2] = asking([90, 0, 0], not unload)
  commands.swap(2, each(0..3))
  expect decide_torque(commands) == [50, 0, 0] and decide_unload(commands) == unload
}

test "two that ask to unload don't get their way unless their torques agree" {
  expect not decide_unload([asking(right, true), asking(wrong, true), none])
  expect not decide_unload([asking(right, true), asking(wrong, true), asking(right, false)])
}
