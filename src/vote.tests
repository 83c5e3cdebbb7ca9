const right: Torque = [5000, -2000, 0]
const wrong: Torque = [-9_000_000, 0, 7]

test "two that agree win, wherever the wrong one sits" {
  expect decide([wrong, right, right]) == right
  expect decide([right, wrong, right]) == right
  expect decide([right, right, wrong]) == right
  expect decide([right, none, right]) == right
}

test "there's no torque unless two agree" {
  expect decide([none, none, none]) is none
  expect decide([right, none, none]) is none
  expect decide([right, wrong, none]) is none
  expect decide([right, wrong, [0, 0, 0]]) is none
}

test "commands agree up to 100 µN·m apart on each axis, and their midpoint is taken" {
  expect decide([[0, 0, 0], [100, -100, 100], none]) == [50, -50, 50]
  expect decide([[0, 0, 0], each([101, 0, 0], [0, -101, 0], [0, 0, 101]), none]) is none
}

test "a command that agrees with no other has no pull on the result" {
  expect decide([[0, 0, 0], [100, 0, 0], each([201, 0, 0], [-101, 0, 0])]) == [50, 0, 0]
}

test "a command that agrees with one of a pair can't pull the result outside the pair" {
  expect decide([[0, 0, 0], [10, 0, 0], [110, 100, -100]]) == [10, 0, 0]
}

fn widened(small: [i8; 3]) -> Torque { [small[0], small[1], small[2]] }

test "the order of the computers doesn't matter" (offsets: [[i8; 3]; 3]) {
  [a, b, c] = [widened(offsets[0]), widened(offsets[1]), widened(offsets[2])]
  expect decide([a, b, c]) == decide([b, c, a]) and decide([a, b, c]) == decide([b, a, c])
}
