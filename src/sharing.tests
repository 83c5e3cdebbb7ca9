// 1 mN·m about each axis, as a change in speed.
const milli = 1_000_000_000

const free = Reach { low: -50 * milli, high: 50 * milli }
const stuck = Reach { low: 0, high: 0 }
const at_rest: [Speed; 4] = [0, 0, 0, 0]

test "a torque about one axis is shared equally" {
  expect share_out([40_000, 0, 0], [free; 4], at_rest)
    == Share { scale: full_scale, changes: [-10 * milli, -10 * milli, 10 * milli, 10 * milli] }
}

test "a torque that's too large is scaled on every axis, and not clipped on one" {
  share = share_out([0, 600_000, 200_000], [free; 4], at_rest)
  expect share.scale == full_scale / 4
  expect share.changes == [-50 * milli, 50 * milli, -25 * milli, 25 * milli]
}

test "a limit on the scale counts only if it's below what the wheels can deliver" {
  expect share_out([40_000, 0, 0], [free; 4], at_rest, limit: full_scale / 10)
    == Share { scale: full_scale / 10, changes: [-milli, -milli, milli, milli] }
  expect share_out([400_000, 0, 0], [free; 4], at_rest, limit: full_scale - 1).scale
    == full_scale / 2
}

test "three wheels make up for a fourth that can't move" {
  expect share_out([40_000, 0, 0], [stuck, free, free, free], at_rest)
    == Share { scale: full_scale, changes: [0, 0, 20 * milli, 20 * milli] }
}

test "three wheels make up for a fourth that can only go the wrong way" {
  saturated = Reach { low: 0, high: 50 * milli }
  expect share_out([10_000, 10_000, 10_000], [saturated, free, free, free], at_rest)
    == Share { scale: full_scale, changes: [0, 10 * milli, 10 * milli, 10 * milli] }
}

test "two wheels deliver a torque in their plane, and none of any other" {
  reaches = [stuck, stuck, free, free]
  expect share_out([40_000, 7, -7], reaches, at_rest).scale == full_scale
  expect share_out([40_000, 7, 0], reaches, at_rest) == Share { scale: 0, changes: [0, 0, 0, 0] }
}

test "speed that the wheels have in common is run down, since it stores no momentum" {
  expect share_out([0, 0, 0], [free; 4], [70 * milli; 4]).changes == [-50 * milli; 4]
  expect share_out([0, 0, 0], [free; 4], [8 * milli, 0, 0, 0]).changes == [-4 * milli; 4]
}
