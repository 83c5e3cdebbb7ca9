// Divides a torque among the four wheels, and scales it down if they can't deliver all of it.
//
// The wheels' axes point along (1, 1, 1), (1, -1, -1), (-1, 1, -1) and (-1, -1, 1), at the corners
// of a regular tetrahedron. That gives the problem an exact answer in integers, so scaling never
// bends a torque, even by a rounding error. The axes add up to zero, so changing every wheel's
// speed by the same amount has no effect on the craft. That common amount is the one freedom that
// there is to work around a failed or saturated wheel.
import ./scale { Scale, at_scale, full_scale }
import ./torque { ExactTorque, Torque }
import ./wheel { Change, Reach, Speed }

pub data Share { scale: Scale, changes: [Change; 4] }

pub type WheelIndex = Int where 0 <= it <= 3

// How much a wheel's speed changes for each step of scale, before the common amount is added.
type Weight = Int where -30_000_000 <= it <= 30_000_000

// The torque on the craft, in pN·m, from these changes in the wheels' speeds.
pub spec fn reaction(changes: [Int; 4]) -> ExactTorque {
  ExactTorque {
    x: -(changes[0] + changes[1] - changes[2] - changes[3]),
    y: -(changes[0] - changes[1] + changes[2] - changes[3]),
    z: -(changes[0] - changes[1] - changes[2] + changes[3]),
  }
}

// Whether the changes deliver the command times one factor, which is the same on every axis.
pub spec fn delivers(changes: [Int; 4], command: Torque, scale: Int) -> Bool {
  reaction(changes) == at_scale(command, scale)
}

pub spec fn is_within(changes: [Int; 4], reaches: [Reach; 4]) -> Bool {
  every at in 0..4 { reaches[at].low <= changes[at] <= reaches[at].high }
}

// Whether the wheels can deliver the command at some scale up to the limit. Zero needn't be one of
// them, since a saturated wheel may only be able to follow a failed one while the command is
// slowing it down.
pub fn can_deliver(command: Torque, reaches: [Reach; 4], limit: Scale = full_scale) -> Bool {
  claim every changes: [Int; 4] {
    every scale: Scale {
      if scale <= limit and is_within(changes, reaches) and delivers(changes, command, scale) {
        result
      }
    }
  }

  largest_scale(weights_for(command), reaches, limit) is not none
}

// Adds up an amount for each wheel, as a vector along that wheel's axis.
pub fn along_axes(amounts: [Speed; 4]) -> [Int; 3] {
  [w0, w1, w2, w3] = amounts
  [w0 + w1 - w2 - w3, w0 - w1 + w2 - w3, w0 - w1 - w2 + w3]
}

fn weights_for(command: Torque) -> [Weight; 4] {
  [x, y, z] = command
  [-x - y - z, -x + y + z, x - y + z, x + y - z]
}

// A common amount that suits every wheel exists just when no two wheels are asked to move further
// apart than their reaches allow. So each pair of wheels puts a limit on the scale, from above or
// from below, and there may be no scale that meets them all.
fn largest_scale(weights: [Weight; 4], reaches: [Reach; 4], limit: Scale) -> Scale? {
  claim if result is some(largest) {
    largest <= limit and all_pairs_fit(weights, reaches, largest)
  }

  claim every scale: Scale {
    if scale <= limit and all_pairs_fit(weights, reaches, scale) {
      result is some(largest) and scale <= largest
    }
  }

  var lowest = 0, highest = Int(limit)
  for up in 0..4 {
    for down in 0..4 {
      spread = weights[up] - weights[down]
      room = reaches[up].high - reaches[down].low
      (low, high) = scales_that_fit(spread, room)
      lowest = max(lowest, low)
      highest = min(highest, high)
      prove every scale: Scale {
        if lowest <= scale <= highest { pair_fits(weights, reaches, up, down, scale) }
      }
    }
  }

  if lowest <= highest { Scale(highest) } else { none }
}

// The first and the last scale that keep a pair within its room. If none does, they're out of
// order.
fn scales_that_fit(spread: Int, room: Int) -> (Int, Int) {
  proved require room > Int.min_value() and spread > Int.min_value()
  claim every scale: Scale { (result.0 <= scale <= result.1) == (scale * spread <= room) }

  if spread > 0 { return (0, room.floor_div(spread)) }
  if spread < 0 { return ((-room).ceil_div(-spread), full_scale) }
  if room >= 0 { (0, full_scale) } else { (full_scale, 0) }
}

spec fn all_pairs_fit(weights: [Weight; 4], reaches: [Reach; 4], scale: Int) -> Bool {
  every up in 0..4 {
    every down in 0..4 { pair_fits(weights, reaches, up, down, scale) }
  }
}

spec fn pair_fits(
  weights: [Weight; 4],
  reaches: [Reach; 4],
  up: Int,
  down: Int,
  scale: Int,
) -> Bool {
  scale * (weights[up] - weights[down]) <= reaches[up].high - reaches[down].low
}

fn least(values: [Int; 4]) -> Int { min(min(values[0], values[1]), min(values[2], values[3])) }

fn greatest(values: [Int; 4]) -> Int { max(max(values[0], values[1]), max(values[2], values[3])) }

pub inline fn each_wheel<T>(f: fn(WheelIndex) -> T) -> [T; 4] { [f(0), f(1), f(2), f(3)] }

// Delivers as much of the command as the reaches and the limit allow. Of the ways to do that, it
// picks the one that leaves the fastest wheel slowest, which puts saturation off for as long as
// possible.
pub fn share_out(
  command: Torque,
  reaches: [Reach; 4],
  speeds: [Speed; 4],
  limit: Scale = full_scale,
) -> Share {
  proved require can_deliver(command, reaches, limit)
  claim never panics
  claim is_within(result.changes, reaches)
  claim delivers(result.changes, command, result.scale) and result.scale <= limit

  // Nothing that the wheels could do would deliver more of it.
  claim every changes: [Int; 4] {
    every scale: Scale {
      if scale <= limit and is_within(changes, reaches) and delivers(changes, command, scale) {
        scale <= result.scale
      }
    }
  }

  weights = weights_for(command)
  scale = largest_scale(weights, reaches, limit) else panic("can_deliver found a scale")
  parts = each_wheel(at => scale * weights[at])

  lowest_common = greatest(each_wheel(at => reaches[at].low - parts[at]))
  highest_common = least(each_wheel(at => reaches[at].high - parts[at]))
  unbalanced = each_wheel(at => speeds[at] + parts[at])
  balancing = -(least(unbalanced) + greatest(unbalanced)) / 2
  common = balancing.clamp(lowest_common, highest_common)

  Share {
    scale,
    changes: [parts[0] + common, parts[1] + common, parts[2] + common, parts[3] + common],
  }
}
