// Follows a motion through a cycle, by the Bulirsch-Stoer method. Each pass goes through the cycle
// in two more steps than the last, and the passes so far are extrapolated to what steps of no
// length would give.
import extra/space { Quat }
import ./motion { Motion, Torques }

// A tumble magnifies each cycle's error for the rest of the flight, so a cycle is worked out almost
// to the last digit. That takes a few passes for a slow craft, and all of these at 10 rad/s.
const max_passes = 8
const negligible_change = 1e-12

// If the passes run out before the estimate settles, this returns the best so far, and nothing says
// so. That keeps a cycle quick at any rate, and is why README.md promises nothing above 10 rad/s.
pub fn motion_after(start: Motion, torques: Torques, seconds: F64) -> Motion {
  // Each of these draws on one pass and all the later ones, so the first is the best.
  var estimates: List<Motion> = [in_steps(start, torques, seconds, 2)]
  for pass in 2..=max_passes {
    earlier_best = estimates[0]
    estimates.push(in_steps(start, torques, seconds, 2 * pass))
    for at in reverse 0..pass - 1 {
      step_ratio = F64(pass) / F64(at + 1)
      estimates[at] =
        extrapolated(estimates[at], estimates[at + 1], 1 / (step_ratio * step_ratio - 1))
    }

    if distance(estimates[0], earlier_best) <= negligible_change { break }
  }

  best = estimates[0]
  Motion {
    ..best,
    attitude: best.attitude.normalize() else panic("an estimate of a rotation isn't zero"),
  }
}

// This is the midpoint method: each move spans two steps, at the pace that's found between them.
// Over an even number of steps, its error has only even powers of a step's length, which the
// extrapolation relies on.
fn in_steps(start: Motion, torques: Torques, seconds: F64, steps: Int) -> Motion {
  step_seconds = seconds / F64(steps)
  var behind = start, ahead = start.moved(start, torques, step_seconds)
  for _ in 1..steps {
    behind = behind.moved(ahead, torques, 2 * step_seconds)
    swap(edit behind, edit ahead)
  }

  ahead
}

// The estimate that's `factor` times as far again from `rougher` as `finer` is. Its attitude is a
// little off a rotation. The wheels' momentum changes steadily, so every pass has that right.
fn extrapolated(rougher: Motion, finer: Motion, factor: F64) -> Motion {
  var parts = finer.attitude.parts
  for at in 0..4 {
    parts[at] += (parts[at] - rougher.attitude.parts[at]) * factor
  }

  Motion {
    ..finer,
    attitude: Quat { parts },
    total_momentum: finer.total_momentum + (finer.total_momentum - rougher.total_momentum) * factor,
  }
}

fn distance(one: Motion, other: Motion) -> F64 {
  var squares = 0.0
  for at in 0..4 {
    gap = one.attitude.parts[at] - other.attitude.parts[at]
    squares += gap * gap
  }

  squares.sqrt() + (one.total_momentum - other.total_momentum).length()
}
