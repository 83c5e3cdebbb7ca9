# Notes

## Open questions about the spec
- **How close is "agree"?** Here, within 100 µN·m on every axis, so that computers that round
  differently still agree.
- **What is "keeps disagreeing"?** Here, three faults with no agreement in between. Missing a
  cycle's deadline is a fault too, or a dead computer would slow every cycle for ever.
- **Does a sidelined computer break a tie?** Here it doesn't. If the other two then disagree, the
  wheels deliver no torque. Only the operator brings it back.
- **Is a cycle real time?** Here it's 0.1 s of simulated time, which passes when the cycle is
  decided, so a test runs as fast as it can send. The computers can't skip a cycle number.
- **With two failed wheels,** the other two span only a plane. A command outside that plane has no
  part with the same direction, so it's scaled to nothing rather than bent into the plane.

## Rules that must always hold
1. One wrong computer can never outvote two that agree.
2. Commands with different cycle numbers are never compared or combined.
3. When the wheels can't deliver the full torque, it's scaled down with its direction preserved,
   and no further than it has to be.
4. No wheel passes its speed limit or its motor's limit, and a failed wheel is never driven.
5. A computer that keeps disagreeing is sidelined, and one that agrees with another never is.
6. A computer by itself can't move the craft, use up a cycle, or speak for another.
7. The warning to unload is on before any wheel reaches its speed limit.

## Other rules that a user would notice
