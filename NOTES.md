# Notes

## Open questions about the spec
- **Should a computer that floods the bench be kept apart from the others?** Here all callers share
  one socket. Valid requests at some 400,000 a second fill it, so the system drops the others'
  commands, and a healthy computer that doesn't repeat itself within the patience gets a fault. That
  can cost two that agree their majority. A port for each caller would prevent it.
- **With two failed wheels, may a third computer cost the other two their torque?** Here it can.
  With wheels 0 and 1 failed, [0,50000,-50000] and [0,50010,-50010] are delivered whole. If the
  third sends [0,50110,-49910], which agrees with only the second, the vote is `unanimous` and the
  median is [0,50010,-50000]. That's outside the plane, so by rule 13 nothing is delivered, and
  nobody gets a fault. The alternative is the midpoint of the closest two, which wouldn't always lie
  between every two that agree.
- **Should the warning be on when nothing is stored?** Here it goes by the fastest wheel, for rule
  7. The others have to keep pace with a wheel that fails near its limit, so after a full unloading
  all four can be at 5,020 rpm with `stored` at zero, and the warning stays on for 320 more cycles.
  The alternative is to warn by `stored`, and to have a second warning for speed.
- **How fast a spin does the bench have to follow?** Here the craft moves in steps of 10 ms. In
  trials of 3,000 cycles of free tumbling, its energy drifted by 0.1% at 10 rad/s, and by 50% at 33
  rad/s, where it ended up spinning about another axis. Only an external torque gets it that fast.
  The alternative is more steps as it speeds up, which makes those cycles slower.

## Rules that must always hold
1. One wrong computer can never outvote two that agree.
2. Commands with different cycle numbers are never compared or combined.
3. When the wheels can't deliver the full torque, it's scaled down with its direction preserved,
   and no further than it has to be to keep rule 8.
4. No wheel passes its speed limit or its motor's limit, and a failed wheel is never driven.
5. A computer that keeps disagreeing is sidelined, and one that agrees with another never is.
6. A computer by itself can't move the craft, use up a cycle, or speak for another.
7. The warning to unload is on before any wheel reaches its speed limit.
8. The craft never feels drag in a cycle in which the wheels could have given it the voted torque,
   whole or scaled down by whole steps, without any.
9. Commands agree if they're within 100 µN·m on every axis.
10. Three faults with no agreement in between sideline a computer, and missing a cycle's deadline is
    a fault.
11. A sidelined computer breaks no tie. If the other two disagree, the wheels are asked for zero.
12. A cycle is 0.1 s of simulated time, which passes when the cycle is decided. The computers can't
    skip a cycle number.
13. With two failed wheels, a command is never bent into the plane that the other two span.
14. If the bench starts, each of the four callers can send any request of the protocol with its
    token, and be answered.
15. No message, reply or log gives a token away.

## Other rules that a user would notice
- With two failed wheels, a command outside the others' plane is scaled to nothing, unless at some
  step of scale the failed wheels' friction is exactly the part that's outside it.
- A computer's first command for a cycle stands. A repeat only changes where its report is sent.
- Only the latest report is kept. A command for that cycle gets it again, whatever its torque, and a
  command for an earlier one is refused as `wrong_cycle`.
- A refused command isn't a vote, so a computer that only sends those is `missing`.
- While fewer than two computers count and send, the open cycle waits and no simulated time passes.
- If a wrong computer and a right one are heard, and the other right one misses the deadline, the
  cycle has no majority.
- Before a computer is called missing, the bench handles the datagrams that have already arrived, up
  to 4,096 of them. So a command that came in time counts even if the bench was held up, and one
  that came late then counts too.
- A vote with no majority neither adds nor clears a fault.
- A sidelined computer still gets the reports that it asks for. If it's reinstated, a command that
  it has already sent for the open cycle counts.
- A midpoint is rounded toward zero, and a wheel's `rpm` is cut to three places.
- A wheel is `saturated` within 1 rpm of its limit. A failed wheel's speed counts toward the warning.
- Wheels may change speed under a zero command, as after a repair, to even out what they store. The
  craft doesn't feel that.
- The operator's requests take effect in the order that they arrive, so wait for each one's reply.
- The craft moves in steps of 10 ms, so its rate and attitude lose accuracy if an external torque
  spins it up to many rad/s.
- The bench exits with 2 if TOKENS doesn't name exactly `a`, `b`, `c` and `operator`.
- TOKENS may also be a JSON object from token to name, and may list several tokens for one caller.
  Every one of them is checked, so one that can't be sent stops the bench from starting.
- In a token, a space means the ASCII one. A no-break space can be sent, and is accepted.
