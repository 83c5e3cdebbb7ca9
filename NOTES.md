# Notes

## Open questions about the spec
None.

## Rules that must always hold
1. One wrong computer can never outvote two that agree, and a computer by itself can't move the
   craft, use up a cycle, or speak for another.
2. Commands with different cycle numbers are never compared or combined, and no number is skipped.
3. A computer is sidelined as soon as its faults outnumber its agreements by three over some run of
   cycles, and never otherwise, so never by a vote in which it agrees with another. It then breaks
   no tie, and once reinstated, it starts afresh.
4. When the wheels alone can't deliver the full torque, it's scaled down and never bent, not even
   into the plane of the last two working wheels. The craft feels no drag if some scale avoids it,
   and the torque is scaled down no further than it then has to be.
5. No wheel passes its speed limit or its motor's limit, and a failed wheel is never driven.
6. The warning is never off while a wheel, failed or not, has reached its level or 5,979 rpm, so no
   cycle takes a wheel past 5,999 rpm unless it was already on. Only the operator changes the level.
7. The thrusters fire only in a cycle for which two agreeing computers asked them to.
8. Unloading adds no net torque: the thrusters and wheels together give the craft exactly the
   `torque` and `drag` that the wheels alone would have given it in that cycle.
9. Fuel never goes below zero. Only thrust or the operator changes it, and no thrust is free.
10. The craft's motion is right over a whole flight, and not only from one cycle to the next, within
    the limits that README.md gives.
11. If the bench starts, each of the four callers can send any request of the protocol with its
    token, and be answered.
12. No message, reply or log gives a token away.

## Other rules that a user would notice
- A computer's first command for a cycle stands. A repeat only changes where its report is sent.
- Only the latest report is kept. A command for that cycle gets it again unchanged, whatever its
  torque and `unload`, and one for an earlier cycle is refused as `wrong_cycle`.
- A refused command isn't a vote, so a computer that only sends those is `missing`.
- If the bench is held up past a deadline, a command that has arrived by the time it goes on counts,
  even one that came late.
- A sidelined computer still gets the reports that it asks for. If it's reinstated, a command that
  it has already sent for the open cycle counts.
- A midpoint is rounded toward zero, and a wheel's `rpm` is cut to three places.
- With two failed wheels, a command outside the others' plane is scaled to nothing, unless at some
  step of scale the failed wheels' friction is exactly the part that's outside it.
- Wheels may change speed under a zero command, as after a repair, to even out what they store. The
  craft doesn't feel that.
- A cycle is paid for from the fuel that's there when it runs, even if `set_fuel` came after some of
  its commands.
- The operator's requests take effect in the order that they arrive, so wait for each one's reply.
- `"unload":null` is `malformed`. So is a `set_fuel` or a `set_warning` with a bad number, even from
  a computer, since a request is read before its sender's rights are checked. Like any whole number
  here, it's written with no point and no exponent.
- The bench exits with 2 if TOKENS doesn't name exactly `a`, `b`, `c` and `operator`.
- TOKENS may also be a JSON object from token to name, and may list several tokens for one caller.
  Every one of them is checked, so one that can't be sent stops the bench from starting.
- In a token, a space means the ASCII one. A no-break space can be sent, and is accepted.
