# Notes

## Open questions about the spec
None.

## Rules that must always hold
1. One wrong computer can never outvote two that agree.
2. Commands with different cycle numbers are never compared or combined.
3. When the wheels alone can't deliver the full torque, it's scaled down with its direction
   preserved, and no further than it has to be to keep rule 8.
4. No wheel passes its speed limit or its motor's limit, and a failed wheel is never driven.
5. A computer that keeps disagreeing is sidelined, and one that agrees with another never is.
6. A computer by itself can't move the craft, use up a cycle, or speak for another.
7. Whatever the level, no cycle takes a wheel that's within 5,999 rpm past that speed unless the
   warning to unload was already on.
8. The craft never feels drag in a cycle in which the wheels alone could have given it the voted
   torque, whole or scaled down by whole steps, without any.
9. Commands agree if their torques are within 100 µN·m on every axis, and their `unload` is the
   same.
10. A computer is sidelined as soon as its faults outnumber its agreements by three over some run of
    cycles, and never otherwise. Once reinstated, it starts afresh. Missing a cycle's deadline is a
    fault.
11. A sidelined computer breaks no tie. If the other two disagree, the wheels are asked for zero.
12. A cycle is 0.1 s of simulated time, which passes when the cycle is decided. The computers can't
    skip a cycle number.
13. With two failed wheels, a command is never bent into the plane that the other two span.
14. If the bench starts, each of the four callers can send any request of the protocol with its
    token, and be answered.
15. No message, reply or log gives a token away.
16. Unloading adds no net torque: the thrusters and wheels together give the craft exactly the
    `torque` and `drag` that the wheels alone would have given it in that cycle. So it leaves a
    still craft still, but can change the path of a turning one, which the wheels' momentum steers.
17. The thrusters fire only in a cycle for which two agreeing computers asked them to.
18. Fuel never goes below zero. Only thrust or the operator changes it, and no thrust is free.
19. The warning is never off while a wheel, failed or not, has reached its level or 5,979 rpm.
20. Only the operator changes that level, and doing so changes no vote, wheel, fuel or motion.
21. The craft's motion is right over a whole flight, and not only from one cycle to the next, within
    the limits that README.md gives.

## Other rules that a user would notice
- With two failed wheels, a command outside the others' plane is scaled to nothing, unless at some
  step of scale the failed wheels' friction is exactly the part that's outside it.
- A computer's first command for a cycle stands. A repeat only changes where its report is sent.
- Only the latest report is kept. A command for that cycle gets it again, whatever its torque and
  `unload`, and with the `fuel`, `warning_rpm` and `needs_unloading` that it had then. A command for
  an earlier one is refused as `wrong_cycle`.
- A refused command isn't a vote, so a computer that only sends those is `missing`.
- While fewer than two computers count and send, the open cycle waits and no simulated time passes.
- If a wrong computer and a right one are heard, and the other right one misses the deadline, the
  cycle has no majority.
- Before a computer is called missing, the bench handles the datagrams that have already arrived, up
  to 4,096 of them. So a command that came in time counts even if the bench was held up, and one
  that came late then counts too.
- Reinstating a computer that isn't sidelined leaves its faults as they are.
- A sidelined computer still gets the reports that it asks for. If it's reinstated, a command that
  it has already sent for the open cycle counts.
- A midpoint is rounded toward zero, and a wheel's `rpm` is cut to three places.
- A wheel is `saturated` within 1 rpm of its limit.
- Wheels may change speed under a zero command, as after a repair, to even out what they store. The
  craft doesn't feel that.
- `"unload":null` is `malformed`. So is a `set_fuel` or a `set_warning` with a bad number, even from
  a computer, since a request is read before its sender's rights are checked. Like any whole number
  here, it's written with no point and no exponent.
- A cycle is paid for from the fuel that's there when it runs, even if `set_fuel` came after some of
  its commands.
- The operator's requests take effect in the order that they arrive, so wait for each one's reply.
- The bench exits with 2 if TOKENS doesn't name exactly `a`, `b`, `c` and `operator`.
- TOKENS may also be a JSON object from token to name, and may list several tokens for one caller.
  Every one of them is checked, so one that can't be sent stops the bench from starting.
- In a token, a space means the ASCII one. A no-break space can be sent, and is accepted.
