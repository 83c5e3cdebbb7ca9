# Reviews

## 2027-01-07, after the warning's level (ba64550)

All of this was tried on the built program, over real sockets. It found one bug.

- The ticket's cases, and levels at the edges, changed in mid-cycle and near the limit.
- 118,300 drawn cycles with failures, saturation, unloading and little fuel. Torque, momentum, fuel
  and the warning added up in each, and all 40 flights could then be unloaded.
- Odd JSON, numbers out of range, strangers, empty and huge datagrams, and odd TOKENS and patiences.
- Repeats and losses while the operator acts, reinstating in mid-cycle, the bench held up past a
  deadline, floods, SIGTERM in a flood, a second bench on the port, and 200,000 cycles in a row.
- The craft's motion over whole flights, against Euler's equations.

### Bug: a tumbling craft's `rate` and `attitude` go wrong below 10 rad/s

**Input.** On a fresh bench, the operator sets `external_torque` to [0,10000000,10000000], and sets
it to [0,0,0] after cycle 65. All three computers send [0,0,0] in every cycle. The wheels stay at
rest, and the craft never turns faster than 8.72 rad/s.

**Right answer.** README.md says that `rate` and `attitude` are meant to be right up to 10 rad/s.
The right values below are from Euler's equations for moments of 12, 10 and 8 kg·m², by the classic
Runge-Kutta method in steps of 1 ms. The flight isn't one that's too sensitive to follow: steps of
2 ms move report 3,000's attitude by 0.00001°, and 1 µN·m less about z moves it by 0.013°.

**What it did.** Nothing in the reports says that they're off.

| Report | Right `rate` | Reported `rate` | `attitude` is off by |
|-|-|-|-|
| 100 | [1.390, -0.708, 8.576] | [1.383, -0.735, 8.576] | 0.4° |
| 600 | [-1.457, 0.199, 8.593] | [-1.413, 0.545, 8.587] | 5.7° |
| 1,200 | [-1.437, -0.424, 8.588] | [-1.423, 0.429, 8.594] | 15° |
| 3,000 | [-0.777, -1.920, 8.459] | [-1.330, 0.807, 8.585] | 60° |

Report 3,000's `attitude` should be [0.463, -0.017, 0.226, -0.857], and is
[0.322, -0.228, -0.228, -0.890]. With [10000000,0,10000000] for 30 cycles, the craft stays under
4.3 rad/s, and is off by 13° in report 3,000 and 71° in report 6,030.

It takes a tumble of several rad/s. One of 0.9 rad/s was off by 0.06° after 6,000 cycles, a flight
on wheels and thrusters alone by 0.02°, and a spin of 9.9 rad/s about z alone by under 0.001°.

### For the owner to decide

- **Should the warning come before a wheel is `saturated`?** Rule 7 is about 6,000 rpm itself, but
  `saturated` starts above 5,999. Set the level to 6,000, send [-100000,0,0] for 598 cycles, and
  then [-200000,0,0]. Report 598 has no warning. Report 599 has all four wheels `saturated`, at
  5,999.202 rpm, and is the first with the warning. The next cycle delivers 4% of the command. This
  can happen at any level from 5,980 up. It bears on the open question in NOTES.md.
- **Should a computer that's wrong two cycles in three be sidelined?** By rule 10 it never is. `c`
  sent [10000000,0,0] against the others' [0,0,0] in 200 of 300 cycles, and still counted at the
  end. SPEC.md says that one which "keeps disagreeing" is sidelined.
- **Is README.md's advice on a flood enough with a short patience?** `c` flooded the bench with
  `status` requests and voted wrongly in two cycles of three, while `a` and `b` repeated every 50 ms.
  With `--patience 200ms`, one of them was `missing` in 18 of 207 cycles, and 11 of those had no
  majority. With the default of 1s, neither was missing in any of 196.

## 2027-01-07, a second look at the same code (be35c0b)

All of this was tried on the built program, over real sockets. It found no new bug. The tumbling bug
above is still there, with the same numbers in report 3,000.

- 400,000 mutated requests, against a reader written apart from the bench's. Both took the same
  18,641 as valid. No refusal showed a token that was put in the request, and no error at the start
  showed one from about 40 odd TOKENS, such as repeated, swapped and escaped ones.
- Unloading from saturation with each of the 16 sets of failed wheels, in 192 flights. `unloadable`
  was always under 0.01 N·m·s within 1,200 cycles, and once repaired, every wheel could be stopped.
- Flights of 54,000 cycles at under 0.5 rad/s, against Euler's equations: turning with loaded
  wheels, unloading in a turn, and holding still in a closed loop while a wheel fails. The worst was
  off by 0.13°. After 300,000 cycles at the largest external torque, the numbers were still finite.
- The deadline, which ran within 2 ms of the patience, and within 40 ms under floods of empty and
  oversized datagrams. A command behind a backlog counted unless the full socket had dropped it.
- A kill and restart in mid-cycle, a computer that closes its socket before its report, all three on
  one socket, IPv6, 120,000 sockets in turn (memory didn't grow), and README.md's example as it's
  written.

### For the owner to decide

- **Should a stranger be able to make a healthy computer `missing`?** A flood needs no token, and
  README.md's advice isn't enough against a hard one, even with the default patience. All three
  computers agreed, and repeated every 50 ms, while other processes sent 1,024 bytes of `x` as fast
  as they could. With one such process, nobody was missing in 30,191 cycles. With two, a computer
  was missing in 5 of 2,077. With three, which sent about a million datagrams a second, only 21
  cycles ran in 105 s, and a computer was missing in 13. Nobody ended up sidelined. The floods shared
  four cores with the bench and the computers.
- **Should rule 16 and README.md say that unloading can change the path of a turning craft?** They
  say that it "never disturbs the craft", which "doesn't feel it". Send [100000,70000,40000] for 250
  cycles, and then [0,0,0] for 350. Report 600 has a `rate` of [0.208, 0.175, 0.125]. With `unload`
  in those 350, it has [0.197, 0.204, -0.094], and an `attitude` that's 46° away. Both agree with
  Euler's equations, since the wheels' momentum steers a craft that turns. So the bench is right,
  but someone who unloads during a turn and goes by those words would be surprised.
- **Should a sidelined computer that agrees still break no tie?** That's rule 11. `c` missed three
  deadlines, and from then on sent [0,0,500] in time, as `b` did, while `a` sent [9000,0,0]. After 20
  such cycles, the vote was still `no_majority`, the wheels were asked for zero, and `a` still
  counted. So once a healthy computer has been sidelined, one wrong computer can block two that
  agree, until the operator reinstates it.
