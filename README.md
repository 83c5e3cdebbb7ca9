# Reaction wheel test bench

A UDP server that plays a spacecraft's four reaction wheels. Three flight computers, `a`, `b` and
`c`, send it the torque they want for each control cycle. It votes, sidelines a computer that keeps
disagreeing, shares the torque out around failed and saturated wheels, and reports what happened.
The computers can also vote to unload the wheels with thrusters. An `operator` injects the faults,
and chooses when the warning to unload comes on. Nothing is saved, so restart it for a fresh craft.

## Running it

    stet build
    for name in a b c operator; do
      export "TOKEN_$name=$(python3 -c 'import secrets; print(secrets.token_hex(16))')"
    done
    TOKENS="a:$TOKEN_a,b:$TOKEN_b,c:$TOKEN_c,operator:$TOKEN_operator" \
      tmp/main --listen 127.0.0.1:9000 &

It prints `listening on HOST:PORT` when it's ready (port 0 picks a free one), and stops on SIGTERM.
If `--patience` is under 10 ms, or a token has a space or is over 512 bytes, it says so on standard
error and exits with 2 instead. Tokens travel unencrypted, so keep it on a network that you trust.

In the same shell, this plays a cycle in which `b` is wrong and the others ask for too much:

    python3 - <<'END'
    import json, os, socket
    link = socket.socket(type=socket.SOCK_DGRAM)
    link.connect(("127.0.0.1", 9000))
    for name, torque in ("a", [0, 600000, 200000]), ("b", [9, 9, 9]), ("c", [0, 600000, 200000]):
        request = json.dumps({"type": "command", "cycle": 1, "torque": torque})
        link.send(f"{os.environ['TOKEN_' + name]} {request}".encode())
        print(link.recv(2048).decode(), end="")
    END

The first two replies say `waiting`. The third is the report, here spread out and rounded:

    {"type":"report","cycle":1,
     "vote":{"outcome":"majority","torque":[0,600000,200000],"unload":false,
             "agreed":["a","c"],"disagreed":["b"],"missing":[],"sidelined":[]},
     "delivery":{"scale":0.25,"torque":[0,150000,50000],"drag":[0,0,0],"thrust":[0,0,0]},
     "wheels":[{"rpm":-20,"condition":"working"},{"rpm":20,"condition":"working"},
               {"rpm":-10,"condition":"working"},{"rpm":10,"condition":"working"}],
     "momentum":{"stored":[0,-0.015,-0.005],"unloadable":[0,-0.015,-0.005],
                 "needs_unloading":false,"warning_rpm":4800,"fuel":100000000},
     "craft":{"rate":[0,0.0015,0.000625],"attitude":[0,0.0000375,0.0000156,1]}}

## Protocol

A datagram is a token, a space and a JSON object, in at most 1,024 bytes. One that's longer, or has
no known token, gets no reply. A torque is three whole numbers of µN·m about the craft's x, y and z
axes, each within ±10,000,000.

| From | Request | Reply |
|-|-|-|
| a computer | `{"type":"command","cycle":1,"torque":[0,0,500]}`, which may also have `"unload":true` or `false` | `waiting`, unless it completes the cycle, and then the `report` |
| anyone | `{"type":"status"}` | `status`: `open_cycle`, `missing`, `sidelined`, `wheels`, `momentum`, `craft` |
| operator | `{"type":"fail_wheel","wheel":0}`, or `repair_wheel` | `status` |
| operator | `{"type":"reinstate","computer":"b"}` | `status` |
| operator | `{"type":"external_torque","torque":[0,0,500]}`, which acts until it's changed | `status` |
| operator | `{"type":"set_fuel","fuel":2000}`, with a whole number from 0 to 1,000,000,000 | `status` |
| operator | `{"type":"set_warning","rpm":2000}`, with a whole number from 1 to 6,000 | `status` |

Anything else is `refused`, with a `detail`, the `open_cycle`, and a `reason`: `malformed`,
`not_allowed`, `wrong_cycle` or `changed_command`. If no reply comes, send the request again.

- **Cycles** count from 1, and one is open at a time. It runs once every computer that isn't
  sidelined has sent its command, or `--patience` (1s by default, and at least 10ms) after two have.
  With fewer than two, it waits. Each is 0.1 s of simulated time, which passes only when it runs.
- **`vote`.** Commands agree if their torques are within 100 µN·m on every axis, and their `unload`
  is the same. Leaving that out means false. One that agrees with no other is left out, and the
  torque is the midpoint of two (`majority`) or the median of three (`unanimous`). `unload` is what
  those asked for. With `no_majority` there's no `torque`, the wheels are asked for zero, and
  `unload` is false.
- **Sidelining.** To disagree or be missing while the other two agree is a fault. Agreeing takes
  away one fault, if the computer has any, and a vote with no majority changes no count. When a
  computer has three, its commands stop counting until it's reinstated, which clears all three. So
  one that's wrong in two cycles of three is sidelined, and one that's wrong only every other cycle
  stays in. Reinstating a computer that isn't sidelined does nothing.
- **`delivery`.** `torque` is the voted torque times `scale`. A failed wheel coasts, and the others
  cancel its friction. `scale` goes from 0 to 1 in steps of 0.000004. If at any of those the wheels
  can put exactly `torque` on the craft, and nothing else, then `drag` is zero and `scale` is the
  largest such, even if letting drag through would allow a larger one.
- **`drag`** is there exactly when there's no such scale. That can happen when one wheel has failed
  and another is saturated, and is usual while two failed wheels coast. It's then all of the failed
  wheels' friction, which the craft feels on top of `torque`, and `scale` is the largest that the
  working wheels can deliver by themselves.
- **`thrust`** is what the thrusters put on the craft, in µN·m. They fire only in a cycle whose
  `vote.unload` is true, whether or not the warning is on. `scale`, `torque` and `drag` are still
  what the wheels alone would have given. On top of that, the wheels put the thrust's opposite on
  the craft, so they give up momentum, and unloading adds no net torque. The full thrust on each
  axis would remove in 0.1 s what was `unloadable` before the cycle, but is cut toward zero to whole
  µN·m and limited to ±50,000. `thrust` is that times the largest fraction, from 0 to 1 in steps of
  0.000004, that the fuel can pay for and the wheels can cancel exactly. It may be zero.
- **`wheels`** 0 to 3 point along (1,1,1), (1,-1,-1), (-1,1,-1) and (-1,-1,1). Each is `working`,
  `saturated` or `failed`. The limit is 6,000 rpm, and a wheel is `saturated` above 5,999. A motor
  adds up to 20 rpm a cycle, and friction takes 0.2 rpm and a ten-thousandth of the speed, but never
  reverses a wheel. Together the wheels can give about 0.2 N·m, and store 6 N·m·s, about one axis.
- **`momentum`.** `stored` is what all the wheels hold, and `unloadable` is what those that haven't
  failed hold, in N·m·s about the craft's axes. To unload, send `"unload":true` in each cycle until
  `unloadable` is small.
- **The warning**, `needs_unloading` in `momentum`, is true while any wheel, failed or not, is
  turning either way at `warning_rpm` or faster. That level starts at 4,800, and stays until it's
  set again. A new one counts at once, even in the open cycle, but a report that's sent again is as
  it was. Whatever the level, the warning is also on while any wheel, failed or not, is turning
  either way at 5,979 rpm or faster, so that it always comes before a wheel is `saturated`.
- **`fuel`**, in `momentum`, is a whole number of µN·m·s, and starts at 100,000,000. A cycle uses
  0.1 s times the sum of the sizes of the thrust's three parts, rounded up.
- **`craft`** has moments of inertia of 12, 10 and 8 kg·m². `rate` is in rad/s about its own axes,
  and `attitude` is the quaternion (x, y, z, w) of its turn since the start.

## Limits

- **A flood.** All callers share one port, and flooding it needs no token. A command that a full
  socket drops is a lost datagram, like any other. So a computer should repeat its command, well
  within the patience, until its report comes. But repeating may not be enough against a hard flood,
  or with a short patience. With three strangers sending junk as fast as they could, and the
  computers repeating every 50 ms, five cycles ran in 40 s, and a healthy computer was `missing` in
  one.
- **Two failed wheels.** The bench is meant to ride out one failed wheel, and the vote takes no
  account of the wheels. It stays between any two commands that agree, even when that puts it
  outside the plane of the two working wheels, so that nothing is delivered.
- **The warning.** `needs_unloading` goes by the fastest wheel, because a wheel near its limit has
  little left to give, whatever is stored. After a wheel fails at speed, it can stay on with nothing
  left to unload. So stop an unloading by `unloadable`.
- **Unloading in a turn.** Unloading adds no net torque, and leaves a still craft still. But it can
  change the path of a turning one, which the wheels' momentum steers. Send [100000,70000,40000] for
  250 cycles and [0,0,0] for 350. With `unload` in those 350, the craft ends 46° from where it does
  without.
- **The end of an unloading.** Stop when `unloadable` is small, such as under 0.01 N·m·s on each
  axis, and don't wait for zero. Each cycle's torque adds to it afresh, and so does keeping pace
  with a failed wheel that's coasting, so the thrusters would go on using fuel.
- **The craft's motion.** In a flight that stays within 10 rad/s, each of the first 6,000 reports is
  within 0.1° of the true `attitude`, and within 0.005 rad/s of the true `rate` on each axis.
  Flights so sensitive that a tiny nudge changes their course, such as a spin close to the y axis,
  are excepted. Outside those limits the bench keeps running, but the two aren't to be relied on.

## What's proved

These hold for every request and every state. They start once a request has been read, and stop
before its reply is written. Reading and writing the JSON are only tested, and that includes which
numbers are in range and which requests are `malformed`.

**The vote**
- If two computers that aren't sidelined agree, and their commands come in time, the voted torque
  lies between theirs on every axis, whatever the third sends. It's exactly the midpoint or the
  median given above. If no two agree, there's none, and the wheels are asked for zero.
- `vote.unload` is what the computers that agree asked for, and is false if no two agree.
- A vote only sees commands for its own cycle, one from each computer. Cycle numbers go up by one.
- Faults are counted as above, a computer that agrees with another isn't sidelined by that vote, and
  at most one is ever sidelined.
- Counted that way from none, a computer is sidelined as soon as its faults outnumber its agreements
  by three over some run of cycles, and never otherwise. Reinstating it puts it back to none.
- A report's `outcome` is right, and each of its lists names just the computers that it should.
- One command never runs a cycle. Once two count, it runs just when nobody is missing or the
  deadline has passed. The deadline is never put off or carried into the next cycle.
- That deadline is at least 10 ms away when it's set, whatever the options.
- Before a computer is called missing, the server reads its socket until there's nothing more, or it
  has read 4,096 datagrams. That it handles each of those is only tested, and a command that the
  network or a full socket dropped never counts.

**The wheels**
- A report's `torque` is exactly the voted torque times `scale`, which is a whole number of steps
  from 0 to 1. With the same drag, the wheels alone could have delivered that, and no larger scale.
- The wheels' torque on the craft is exactly `torque` plus `drag` less `thrust`, and that's the
  momentum that they give up.
- There's drag exactly when the wheels alone couldn't have delivered the voted torque without it at
  any of those scales, and it's then the failed wheels' friction.
- No other way of delivering the same `torque` and `drag`, with the same `thrust`, would have left
  the fastest wheel slower.
- No wheel passes its speed limit or its motor's limit, and a failed wheel only coasts, losing
  exactly the friction given above.
- In a report or a status, `rpm` and `condition` are those of the wheels, and `stored` and
  `unloadable` are right to within 1e-14 N·m·s.
- The craft's motion is worked out once in each cycle, from the wheels' real momentum and the
  reported `thrust`. That `rate` and `attitude` come out right is only tested, and so is that
  unloading leaves a still craft still.

**The warning**
- In a new report or a status, `warning_rpm` is the level in force, and `needs_unloading` is true
  just when a wheel has reached that level or 5,979 rpm.
- Whatever the level, no cycle takes a wheel past 5,999 rpm, where it's `saturated`, unless the
  warning was already on.
- If a cycle starts with the warning off, it leaves every wheel less than 21 rpm past the level.
- Only the operator's `set_warning` changes the level, and it changes nothing else.

**The thrusters**
- There's thrust only in a cycle for which two computers that agree, and aren't sidelined, both
  asked to unload.
- It's then the full thrust times one fraction, in whole steps, and no larger one could have been
  both paid for and cancelled.
- About each axis, it's never the same way as what was `unloadable`, nor more than would remove it.
- A cycle uses exactly the fuel given above, so it uses some just when there's thrust. Only
  `set_fuel` changes the fuel otherwise, and it's never below zero. `fuel` in a new report or a
  status is what's left.

**Requests**
- A computer's request changes nothing but its own command. An operator's changes just the one wheel,
  computer, external torque, fuel or level that it names, and never a wheel's speed or a command
  that's held.
- Once a request has been read, it gets the reply that the protocol gives it, and is refused only
  where the protocol says so. A command for the last cycle gets that cycle's report again.
- A request that has been read always reaches the bench unchanged, in the name that TOKENS lists for
  its token. A datagram with no known token gets no reply and changes nothing. Comparing tokens is
  left to Stet's library, and that each listed token is accepted is only tested.
- The bench's own check passes a token just if it has no space and at most 512 bytes, so that it
  fits in a datagram with any request of up to 511 bytes. Stet's library refuses some others too,
  such as one with a tab. Finding the tokens in TOKENS, and refusing to start, are only tested.

The bench's own arithmetic and indexes can't overflow, short of 2^63 cycles.

## What's checked at run time

The craft's attitude is checked to be a rotation at each step, and the open socket to have a port.
The bench would stop if either weren't so, and the proofs say nothing about a call that stops it.

## What's only tested

- **The craft's motion,** which is in floating point. On generated flights, each cycle's `rate`,
  `attitude` and `stored` are compared with Euler's equations, given the reported `torque`, `drag`
  and `thrust` and the external torque. The error that's allowed grows with the spin. Generated
  tumbles of 6,000 cycles are also followed from their start, and held to the limits above. There,
  a flight counts as too sensitive once a nudge of 1e-8 rad/s at its start has grown past them.
- **The server:** waking at the deadline, the size limit, the spelling of the JSON, and that each
  reply and report is sent, once and to the right address. That's tried on generated traffic,
  with callers that overlap and repeat themselves, and with the bench held up past a deadline.
- **The tokens:** that only an exact one is accepted, that no reply depends on what they are, and
  that none is logged. How long a reply takes isn't compared. On generated lists of tokens, the
  bench either answers the longest request of each kind under every one, or refuses to start and
  says whose is wrong, without showing it.
- The order of the names in a list, the state that the bench starts in, the options, and stopping.

The generated flights also compare the vote, the delivery and the warning with a plain model,
src/model.tests. They draw commands at the edge of agreement, waits at the edge of the deadline,
failed and saturated wheels, levels from 1 to 6,000 rpm, and unloading on the last of the fuel.
test/run.stet flies the built program through a turn, with a lying computer and a failed wheel. It
also has it hold still against a disturbance by unloading, tumble for 6,000 cycles, and vote with a
backlog in a real socket.

## The code

A datagram goes through src/server.stet to bench.stet, which holds all the state. panel.stet and
vote.stet decide the torque. cluster.stet, sharing.stet and wheel.stet deliver it, thrusters.stet
unloads, and craft.stet turns. protocol.stet has the messages.
