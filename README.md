# Reaction wheel test bench

A spacecraft turns by speeding up and slowing down its reaction wheels. This program is a UDP server
that plays four such wheels and the craft around them, so that you can test flight software against
faults without any hardware.

Three flight computers, `a`, `b` and `c`, send it the torque that they want in each control cycle.
The bench votes among them, and sidelines a computer that keeps disagreeing. It shares the torque
out around failed and saturated wheels, and then reports what happened. When the wheels fill up with
momentum it warns the computers, which can vote to unload them with thrusters. A fourth caller, the
`operator`, injects the faults and chooses when that warning comes on.

## Running it

These commands build the bench, make a secret token for each caller, and start it.

    stet build
    for name in a b c operator; do
      export "TOKEN_$name=$(python3 -c 'import secrets; print(secrets.token_hex(16))')"
    done
    TOKENS="a:$TOKEN_a,b:$TOKEN_b,c:$TOKEN_c,operator:$TOKEN_operator" \
      tmp/main --listen 127.0.0.1:9000 &

It prints `listening on 127.0.0.1:9000` when it's ready. Then run this flight in the same shell.
Computers `a` and `c` bring the craft to 0.02 rad/s about its z axis, and each works out its next
command from the last report that it got. Computer `b` is always wrong, and the operator fails a
wheel before cycle 5.

    python3 - <<'END'
    import json, os, socket

    links = {name: socket.socket(type=socket.SOCK_DGRAM) for name in ("a", "b", "c", "operator")}

    def send(name, **request):
        datagram = f"{os.environ['TOKEN_' + name]} {json.dumps(request)}"
        links[name].sendto(datagram.encode(), ("127.0.0.1", 9000))

    def receive(name):
        links[name].settimeout(5)
        reply = json.loads(links[name].recv(2048))
        return receive(name) if reply["type"] == "waiting" else reply

    def steer(name, craft):
        return [9000, 0, 0] if name == "b" else [0, 0, round(25e6 * (0.02 - craft["rate"][2]))]

    latest = {}
    for name in "abc":
        send(name, type="status")
        latest[name] = receive(name)

    for cycle in range(1, 26):
        if cycle == 5:
            send("operator", type="fail_wheel", wheel=0)
            print("wheel 0 has", receive("operator")["wheels"][0]["condition"])
        for name in "bac":
            send(name, type="command", cycle=cycle, torque=steer(name, latest[name]["craft"]))
        latest = {name: receive(name) for name in "abc"}
        if cycle in (1, 3, 5, 15, 25):
            report = latest["a"]
            print(f"cycle {cycle}: sidelined {report['vote']['sidelined']},",
                  f"scale {report['delivery']['scale']:.2f},",
                  f"rpm {[round(wheel['rpm']) for wheel in report['wheels']]},",
                  f"rate {report['craft']['rate'][2]:.4f}")
    END

It prints these lines. The computers ask for more than the wheels can give at first, so the torque
is scaled down. `b` is sidelined in cycle 3, and three wheels finish the job while wheel 0 coasts.

    cycle 1: sidelined [], scale 0.40, rpm [-20, 20, 20, -20], rate 0.0025
    cycle 3: sidelined ['b'], scale 0.53, rpm [-60, 60, 60, -60], rate 0.0074
    wheel 0 has failed
    cycle 5: sidelined ['b'], scale 0.39, rpm [-79, 99, 99, -79], rate 0.0111
    cycle 15: sidelined ['b'], scale 1.00, rpm [-77, 236, 236, -77], rate 0.0196
    cycle 25: sidelined ['b'], scale 1.00, rpm [-75, 245, 245, -75], rate 0.0200

Stop the bench with `kill $!`. It saves nothing, so start it again for a fresh craft.

With port 0, `--listen` picks a free port. `--patience` sets how long a cycle waits for its third
command. If that's under 10 ms, or a token has a space or is over 512 bytes, the bench says so on
standard error and exits with 2. Tokens travel unencrypted, so keep it on a network that you trust.

## Protocol

A datagram is a token, a space and a JSON object, in at most 1,024 bytes. One that's longer, or has
no known token, gets no reply. A torque is three whole numbers of µN·m about the craft's x, y and z
axes, each within ±10,000,000.

| From | Request | Reply |
|-|-|-|
| a computer | `{"type":"command","cycle":1,"torque":[0,0,500]}`, which may also have `"unload":true` or `false` | `waiting`, unless it completes the cycle, and then the `report` |
| anyone | `{"type":"status"}` | `status`: `open_cycle`, `missing`, `sidelined`, `wheels`, `momentum`, `craft` |
| operator | `{"type":"fail_wheel","wheel":0}`, or `repair_wheel` | `status` |
| operator | `{"type":"reinstate","computer":"b"}` | `status` |
| operator | `{"type":"external_torque","torque":[0,0,500]}`, which acts until it's changed | `status` |
| operator | `{"type":"set_fuel","fuel":2000}`, with a whole number from 0 to 1,000,000,000 | `status` |
| operator | `{"type":"set_warning","rpm":2000}`, with a whole number from 1 to 6,000 | `status` |

Anything else is `refused`, with a `detail`, the `open_cycle`, and a `reason`: `malformed`,
`not_allowed`, `wrong_cycle` or `changed_command`. If no reply comes, send the request again.

Here is a report, spread out and rounded. It's for a first cycle in which `b` was wrong, and the
others asked for more than the wheels can give.

    {"type":"report","cycle":1,
     "vote":{"outcome":"majority","torque":[0,600000,200000],"unload":false,
             "agreed":["a","c"],"disagreed":["b"],"missing":[],"sidelined":[]},
     "delivery":{"scale":0.25,"torque":[0,150000,50000],"drag":[0,0,0],"thrust":[0,0,0]},
     "wheels":[{"rpm":-20,"condition":"working"},{"rpm":20,"condition":"working"},
               {"rpm":-10,"condition":"working"},{"rpm":10,"condition":"working"}],
     "momentum":{"stored":[0,-0.015,-0.005],"unloadable":[0,-0.015,-0.005],
                 "needs_unloading":false,"warning_rpm":4800,"fuel":100000000},
     "craft":{"rate":[0,0.0015,0.000625],"attitude":[0,0.0000375,0.0000156,1]}}

- **Cycles** count from 1, and one is open at a time. It runs once every computer that isn't
  sidelined has sent its command, or `--patience` (1s by default, and at least 10ms) after two have.
  With fewer than two, it waits. Each is 0.1 s of simulated time, which passes only when it runs.
- **`vote`.** Commands agree if their torques are within 100 µN·m on every axis, and their `unload`
  is the same. Leaving that out means false. One that agrees with no other is left out, and the
  torque is the midpoint of two (`majority`) or the median of three (`unanimous`). `unload` is what
  those asked for. With `no_majority` there's no `torque`, the wheels are asked for zero, and
  `unload` is false.
- **Sidelining.** To disagree or be missing while the other two agree is a fault. Agreeing takes
  away one fault, if the computer has any, and a vote with no majority changes no count. When a
  computer has three, its commands stop counting until it's reinstated, which clears all three. So
  one that's wrong in two cycles of three is sidelined, and one that's wrong only every other cycle
  stays in. Reinstating a computer that isn't sidelined does nothing.
- **`delivery`.** `torque` is the voted torque times `scale`. A failed wheel coasts, and the others
  cancel its friction. `scale` goes from 0 to 1 in steps of 0.000004. If at any of those the wheels
  can put exactly `torque` on the craft, and nothing else, then `drag` is zero and `scale` is the
  largest such, even if letting drag through would allow a larger one.
- **`drag`** is there exactly when there's no such scale. That can happen when one wheel has failed
  and another is saturated, and is usual while two failed wheels coast. It's then all of the failed
  wheels' friction, which the craft feels on top of `torque`, and `scale` is the largest that the
  working wheels can deliver by themselves.
- **`thrust`** is what the thrusters put on the craft, in µN·m. They fire only in a cycle whose
  `vote.unload` is true, whether or not the warning is on. `scale`, `torque` and `drag` are still
  what the wheels alone would have given. On top of that, the wheels put the thrust's opposite on
  the craft, so they give up momentum, and unloading adds no net torque. The full thrust on each
  axis would remove in 0.1 s what was `unloadable` before the cycle, but is cut toward zero to whole
  µN·m and limited to ±50,000. `thrust` is that times the largest fraction, from 0 to 1 in steps of
  0.000004, that the fuel can pay for and the wheels can cancel exactly. It may be zero.
- **`wheels`** 0 to 3 point along (1,1,1), (1,-1,-1), (-1,1,-1) and (-1,-1,1). Each is `working`,
  `saturated` or `failed`. The limit is 6,000 rpm, and a wheel is `saturated` above 5,999. A motor
  adds up to 20 rpm a cycle, and friction takes 0.2 rpm and a ten-thousandth of the speed, but never
  reverses a wheel. Together the wheels can give about 0.2 N·m, and store 6 N·m·s, about one axis.
- **`momentum`.** `stored` is what all the wheels hold, and `unloadable` is what those that haven't
  failed hold, in N·m·s about the craft's axes. To unload, send `"unload":true` in each cycle until
  `unloadable` is small.
- **The warning**, `needs_unloading` in `momentum`, is true while any wheel, failed or not, is
  turning either way at `warning_rpm` or faster. That level starts at 4,800, and stays until it's
  set again. A new one counts at once, even in the open cycle, but a report that's sent again is as
  it was. Whatever the level, the warning is also on while any wheel, failed or not, is turning
  either way at 5,979 rpm or faster, so that it always comes before a wheel is `saturated`.
- **`fuel`**, in `momentum`, is a whole number of µN·m·s, and starts at 100,000,000. A cycle uses
  0.1 s times the sum of the sizes of the thrust's three parts, rounded up.
- **`craft`** has moments of inertia of 12, 10 and 8 kg·m². `rate` is in rad/s about its own axes,
  and `attitude` is the quaternion (x, y, z, w) of its turn since the start.

## Limits

- **A flood.** All callers share one port, and flooding it needs no token. A command that a full
  socket drops is a lost datagram, like any other. So a computer should repeat its command, well
  within the patience, until its report comes. But repeating may not be enough against a hard flood,
  or with a short patience. With three strangers sending junk as fast as they could, and the
  computers repeating every 50 ms, five cycles ran in 40 s, and a healthy computer was `missing` in
  one.
- **Two failed wheels.** The bench is meant to ride out one failed wheel, and the vote takes no
  account of the wheels. It stays between any two commands that agree, even when that puts it
  outside the plane of the two working wheels, so that nothing is delivered.
- **The warning.** `needs_unloading` goes by the fastest wheel, because a wheel near its limit has
  little left to give, whatever is stored. After a wheel fails at speed, it can stay on with nothing
  left to unload. So stop an unloading by `unloadable`.
- **Unloading in a turn.** Unloading adds no net torque, and leaves a still craft still. But it can
  change the path of a turning one, which the wheels' momentum steers. Send [100000,70000,40000] for
  250 cycles and [0,0,0] for 350. With `unload` in those 350, the craft ends 46° from where it does
  without.
- **The end of an unloading.** Stop when `unloadable` is small, such as under 0.01 N·m·s on each
  axis, and don't wait for zero. Each cycle's torque adds to it afresh, and so does keeping pace
  with a failed wheel that's coasting, so the thrusters would go on using fuel.
- **The craft's motion.** In a flight that stays within 10 rad/s, each of the first 6,000 reports is
  within 0.1° of the true `attitude`, and within 0.005 rad/s of the true `rate` on each axis.
  Flights so sensitive that a tiny nudge changes their course, such as a spin close to the y axis,
  are excepted. Outside those limits the bench keeps running, but the two aren't to be relied on.

## What's proved

In short, it's proved that one wrong computer can't outvote two that agree, that commands for
different cycles are never mixed, and that a torque that's too large is scaled down without being
bent. So are the rules for sidelining, the wheels' limits, the warning, the thrusters and their
fuel. The craft's motion, the JSON and most of the work with sockets are only tested.

The proofs hold for every request and every state. They start once a request has been read, and stop
before its reply is written. `stet prove` checks them, and these lists say what they cover.

**The vote**
- If two computers that aren't sidelined agree, and their commands come in time, the voted torque
  lies between theirs on every axis, whatever the third sends. It's exactly the midpoint or the
  median given above, and `unload` is what they asked for.
- If no two agree, there's no torque and no unloading, and the wheels are asked for zero.
- A vote only sees commands for its own cycle, one from each computer. Cycle numbers go up by one.
- A report's `outcome` is right, and each of its lists names just the computers that it should.

**Sidelining**
- Faults are counted as above. So a computer is sidelined as soon as its faults outnumber its
  agreements by three over some run of cycles, and never otherwise. Reinstating it clears them.
- A vote never sidelines a computer that agrees with another, and at most one is ever sidelined.

**The deadline**
- One command never runs a cycle. Once two count, it runs just when nobody is missing or the
  deadline has passed.
- The deadline is at least 10 ms away when it's set, and is never put off or carried over.
- Before a computer is called missing, the server reads its socket until there's nothing more, or it
  has read 4,096 datagrams.

**The wheels**
- `torque` is exactly the voted torque times `scale`. The wheels alone could have delivered that
  with the same drag, and no larger scale.
- There's drag just when no scale avoids it, and it's then the failed wheels' friction.
- The wheels give the craft exactly `torque` plus `drag` less `thrust`, in the way that leaves the
  fastest of them slowest.
- No wheel passes its speed limit or its motor's limit, and a failed wheel only coasts.
- A new report or a status shows the wheels as they are, and their momentum to within 1e-14 N·m·s.
- The craft's motion is worked out once in each cycle, from that momentum and the reported `thrust`.

**The warning**
- A new report or a status has the level in force, and warns just when a wheel has reached that
  level or 5,979 rpm.
- No cycle takes a wheel past 5,999 rpm, or 21 rpm past the level, unless the warning was already
  on.
- Only the operator's `set_warning` changes the level.

**The thrusters**
- They fire only when two computers that agree, and aren't sidelined, have both asked to unload.
- The thrust is then the largest fraction of the full thrust that can be paid for and cancelled.
  About each axis, it never adds to what was `unloadable`, or removes more than that.
- A cycle uses exactly the fuel given above, so it uses some just when there's thrust. Only
  `set_fuel` changes the fuel otherwise. It's never below zero, and `fuel` shows what's left.

**Requests**
- A computer's request changes nothing but its own command. An operator's changes just what it
  names, and never a wheel's speed or a command that's held.
- Each request gets the reply that the protocol gives it, and is refused only where the protocol
  says so. A command for the last cycle gets that cycle's report again.
- A request reaches the bench unchanged, in the name that Stet's library finds for its token in
  TOKENS. A datagram with no known token gets no reply and changes nothing.
- The bench's own check passes a token just if it has no space and at most 512 bytes, so that it
  fits in a datagram with any request of up to 511 bytes. Stet's library refuses some others too,
  such as one with a tab.

The bench's own arithmetic and indexes can't overflow, short of 2^63 cycles. Two things are checked
as it runs instead: that the craft's attitude is a rotation, and that the open socket has a port.
The bench would stop if either weren't so, and the proofs say nothing about a call that stops it.

## What's only tested

`stet test --scripts` runs the tests. They are the only check on these things.

- **The craft's motion** is in floating point, so `rate` and `attitude` are only tested, and so is
  that unloading leaves a still craft still. Each cycle of a generated flight is compared with
  Euler's equations, allowing an error that grows with the spin. Generated tumbles of 6,000 cycles
  are also followed from their start, and held to the limits above. There, a flight counts as too
  sensitive once a nudge of 1e-8 rad/s at its start has grown past them.
- **The JSON** is only tested. That includes how it's spelled, which numbers are in range, which
  requests are `malformed`, and the order of the names in a list.
- **The server** is tested to wake at the deadline, to keep to the size limit, to handle each
  datagram of a backlog, and to send each reply and report once, to the right address. That's tried
  with generated traffic, with callers that overlap and repeat themselves, and with the bench held
  up past a deadline.
- **The tokens** are compared by Stet's library. Tests check that each listed token is accepted and
  no other is, that no reply depends on what they are, and that none is logged. They don't compare
  how long a reply takes. With a generated TOKENS, the bench has to answer the longest request of
  each kind under every token, or else refuse to start and say whose is wrong, without showing it.
- **Starting and stopping** are only tested, including the options and the state of a fresh bench.

The tests also try the proved rules again. Generated flights compare the vote, the delivery and the
warning with a plain model, at the edges of agreement, the deadline, the wheels' limits and the
fuel. A script flies the built program over real sockets, through a turn with a lying computer and a
failed wheel, a long unloading, a tumble and a backlog.

## The code

The program is in src, and a datagram goes through its files in about this order.

| Files | What they do |
|-|-|
| main.stet, server.stet | They read the options, and receive and send the datagrams. |
| callers.stet, computer.stet | They name the callers, and tell from a token which one has sent. |
| protocol.stet | It has the requests and the replies. |
| bench.stet | It holds all the state, answers each request, and runs a cycle when it's due. |
| panel.stet, vote.stet, sidelining.stet | They hold a cycle's commands, vote, and count faults. |
| delivery.stet | It carries out the vote with the wheels and the thrusters. |
| cluster.stet, sharing.stet, wheel.stet | They plan and make the changes in the wheels' speeds. |
| thrusters.stet | It plans the thrust, and what that costs in fuel. |
| momentum.stet, warning.stet | They say what the wheels hold, and when that needs unloading. |
| craft.stet, motion.stet, integrator.stet | They are the craft, its equations, and their solver. |
| torque.stet, scale.stet | They have the units of a torque, and the steps by which it's scaled. |

A module's own tests are in the .tests file beside it. These tests span several modules.

| Files | What they test |
|-|-|
| src/scenes/ | They run the whole server on a simulated network, with a file for each subject. |
| src/trials.tests | It compares the bench with the plain model, which is src/model.tests. |
| src/flights.tests | It follows the craft's motion over whole flights. |
| test/run.stet | It flies the built program over real sockets. |

The scenes' helpers are in src/main.tests, and the other shared ones are in src/bench.tests,
src/helpers.tests and test/near.stet.
