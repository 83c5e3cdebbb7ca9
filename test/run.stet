// Flies the built bench over real sockets, on a fresh bench each time. Three computers steer the
// craft a quarter turn with a feedback law, while one of them lies, a wheel fails and a stranger
// sends rubbish. They also hold it still against a disturbance by unloading, and let it tumble.
// Last, it checks that a command which is waiting in a real socket isn't called missing.
import exec
import json
import net
import tasks
import ./near { is_near }

const cycles_to_turn = 3000
const cycles_to_hold = 6000
const max_datagram_size = 1024
const max_token_size = 512

// The attitude to reach, which is 90° about (2, 1, 2) / 3.
const half_root_two = F64(0.5).sqrt()

const target: [F64; 4] = [
  half_root_two * 2 / 3,
  half_root_two / 3,
  half_root_two * 2 / 3,
  half_root_two,
]

type Caller { token: Text, socket: net.Socket }

// Everyone who sends to one bench, each from a socket of their own.
type Callers { computers: List<Caller>, operator: Caller, stranger: Caller }

// The four callers' tokens are as long as the bench allows.
fn token_of(name: Str) -> Text {
  token = "the-secret-token-of-{name}"
  if name == "stranger" { token } else { token.pad_end(max_token_size, 'x') }
}

fn connect(name: Str, port: net.Port) -> Caller {
  :ok(socket) = Udp.connect("127.0.0.1", port) else panic("no socket")
  Caller { token: token_of(name), socket }
}

fn Callers.new(port: net.Port) -> Callers {
  Callers {
    computers: ["a", "b", "c"].map(name => connect(name, port)),
    operator: connect("operator", port),
    stranger: connect("stranger", port),
  }
}

fn Caller.send(self, request: Str) {
  if Udp.write(@socket, "{@token} {request}") is not :sent { panic("couldn't send") }
}

fn Caller.send_command(self, cycle: Int, torque: [Int], unload: Bool = false) {
  parts = torque.map(part => "{part}").join(",")
  rest = if unload { `,"unload":true}` } else { "}" }
  @send("\{\"type\":\"command\",\"cycle\":{cycle},\"torque\":[{parts}]{rest}")
}

// Returns the next reply of this type, passing over any that only say to wait.
fn Caller.receive(self, kind: Str) -> json.Doc {
  loop {
    var datagram = List<u8>()
    received = tasks.limit_waits(20s, () => Udp.receive(@socket, edit datagram, 65_536))
    if received is not :ok(_, _) { panic("no reply") }
    reply = json.parse(datagram)
    if reply.at("type").text() == kind { return reply }
    if reply.at("type").text() != "waiting" { panic("a reply of the wrong type") }
  }
}

// Sends a request that's answered by the status, and returns that.
fn Caller.ask(self, request: Str) -> json.Doc {
  @send(request)
  @receive("status")
}

fn floats(node: json.Node) -> List<F64> { node.items().map(item => item.float()) }

// The vector part of the rotation from `attitude` to the target, in the craft's axes.
fn pointing_error(attitude: [F64]) -> List<F64> {
  List.filled_by(3, i => {
    (j, k) = ((i + 1) % 3, (i + 2) % 3)
    attitude[3] * target[i]
      - target[3] * attitude[i]
      - attitude[j] * target[k]
      + attitude[k] * target[j]
  })
}

fn steering_torque(craft: json.Node) -> List<Int> {
  error = pointing_error(floats(craft.at("attitude")))
  rate = floats(craft.at("rate"))
  List.filled_by(
    3,
    axis => ((error[axis] - 4 * rate[axis]) * 1e6).to_int() else panic("not a number"),
  )
}

fn check_delivery(delivery: json.Node, command: [Int]) {
  scale = delivery.at("scale").float()
  for axis, delivered in floats(delivery.at("torque")) {
    if (delivered - scale * F64(command[axis])).abs() > 1e-6 { panic("the torque was bent") }
  }
}

fn turn_despite_faults(callers: Callers) {
  Callers { computers, operator, stranger } = callers

  // This is the largest datagram that the bench reads.
  var latest =
    operator.ask(`{"type":"status"}`.pad_end(max_datagram_size - operator.token.size - 1))
  var scaled_cycles = 0

  for cycle in 1..=cycles_to_turn {
    if cycle == 50 { _ = operator.ask(`{"type":"fail_wheel","wheel":2}`) }

    stranger.send("[".repeat(if cycle % 100 == 0 { 9000 } else { 900 }))
    torque = steering_torque(latest.at("craft"))
    computers[0].send_command(cycle, [10_000_000, -10_000_000, 10_000_000])
    for computer in computers[1..] { computer.send_command(cycle, torque) }
    for computer in computers { latest = computer.receive("report") }

    if latest.at("cycle").int() != cycle { panic("a report for the wrong cycle") }
    check_delivery(latest.at("delivery"), torque)
    if latest.at("delivery").at("scale").float() < 1 { scaled_cycles += 1 }
  }

  if scaled_cycles == 0 { panic("the turn never asked too much of the wheels") }
  if latest.at("vote").at("sidelined").json() != `["a"]` { panic("the liar wasn't sidelined") }
  if pointing_error(floats(latest.at("craft").at("attitude"))).any(part => part.abs() > 1e-5) {
    panic("the craft didn't reach its target")
  }
}

// The computers unload from when they're warned until little is left, as README.md says to.
fn hold_against_a_disturbance(callers: Callers) {
  Callers { computers, operator, .. } = callers
  for request in [
    `{"type":"set_fuel","fuel":1000000000}`,
    `{"type":"external_torque","torque":[20000,-5000,8000]}`,
    `{"type":"fail_wheel","wheel":0}`,
  ] {
    _ = operator.ask(request)
  }

  var is_unloading = false, unloadings = 0
  for cycle in 1..=cycles_to_hold {
    for computer in computers {
      computer.send_command(cycle, [-20_000, 5000, -8000], is_unloading)
    }

    report = computers.map(computer => computer.receive("report")).remove(0)
    if floats(report.at("craft").at("rate")).any(part => part.abs() > 1e-9) {
      panic("the craft didn't hold still")
    }

    momentum = report.at("momentum")
    if momentum.at("needs_unloading").bool() { is_unloading = true }
    if is_unloading and floats(momentum.at("unloadable")).all(part => part.abs() < 0.01) {
      is_unloading = false
      unloadings += 1
    }
  }

  if unloadings < 2 {
    panic("the wheels weren't unloaded, filled and unloaded again")
  }
}

// Where Euler's equations have the craft after 6,000 cycles, to four places.
const rate_after_tumble: [F64; 3] = [1.0437, -1.5879, 8.5020]
const attitude_after_tumble: [F64; 4] = [-0.4550, -0.0564, 0.1140, 0.8814]

fn tumble(callers: Callers) {
  Callers { computers, operator, .. } = callers
  for (torque, first, last) in [("[0,10000000,10000000]", 1, 65), ("[0,0,0]", 66, 6000)] {
    _ = operator.ask(`{"type":"external_torque","torque":` + "{torque}}")
    for cycle in first..=last {
      for computer in computers { computer.send_command(cycle, [0, 0, 0]) }
      for computer in computers { _ = computer.receive("report") }
    }
  }

  status = operator.ask(`{"type":"status"}`)
  if not is_near(floats(status.at("craft").at("rate")), rate_after_tumble, 1e-4)
      or not is_near(floats(status.at("craft").at("attitude")), attitude_after_tumble, 1e-4) {
    panic("the craft left its true path")
  }
}

// The bench is held up from the second command until after the deadline.
fn vote_behind_a_backlog(server: exec.Child, callers: Callers, patience: Duration) {
  Callers { computers, stranger, .. } = callers

  computers[0].send_command(1, [9000, 0, 0])
  computers[1].send_command(1, [0, 0, 500])

  // By the time that this is answered, the deadline has been set.
  _ = computers[1].ask(`{"type":"status"}`)

  if Exec.signal(server, :stop, false) is not :done { panic("couldn't hold the bench up") }
  _ = tasks.sleep(500ms)

  // The short ones come first, or the read that the bench is waiting in would drop the long ones.
  for _ in 0..40 { stranger.send("x") }
  for _ in 0..40 { stranger.send("x".repeat(max_datagram_size)) }
  computers[2].send_command(1, [0, 0, 500])
  _ = tasks.sleep(patience)
  if Exec.signal(server, :cont, false) is not :done { panic("couldn't let the bench go on") }

  if computers[1].receive("report").at("vote").at("agreed").json() != `["b","c"]` {
    panic("a command that had arrived wasn't counted")
  }
}

fn port_in(ready_line: [u8]) -> net.Port? {
  net.Port.of(try (try ready_line.trim().strip_prefix("listening on 127.0.0.1:")).to_int())
}

fn with_bench<E>(patience: Duration, scenario: fn(exec.Child, Callers) fails E) {
  program = Env.get("PROGRAM") else panic("PROGRAM isn't set")
  tokens = ["a", "b", "c", "operator"].map(name => "{name}:{token_of(name)}").join(",")
  command = exec.any_program("env", [
    "TOKENS={tokens}",
    copy Str(program),
    "--listen",
    "127.0.0.1:0",
    "--patience",
    "{patience}",
  ])
  :started(server) = exec.start(command, exec.Start { output: :pipe, error: :inherit })
    else panic("the bench didn't start")
  ready_line = Exec.stream(server, :output)?.next() else panic("the bench didn't start")

  port = port_in(ready_line) else panic("the bench didn't give its port")
  scenario(server, Callers(port))
  if exec.stop(server, :term, 10s) is not :exited(0) { panic("the bench didn't stop cleanly") }
}

fn main() {
  with_bench(20s, (_, callers) => turn_despite_faults(callers))
  with_bench(20s, (_, callers) => hold_against_a_disturbance(callers))
  with_bench(20s, (_, callers) => tumble(callers))
  patience = 3s
  with_bench(patience, (server, callers) => vote_behind_a_backlog(server, callers, patience))
}
