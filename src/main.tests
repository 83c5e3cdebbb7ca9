// How a scene starts the real main on a simulated network and clock, and talks to it. The scenes
// are in src/scenes, in a file for each subject.
import json
import server/scenarios { checkpoint, start, udp_connect_to, wait, write_bytes }
import ./callers { Caller }
import ./protocol { Reason, Reply, Report, Status }
import ./torque { Torque }

with scenarios

pub const everyone: List<Text> = ["a", "b", "c", "operator"]
pub const right: Torque = [5000, -2000, 0]
pub const wrong: Torque = [0, 0, 9000]

pub fn token_of(caller: Str) -> Text { "the-secret-token-of-{caller}" }

pub fn tokens_setting(names: [Text]) -> Text {
  "TOKENS={names.map(name => "{name}:{token_of(name)}").join(",")}"
}

// Starts the bench, and gives each caller a socket of its own, which has the caller's name.
pub fn with_bench(
  options: List<Text> = [],
  tokens: Text = tokens_setting(everyone),
  scenario: fn(),
) {
  scenarios.run(main, settings: options + ["--listen", "127.0.0.1:8090", tokens], () => {
    for name in everyone { udp_connect_to(name, 8090) }
    scenario()
  })
}

// What the bench writes to standard error, as it exits with 2 and before it listens.
pub fn refusal_to_start(settings: List<Text>) -> Text {
  var message = ""
  scenarios.run(main, autostart: false, () => {
    since = checkpoint()
    start(settings + ["--listen", "127.0.0.1:8090"])
    expect since.exit_codes() == [2] and since.output() == ""
    message = since.log_lines().join("\n")
  })

  message
}

// Sends a datagram, unless it's empty, and returns the next one that arrives in time.
pub fn exchange(socket: Str, datagram: [u8], limit: Duration = 100ms) -> Text {
  write_bytes(socket, datagram, limit).bytes().utf8_lossy()
}

pub fn ask_raw(caller: Str, request: Str) -> Text {
  exchange(caller, "{token_of(caller)} {request}")
}

pub fn ask(caller: Str, request: Str) -> Reply { json.decode<Reply>(ask_raw(caller, request)) }

pub fn status(caller: Str = "operator") -> Status {
  :status(current) = ask(caller, `{"type":"status"}`) else panic("that isn't a status")
  current
}

pub fn command(computer: Str, cycle: Int, torque: Torque, unload: Bool = false) -> Reply {
  rest = if unload { `,"unload":true}` } else { "}" }
  ask(computer, `{"type":"command","cycle":` + "{cycle},\"torque\":{json.encode(torque)}{rest}")
}

pub fn next_reply(caller: Str, limit: Duration = 100ms) -> Reply? {
  json.try_decode<Reply>(exchange(caller, [], limit))
}

pub fn report_in(reply: Reply?) -> Report {
  some(:report(report)) = reply else panic("that isn't a report")
  report
}

// Has all three computers ask for the same in the open cycle.
pub fn run_cycle(torque: Torque, unload: Bool = false) -> Report {
  cycle = status().open_cycle
  for computer in ["a", "b"] { _ = command(computer, cycle, torque, unload) }
  report = report_in(command("c", cycle, torque, unload))
  for computer in ["a", "b"] { expect report_in(next_reply(computer)) == report }
  report
}

// Sends a command again and again until its report comes, passing over replies to earlier ones.
pub fn insist(computer: Str, cycle: Int, torque: Torque, unload: Bool = false) -> Report {
  for _ in 0..20 {
    if command(computer, cycle, torque, unload) is :report(report) and report.cycle == cycle {
      return report
    }

    wait(10ms)
  }

  panic("no report came")
}

pub fn reason_in(reply: Reply) -> Reason? {
  if reply is :refused(refusal) { refusal.reason } else { none }
}

pub fn socket_of(caller: Caller) -> Text {
  if caller is :computer(computer) { computer.name } else { "operator" }
}
