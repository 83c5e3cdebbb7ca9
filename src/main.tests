// How a scene starts the real main on a simulated network and clock, and talks to it. The scenes
// are in src/scenes, in a file for each subject.
import json
import server/scenarios { checkpoint, send_sigterm, start, udp_connect_to, wait, write_bytes }
import ./callers { Caller }
import ./helpers { rpms }
import ./protocol { Reason, Reply, Report, Status }
import ./torque { Torque }

with scenarios

pub const everyone: List<Text> = ["a", "b", "c", "operator"]
pub const right: Torque = [5000, -2000, 0]
pub const wrong: Torque = [0, 0, 9000]

pub fn token_of(caller: Str) -> Text { "the-secret-token-of-{caller}" }

pub fn tokens_setting(names: [Text]) -> Text {
  "TOKENS={names.map(name => "{name}:{token_of(name)}").join(",")}"
}

// Starts the bench, and gives each caller a socket of its own, which has the caller's name.
pub fn with_bench(
  options: List<Text> = [],
  tokens: Text = tokens_setting(everyone),
  scenario: fn(),
) {
  scenarios.run(main, settings: options + ["--listen", "127.0.0.1:8090", tokens], () => {
    for name in everyone { udp_connect_to(name, 8090) }
    scenario()
  })
}

// What the bench writes to standard error, as it exits with 2 and before it listens.
pub fn refusal_to_start(settings: List<Text>) -> Text {
  var message = ""
  scenarios.run(main, autostart: false, () => {
    since = checkpoint()
    start(settings + ["--listen", "127.0.0.1:8090"])
    expect since.exit_codes() == [2] and since.output() == ""
    message = since.log_lines().join("\n")
  })

  message
}

// Sends a datagram, unless it's empty, and returns the next one that arrives in time.
pub fn exchange(socket: Str, datagram: [u8], limit: Duration = 100ms) -> Text {
  write_bytes(socket, datagram, limit).bytes().utf8_lossy()
}

pub fn ask_raw(caller: Str, request: Str) -> Text {
  exchange(caller, "{token_of(caller)} {request}")
}

pub fn ask(caller: Str, request: Str) -> Reply { json.decode<Reply>(ask_raw(caller, request)) }

pub fn status(caller: Str = "operator") -> Status {
  :status(current) = ask(caller, `{"type":"status"}`) else panic("that isn't a status")
  current
}

pub fn command(computer: Str, cycle: Int, torque: Torque, unload: Bool = false) -> Reply {
  rest = if unload { `,"unload":true}` } else { "}" }
  ask(computer, `{"type":"command","cycle":` + "{cycle},\"torque\":{json.encode(torque)}{rest}")
}

pub fn next_reply(caller: Str, limit: Duration = 100ms) -> Reply? {
  json.try_decode<Reply>(exchange(caller, [], limit))
}

pub fn report_in(reply: Reply?) -> Report {
  some(:report(report)) = reply else panic("that isn't a report")
  report
}

// Has all three computers ask for the same in the open cycle.
pub fn run_cycle(torque: Torque, unload: Bool = false) -> Report {
  cycle = status().open_cycle
  for computer in ["a", "b"] { _ = command(computer, cycle, torque, unload) }
  report = report_in(command("c", cycle, torque, unload))
  for computer in ["a", "b"] { expect report_in(next_reply(computer)) == report }
  report
}

// Sends a command again and again until its report comes, passing over replies to earlier ones.
pub fn insist(computer: Str, cycle: Int, torque: Torque, unload: Bool = false) -> Report {
  for _ in 0..20 {
    if command(computer, cycle, torque, unload) is :report(report) and report.cycle == cycle {
      return report
    }

    wait(10ms)
  }

  panic("no report came")
}

pub fn reason_in(reply: Reply) -> Reason? {
  if reply is :refused(refusal) { refusal.reason } else { none }
}

pub fn socket_of(caller: Caller) -> Text {
  if caller is :computer(computer) { computer.name } else { "operator" }
}

test "any caller can ask for the status" {
  with_bench(() => {
    for caller in everyone { expect status(caller).open_cycle == 1 }
  })
}

test "a command that can't be counted is refused, with the cycle that's open" {
  with_bench(() => {
    expect command("a", 2, right) is :refused(refusal)
      and refusal.reason == :wrong_cycle
      and refusal.open_cycle == 1
    expect reason_in(command("operator", 1, right)) == :not_allowed
    _ = command("b", 1, right)
    expect reason_in(command("b", 1, wrong)) == :changed_command
    expect status().missing == [:a, :c]
  })
}

// A command for cycle 1, with more members after its torque.
fn command_with(members: Str) -> Text {
  `{"type":"command","cycle":1,"torque":[0,0,500]` + "{members}}"
}

test "unload is true or false, is false if it's left out, and can't be changed" {
  with_bench(() => {
    for value in ["1", "0", "null", `"true"`, "[true]"] {
      expect reason_in(ask("a", command_with(`,"unload":` + value))) == :malformed
    }

    expect ask("a", command_with("")) is :waiting(_)
    expect ask("a", command_with(`,"unload":false`)) is :waiting(_)
    expect reason_in(ask("a", command_with(`,"unload":true`))) == :changed_command

    expect ask("b", command_with(`,"unload":true`)) is :waiting(_)
    expect reason_in(ask("b", command_with(""))) == :changed_command
  })
}

test "the craft turns the way that the torque asks" {
  with_bench(() => {
    // Over 0.1 s, these give 1 mrad/s about each axis of a craft of 12, 10 and 8 kg·m².
    (axis, torque) =
      each((0, Torque([120_000, 0, 0])), (1, Torque([0, 100_000, 0])), (2, Torque([0, 0, 80_000])))
    craft = run_cycle(torque).craft
    for at in 0..3 {
      expect (craft.rate[at] - if at == axis { 0.001 } else { 0 }).abs() < 1e-12
    }

    expect craft.attitude[axis] > 0 and status().craft == craft
  })
}

test "only the operator can set an external torque, which acts in the cycles that follow" {
  with_bench(() => {
    request = `{"type":"external_torque","torque":[0,0,80000]}`
    expect reason_in(ask("a", request)) == :not_allowed
    expect ask("operator", request) is :status(after) and after.craft.rate == [0, 0, 0]
    expect (run_cycle([0, 0, 0]).craft.rate[2] - 0.001).abs() < 1e-12
  })
}

test "a torque that's too large is scaled down in the same direction" {
  with_bench(() => {
    report = run_cycle([0, 600_000, 200_000])
    expect report.delivery.scale == 0.25 and report.delivery.torque == [0, 150_000, 50_000]
    expect rpms(report.wheels) == [-20, 20, -10, 10]
  })
}

test "the operator can fail a wheel, which the others make up for, and repair it" {
  with_bench(() => {
    fail_wheel = `{"type":"fail_wheel","wheel":1}`
    expect reason_in(ask("a", fail_wheel)) == :not_allowed
    expect ask("operator", fail_wheel) is :status(after) and after.wheels[1].condition == :failed
    report = run_cycle([40_000, 0, 0])
    expect report.delivery.scale == 1 and rpms(report.wheels) == [0, 0, 8, 8]

    _ = ask("operator", `{"type":"repair_wheel","wheel":1}`)
    expect rpms(run_cycle([0, 0, 0]).wheels) == [-4, -4, 4, 4]
  })
}

test "the vote takes no account of two failed wheels, even if nothing can then be delivered" {
  with_bench(() => {
    for wheel in [0, 1] {
      _ = ask("operator", `{"type":"fail_wheel","wheel":` + "{wheel}}")
    }

    _ = command("a", 1, [0, 50_000, -50_000])
    _ = command("b", 1, [0, 50_010, -50_010])
    Report { vote, delivery, .. } = report_in(command("c", 1, [0, 50_110, -49_910]))
    expect vote.outcome == :unanimous and vote.torque == [0, 50_010, -50_000]
    expect delivery.scale == 0
  })
}

// The other tests decode replies with the bench's own types, so they wouldn't see a field renamed.
test "each kind of reply is spelled as README.md says" {
  with_bench(() => {
    expect ask_raw("operator", `{"type":"fail_wheel","wheel":1}`)
      == [
        `{"type":"status","open_cycle":1,"missing":["a","b","c"],"sidelined":[],`,
        `"wheels":[{"rpm":0.000,"condition":"working"},{"rpm":0.000,"condition":"failed"},`,
        `{"rpm":0.000,"condition":"working"},{"rpm":0.000,"condition":"working"}],`,
        `"momentum":{"stored":[0,0,0],"unloadable":[0,0,0],"needs_unloading":false,`,
        `"warning_rpm":4800,"fuel":100000000},`,
        `"craft":{"rate":[0,0,0],"attitude":[0,0,0,1]}}`,
        "\n",
      ].join("")
    expect ask_raw("b", `{"type":"command","cycle":1,"torque":[9,9,9]}`)
      == `{"type":"waiting","cycle":1,"missing":["a","c"]}` + "\n"
    expect ask_raw("b", `{"type":"command","cycle":2,"torque":[9,9,9]}`)
      == `{"type":"refused","reason":"wrong_cycle","detail":"cycle 2 isn't open","open_cycle":1}`
        + "\n"

    _ = command("a", 1, [500, 0, 0])
    expect ask_raw("c", `{"type":"command","cycle":1,"torque":[500,0,0]}`).starts_with(
      [
        `{"type":"report","cycle":1,"vote":{"outcome":"majority","torque":[500,0,0],`,
        `"unload":false,"agreed":["a","c"],"disagreed":["b"],"missing":[],"sidelined":[]},`,
        `"delivery":{"scale":1.000000,"torque":[500.000000,0.000000,0.000000],`,
        `"drag":[0.000000,0.000000,0.000000],"thrust":[0.000000,0.000000,0.000000]},`,
        `"wheels":[{"rpm":0.000,"condition":"working"},{"rpm":0.000,"condition":"failed"},`,
        `{"rpm":0.100,"condition":"working"},{"rpm":0.100,"condition":"working"}],`,
        `"momentum":{"stored":[`,
      ].join("")
    )
    _ = next_reply("a")
    _ = command("a", 2, right)
    _ = command("c", 2, wrong)
    expect exchange("c", [], 2s).starts_with(
      [
        `{"type":"report","cycle":2,"vote":{"outcome":"no_majority","unload":false,`,
        `"agreed":[],"disagreed":["a","c"],"missing":["b"],"sidelined":[]},`,
      ].join("")
    )
  })
}

test "a datagram of 1,024 bytes is read, and a longer one is dropped whole" {
  with_bench(() => {
    datagram = "{token_of("a")} " + `{"type":"command","cycle":1,"torque":[0,0,0]}`
    expect exchange("a", datagram.pad_end(1025)) == "" and status().missing == [:a, :b, :c]
    expect json.decode<Reply>(exchange("a", datagram.pad_end(1024))) is :waiting(_)
  })
}

test "a request that can't be read is refused" {
  with_bench(() => {
    requests = [
      "",
      "\{",
      `{"type":"launch"}`,
      `{"type":"fail_wheel","wheel":4}`,
      `{"type":"command","cycle":1}`,
      `{"type":"command","cycle":1,"torque":[1,2]}`,
      `{"type":"command","cycle":1,"torque":[0.5,0,0]}`,
      `{"type":"command","cycle":1,"torque":[10000001,0,0]}`,
      `{"type":"command","cycle":1,"torque":[0,0,0],"computer":"b"}`,
    ]
    for request in requests { expect reason_in(ask("a", request)) == :malformed }
    expect status().missing == [:a, :b, :c]
  })
}

test "the bench stops cleanly when it's told to, even while a deadline runs" {
  with_bench(() => {
    for computer in everyone[..each(0, 2)] { _ = command(computer, 1, right) }
    since = checkpoint()
    send_sigterm()
    expect since.exit_codes() == [0] and checkpoint().at - since.at < 1000
  })
}
