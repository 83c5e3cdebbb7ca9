// These tests run the real main on a simulated network and clock.
import json
import server/scenarios { checkpoint, send_sigterm, start, udp_connect_to, write_bytes }
import ./protocol { Reason, Reply, Status }

with scenarios

const everyone: List<Text> = ["a", "b", "c", "operator"]

fn token_of(caller: Str) -> Text { "the-secret-token-of-{caller}" }

fn tokens_setting(names: [Text]) -> Text {
  "TOKENS={names.map(name => "{name}:{token_of(name)}").join(",")}"
}

// Each caller has a socket of its own, which has the caller's name.
fn with_bench(scenario: fn()) {
  scenarios.run(main, settings: ["--listen", "127.0.0.1:8090", tokens_setting(everyone)], () => {
    for name in everyone { udp_connect_to(name, 8090) }
    scenario()
  })
}

// Sends a datagram, unless it's empty, and returns the next one that arrives in time.
fn exchange(socket: Str, datagram: [u8], limit: Duration = 10ms) -> Text {
  write_bytes(socket, datagram, limit).bytes().utf8_lossy()
}

fn ask(caller: Str, request: Str) -> Reply {
  json.decode<Reply>(exchange(caller, "{token_of(caller)} {request}"))
}

fn status(caller: Str = "operator") -> Status {
  :status(current) = ask(caller, `{"type":"status"}`) else panic("that isn't a status")
  current
}

fn Reply.reason(self) -> Reason? {
  if self is :refused(refusal) { refusal.reason } else { none }
}

test "any caller can ask for the status" {
  with_bench(() => {
    for caller in everyone { expect status(caller).open_cycle == 1 }
  })
}

test "a datagram without a known token gets no reply" {
  with_bench(() => {
    expect exchange("a", `{"type":"status"}`) == ""
    expect exchange("a", `the-secret-token-of-d {"type":"status"}`) == ""
    expect exchange("a", ` {"type":"status"}`) == ""
    expect exchange("a", [0xff, ' ', 0]) == ""
    expect status("a").open_cycle == 1
  })
}

test "a request that can't be read is refused" {
  with_bench(() => {
    for request in ["", "status", "\{", `{"type":"launch"}`] {
      expect ask("a", request).reason() == :malformed
    }
  })
}

test "the bench doesn't start unless the tokens are for exactly the four callers" {
  names: List<Text> = each(["a", "b", "operator"], everyone + ["d"])
  scenarios.run(main, autostart: false, () => {
    since = checkpoint()
    _ = start(["--listen", "127.0.0.1:8090", tokens_setting(names)])
    expect since.exit_codes() == [2]
  })
}

test "the bench stops cleanly when it's told to" {
  with_bench(() => {
    since = checkpoint()
    send_sigterm()
    expect since.exit_codes() == [0] and checkpoint().at - since.at < 1000
  })
}
