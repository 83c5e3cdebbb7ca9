// How requests and replies are spelled, which requests are refused, and how the bench stops.
import json
import server/scenarios { checkpoint, send_sigterm }
import ../main {
  ask, ask_raw, command, everyone, exchange, next_reply, reason_in, right, status, token_of,
  with_bench, wrong,
}
import ../protocol { Reply }

with scenarios

// A command for cycle 1, with more members after its torque.
fn command_with(members: Str) -> Text {
  `{"type":"command","cycle":1,"torque":[0,0,500]` + "{members}}"
}

test "any caller can ask for the status" {
  with_bench(() => {
    for caller in everyone { expect status(caller).open_cycle == 1 }
  })
}

// The other tests decode replies with the bench's own types, so they wouldn't see a field renamed.
test "each kind of reply is spelled as README.md says" {
  with_bench(() => {
    expect ask_raw("operator", `{"type":"fail_wheel","wheel":1}`)
      == [
        `{"type":"status","open_cycle":1,"missing":["a","b","c"],"sidelined":[],`,
        `"wheels":[{"rpm":0.000,"condition":"working"},{"rpm":0.000,"condition":"failed"},`,
        `{"rpm":0.000,"condition":"working"},{"rpm":0.000,"condition":"working"}],`,
        `"momentum":{"stored":[0,0,0],"unloadable":[0,0,0],"needs_unloading":false,`,
        `"warning_rpm":4800,"fuel":100000000},`,
        `"craft":{"rate":[0,0,0],"attitude":[0,0,0,1]}}`,
        "\n",
      ].join("")
    expect ask_raw("b", `{"type":"command","cycle":1,"torque":[9,9,9]}`)
      == `{"type":"waiting","cycle":1,"missing":["a","c"]}` + "\n"
    expect ask_raw("b", `{"type":"command","cycle":2,"torque":[9,9,9]}`)
      == `{"type":"refused","reason":"wrong_cycle","detail":"cycle 2 isn't open","open_cycle":1}`
        + "\n"

    _ = command("a", 1, [500, 0, 0])
    expect ask_raw("c", `{"type":"command","cycle":1,"torque":[500,0,0]}`).starts_with(
      [
        `{"type":"report","cycle":1,"vote":{"outcome":"majority","torque":[500,0,0],`,
        `"unload":false,"agreed":["a","c"],"disagreed":["b"],"missing":[],"sidelined":[]},`,
        `"delivery":{"scale":1.000000,"torque":[500.000000,0.000000,0.000000],`,
        `"drag":[0.000000,0.000000,0.000000],"thrust":[0.000000,0.000000,0.000000]},`,
        `"wheels":[{"rpm":0.000,"condition":"working"},{"rpm":0.000,"condition":"failed"},`,
        `{"rpm":0.100,"condition":"working"},{"rpm":0.100,"condition":"working"}],`,
        `"momentum":{"stored":[`,
      ].join("")
    )
    _ = next_reply("a")
    _ = command("a", 2, right)
    _ = command("c", 2, wrong)
    expect exchange("c", [], 2s).starts_with(
      [
        `{"type":"report","cycle":2,"vote":{"outcome":"no_majority","unload":false,`,
        `"agreed":[],"disagreed":["a","c"],"missing":["b"],"sidelined":[]},`,
      ].join("")
    )
  })
}

test "a request that can't be read is refused" {
  with_bench(() => {
    requests = [
      "",
      "\{",
      `{"type":"launch"}`,
      `{"type":"fail_wheel","wheel":4}`,
      `{"type":"command","cycle":1}`,
      `{"type":"command","cycle":1,"torque":[1,2]}`,
      `{"type":"command","cycle":1,"torque":[0.5,0,0]}`,
      `{"type":"command","cycle":1,"torque":[10000001,0,0]}`,
      `{"type":"command","cycle":1,"torque":[0,0,0],"computer":"b"}`,
    ]
    for request in requests { expect reason_in(ask("a", request)) == :malformed }
    expect status().missing == [:a, :b, :c]
  })
}

test "unload is true or false, is false if it's left out, and can't be changed" {
  with_bench(() => {
    for value in ["1", "0", "null", `"true"`, "[true]"] {
      expect reason_in(ask("a", command_with(`,"unload":` + value))) == :malformed
    }

    expect ask("a", command_with("")) is :waiting(_)
    expect ask("a", command_with(`,"unload":false`)) is :waiting(_)
    expect reason_in(ask("a", command_with(`,"unload":true`))) == :changed_command

    expect ask("b", command_with(`,"unload":true`)) is :waiting(_)
    expect reason_in(ask("b", command_with(""))) == :changed_command
  })
}

test "a command that can't be counted is refused, with the cycle that's open" {
  with_bench(() => {
    expect command("a", 2, right) is :refused(refusal)
      and refusal.reason == :wrong_cycle
      and refusal.open_cycle == 1
    expect reason_in(command("operator", 1, right)) == :not_allowed
    _ = command("b", 1, right)
    expect reason_in(command("b", 1, wrong)) == :changed_command
    expect status().missing == [:a, :c]
  })
}

test "a datagram of 1,024 bytes is read, and a longer one is dropped whole" {
  with_bench(() => {
    datagram = "{token_of("a")} " + `{"type":"command","cycle":1,"torque":[0,0,0]}`
    expect exchange("a", datagram.pad_end(1025)) == "" and status().missing == [:a, :b, :c]
    expect json.decode<Reply>(exchange("a", datagram.pad_end(1024))) is :waiting(_)
  })
}

test "the bench stops cleanly when it's told to, even while a deadline runs" {
  with_bench(() => {
    for computer in everyone[..each(0, 2)] { _ = command(computer, 1, right) }
    since = checkpoint()
    send_sigterm()
    expect since.exit_codes() == [0] and checkpoint().at - since.at < 1000
  })
}
