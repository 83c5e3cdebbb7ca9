// Which tokens the bench starts with and answers, and that it never gives one away.
import json
import server/scenarios { checkpoint, udp_connect_to }
import ../callers { Caller }
import ../main {
  command, everyone, exchange, next_reply, reason_in, refusal_to_start, socket_of, status, token_of,
  tokens_setting, with_bench,
}
import ../protocol { Reply, Waiting }

with scenarios

// Everyone else has their usual token.
fn tokens_with(owner: Str, token: Str) -> Text {
  tokens_setting(everyone).replace(token_of(owner), token)
}

// Every reply to a conversation that has each kind of request and refusal, under these tokens.
fn conversation_with(secret: Str) -> List<Text> {
  var replies = List<Text>()
  tokens = everyone.map(name => "{name}:{secret}-{name}").join(",")
  with_bench(tokens: "TOKENS={tokens}", () => {
    since = checkpoint()
    requests = [
      `{"type":"status"}`,
      `{"type":"launch"}`,
      `{"type":"reinstate","computer":"a"}`,
      `{"type":"fail_wheel","wheel":0}`,
      `{"type":"repair_wheel","wheel":0}`,
      `{"type":"external_torque","torque":[0,0,1]}`,
      `{"type":"set_fuel","fuel":1}`,
      `{"type":"set_warning","rpm":1}`,
      `{"type":"command","cycle":7,"torque":[0,0,1]}`,
      `{"type":"command","cycle":1,"torque":[0,0,1]}`,
    ]
    replies.push(exchange("a", "{secret}-a"))
    for request in requests {
      for name in everyone { replies.push(exchange(name, "{secret}-{name} {request}")) }
    }

    for name in ["a", "b"] { replies.push(exchange(name, [])) }
    for z in [1, 2] {
      replies.push(
        exchange("a", "{secret}-a " + `{"type":"command","cycle":2,"torque":[0,0,` + "{z}]}")
      )
    }

    expect not since.was_logged(secret) and not since.output().contains(secret)
  })

  replies
}

test "a datagram without a known token gets no reply" {
  with_bench(() => {
    expect exchange("a", `{"type":"status"}`) == ""
    expect exchange("a", `the-secret-token-of-d {"type":"status"}`) == ""
    expect exchange("a", ` {"type":"status"}`) == ""
    for near_miss in ["the-secret-token-of-", "the-secret-token-of-aa", "THE-SECRET-TOKEN-OF-A"] {
      expect exchange("a", "{near_miss} " + `{"type":"status"}`) == ""
    }

    expect exchange("a", [0xff, ' ', 0]) == ""
    expect status("a").open_cycle == 1
  })
}

test "a computer with two tokens still has one vote" {
  with_bench(tokens: "{tokens_setting(everyone)},a:the-second-token-of-a", () => {
    waiting = Reply.waiting(Waiting { cycle: 1, missing: [:b, :c] })
    request = `the-second-token-of-a {"type":"command","cycle":1,"torque":[0,0,500]}`
    expect command("a", 1, [0, 0, 500]) == waiting
    expect json.decode<Reply>(exchange("a", request)) == waiting

    changed = json.decode<Reply>(exchange("a", request.replace("500", "501")))
    expect reason_in(changed) == :changed_command
    expect next_reply("a", 3s) is none and status().open_cycle == 1
  })
}

test "no reply depends on what the tokens are, and none is logged" {
  replies = conversation_with("the-first-secret")
  expect replies.all(reply => not reply.is_empty())
  expect replies == conversation_with("quite-another-and-longer-one")
}

test "the bench doesn't start unless the tokens are for exactly the four callers" {
  names: List<Text> = each(["a", "b", "operator"], everyone + ["d"])
  expect refusal_to_start([tokens_setting(names)]).contains("must name a, b, c and operator")
}

test "the bench doesn't start if a token has a space, and says whose without showing it" {
  message = refusal_to_start([tokens_with("b", "correct horse battery")])
  expect message.contains("b's token has a space")
  expect not ["correct", "horse", "battery"].any(word => message.contains(word))
}

test "the bench doesn't start if a token is over 512 bytes, and says whose without showing it" {
  (letter, count) = each(("x", 513), ("é", 257), ("x", 1000), ("x", 20_000))
  message = refusal_to_start([tokens_with("operator", letter.repeat(count))])
  expect message.contains("the operator's token is too long") and not message.contains(letter)
}

test "a token is checked as the JSON form spells it out, whatever the others hold" {
  others = `"half-a-surrogate-\ud800":"a","secret,\"of\"-b":"b","the-operators-secret":"operator"`
  message = refusal_to_start(["TOKENS=\{{others}," + `"correct\u0020horse":"c"}`])
  expect message.contains("c's token has a space")
}

test "a token that's put where its name should be isn't shown" {
  message = refusal_to_start(["{tokens_setting(everyone)},the-secret-token-of-d:flight computer"])
  expect message.contains("must name a, b, c and operator") and not message.contains("secret")
}

test "a token of 512 bytes leaves room for the largest torque" {
  token = each("x".repeat(512), "é".repeat(256))
  with_bench(tokens: tokens_with("a", token), () => {
    request = `{"type":"command","cycle":1,"torque":[-10000000,-10000000,-10000000]}`
    expect json.decode<Reply>(exchange("a", "{token} {request}"))
      == :waiting(Waiting { cycle: 1, missing: [:b, :c] })
  })
}

// A character that means something in a datagram or in TOKENS, or that looks as if it might.
table Mark       | spelling: Str {
  space          | " "
  no_break_space | "\u{a0}"
  accent         | "é"
  colon          | ":"
  comma          | ","
  quote          | `"`
  backslash      | `\`
  open_brace     | "\{"
  close_brace    | "}"
}

table TokenSize | bytes: Int {
  usual         | 32
  near_limit    | 511
  at_limit      | 512
  past_limit    | 513
  past_datagram | 1024
}

type Position = first | middle | last
type DrawnToken { owner: Caller, size: TokenSize, mark: Mark?, position: Position }
type DrawnTokens = List<DrawnToken> where it.size <= 3

// The number keeps two tokens from being the same. No message has a Z in it.
fn DrawnToken.spelled(self, number: Int) -> Text {
  mark = @mark?.spelling else ""
  rest = "Z{number}".pad_end(@size.bytes - mark.size, 'Z')
  match @position {
    :first => "{mark}{rest}"
    :middle => "Z{mark}{rest.trim_prefix("Z")}"
    :last => "{rest}{mark}"
  }
}

// Only the JSON form can hold a quote or a comma.
fn setting_for(listed: [(Text, Text)], prefers_json: Bool) -> Text {
  if prefers_json or listed.any(((_, token)) => token.contains(`"`) or token.contains(",")) {
    members = listed.map(((name, token)) => "{json.quote(token)}: {json.quote(name)}")
    "TOKENS= \{ {members.join(", ").replace("}", `\u007d`)} }"
  } else {
    "TOKENS={listed.map(((name, token)) => "{name}:{token}").join(",")}"
  }
}

// Each kind of request, at its longest.
const longest_requests: List<Text> = [
  `{"type":"command","cycle":-9223372036854775808,"torque":[-10000000,-10000000,-10000000],`
    + `"unload":false}`,
  `{"type":"status"}`,
  `{"type":"fail_wheel","wheel":0}`,
  `{"type":"repair_wheel","wheel":0}`,
  `{"type":"reinstate","computer":"a"}`,
  `{"type":"external_torque","torque":[-10000000,-10000000,-10000000]}`,
  `{"type":"set_fuel","fuel":1000000000}`,
  `{"type":"set_warning","rpm":6000}`,
]

test "the bench answers every request under every token, or else says which it can't start with" (
  drawn: DrawnTokens,
  prefers_json: Bool,
) {
  var listed = List<(Text, Text)>(), complaints = List<Text>()
  for name in everyone {
    if not drawn.any(one => socket_of(one.owner) == name) { listed.push((name, token_of(name))) }
  }

  for number, one in drawn {
    listed.push((socket_of(one.owner), one.spelled(number)))
    whose = if one.owner is :computer(computer) { "{computer.name}'s" } else { "the operator's" }
    if one.mark == :space { complaints.push("{whose} token has a space") }
    if one.size.bytes > 512 { complaints.push("{whose} token is too long") }
  }

  setting = setting_for(listed, prefers_json)
  if not complaints.is_empty() {
    message = refusal_to_start([setting])
    expect complaints.any(complaint => message.contains(complaint))
    expect not message.contains("Z") and not message.contains("secret")
    return
  }

  with_bench(tokens: setting, () => {
    since = checkpoint()
    udp_connect_to("anyone", 8090)
    for (_, token) in listed {
      for request in longest_requests {
        reply = exchange("anyone", "{token} {request}")
        expect reason_in(json.decode<Reply>(reply)) != :malformed and not reply.contains("Z")
      }
    }

    expect not since.was_logged("Z")
  })
}
