// What becomes of datagrams that wait in the socket while the bench is held up past a deadline.
import json
import server/scenarios { main_host, wait }
import ../callers { Caller }
import ../computer { Computer }
import ../main {
  ask_raw, command, everyone, exchange, next_reply, report_in, right, socket_of, token_of,
  with_bench, wrong,
}
import ../protocol { Request, WheelChoice }
import ../sharing { WheelIndex }
import ../vote { Command }

with scenarios

test "a command that came in time counts, even if the bench was too busy to read it until later" {
  with_bench(() => {
    _ = command("a", 1, wrong)
    _ = command("b", 1, right)
    main_host().pause(2s)
    expect ask_raw("operator", `{"type":"status"}`) == ""
    expect ask_raw("c", `{"type":"command","cycle":1,"torque":[5000,-2000,0]}`) == ""

    vote = report_in(next_reply("b", 3s)).vote
    expect vote.missing == [] and vote.torque == right
  })
}

const patience = 1m

// How many bytes a request is padded to. The bench reads up to 1,024.
table Padding | size: Int {
  bare        | 0
  to_limit    | 1024
  past_limit  | 1025
}

type Ahead = Int where 0 <= it <= 1

type Datagram =
  | command(Computer, Ahead, Bool, Padding)
  | fail_wheel(WheelIndex, Padding)
  | status(Caller)
  | malformed(Caller)
  | from_stranger(Padding)

type Traffic = List<Datagram> where it.size <= 5

fn Datagram.sender(self) -> Text {
  match self {
    :command(computer, _, _, _) => computer.name
    :status(caller) | :malformed(caller) => socket_of(caller)
    :fail_wheel(_, _) | :from_stranger(_) => "operator"
  }
}

fn signed(sender: Str, request: Request, padding: Padding = :bare) -> Text {
  "{token_of(sender)} {json.encode(request)}".pad_end(padding.size)
}

fn Datagram.contents(self) -> Text {
  match self {
    :command(_, ahead, is_right, padding) => signed(
      @sender(),
      :command(Command { cycle: 1 + ahead, torque: if is_right { right } else { wrong } }),
      padding,
    )
    :fail_wheel(wheel, padding) => signed(@sender(), :fail_wheel(WheelChoice { wheel }), padding)
    :status(_) => signed(@sender(), :status)
    :malformed(_) => token_of(@sender())
    :from_stranger(padding) => "rubbish".pad_end(padding.size)
  }
}

// All that each caller receives, if the traffic comes well before a cycle's deadline.
fn replies_to(traffic: [Datagram], is_held_up: Bool) -> Map<Text, Text> {
  var replies = Map.of(everyone, name => (name, Text("")))
  with_bench(options: ["--patience", "{patience}"], () => {
    _ = command("a", 1, wrong)
    _ = command("b", 1, right)
    if is_held_up { main_host().pause(patience * 2) }
    for datagram in traffic {
      replies.get_or_insert(datagram.sender(), "")
        .add(exchange(datagram.sender(), datagram.contents(), 1ms))
    }

    wait(patience * 4)
    for name in everyone {
      loop {
        reply = exchange(name, [], 1ms)
        if reply.is_empty() { break }
        replies.get_or_insert(name, "").add(reply)
      }
    }
  })

  replies
}

test "holding the bench up past a deadline changes no reply to what came in time" (
  earlier: Traffic,
  does_third_vote: Bool,
  later: Traffic,
) {
  third: List<Datagram> = if does_third_vote { [:command(:c, 0, true, :bare)] } else { [] }
  traffic = earlier + third + later
  expect replies_to(traffic, is_held_up: true) == replies_to(traffic, is_held_up: false)
}
