// Who is sent each reply and report.
import json
import server/scenarios { udp_connect_to, wait }
import ../bench { Bench }
import ../callers { Caller }
import ../computer { Computer }
import ../helpers { Slip }
import ../main {
  ask, command, everyone, exchange, next_reply, report_in, right, socket_of, token_of, with_bench,
  wrong,
}
import ../protocol { ComputerChoice, Request, WheelChoice }
import ../sharing { WheelIndex }
import ../vote { Command }

with scenarios

test "a report goes to the address that the command last came from" {
  with_bench(() => {
    _ = command("a", 1, right)
    udp_connect_to("a-restarted", 8090)
    _ = exchange(
      "a-restarted",
      "{token_of("a")} " + `{"type":"command","cycle":1,"torque":[5000,-2000,0]}`,
    )
    for computer in ["b", "c"] { _ = command(computer, 1, right) }
    expect report_in(next_reply("a-restarted")).cycle == 1
    expect next_reply("a") is none
  })
}

type Action =
  | command(Computer, Bool)
  | command_for_another_cycle(Caller, Slip)
  | outvote(Computer)
  | reinstate(Caller, Computer)
  | fail_wheel(Caller, WheelIndex)
  | wait_out_deadline

// These take far less than the patience to play, so only wait_out_deadline reaches a deadline.
type Actions = List<Action> where it.size <= 12

const patience = 1m

// What each caller should receive. What's in the replies comes from a bench of its own, since that
// part is proved, and this is about who is sent them.
type Mirror {
  bench: Bench = Bench(patience),
  now: MonotonicTime,
  open_cycle: Int = 1,
  awaiting_report: Set<Computer> = Set(),
}

fn Mirror.expect_reports(edit self) {
  report = @bench.run_cycle_if_due(@now) else return
  for computer in @awaiting_report { expect next_reply(computer.name, 1ms) == :report(report) }
  @awaiting_report = Set()
  @open_cycle += 1
}

fn Mirror.ask(edit self, caller: Caller, request: Request) {
  reply = ask(socket_of(caller), json.encode(request))
  expected = @bench.answer(caller, request)
  if caller is :computer(computer) and expected is :waiting(waiting) {
    if waiting.missing.is_empty() {
      // This command completes the cycle, so its reply is the report, and there's no second one.
      var ahead = copy @bench
      expect ahead.run_cycle_if_due(@now) == report_in(reply)
      @awaiting_report.swap_remove(computer)
      return @expect_reports()
    }

    @awaiting_report.add(computer)
  }

  expect reply == expected
  @expect_reports()
}

fn Mirror.command(edit self, caller: Caller, cycle: Int, is_right: Bool) {
  @ask(caller, :command(Command { cycle, torque: if is_right { right } else { wrong } }))
}

fn Mirror.act(edit self, action: Action) {
  match action {
    :command(computer, is_right) => @command(:computer(computer), @open_cycle, is_right)
    :command_for_another_cycle(caller, slip) => @command(caller, @open_cycle + slip, true)
    :outvote(loser) => for _ in 0..3 {
      cycle = @open_cycle
      for computer in Computer.all { @command(:computer(computer), cycle, computer != loser) }
    }
    :reinstate(caller, computer) => @ask(caller, :reinstate(ComputerChoice { computer }))
    :fail_wheel(caller, wheel) => @ask(caller, :fail_wheel(WheelChoice { wheel }))
    :wait_out_deadline => {
      wait(patience)
      @now += patience
      @expect_reports()
    }
  }
}

test "each caller is sent its own replies, and each report once, and nothing else" (
  actions: Actions,
) {
  with_bench(options: ["--patience", "{patience}"], () => {
    var mirror = Mirror { now: Clock.monotonic() }
    for action in actions {
      mirror.act(action)
      for name in everyone { expect next_reply(name, 1ms) is none }
    }
  })
}
