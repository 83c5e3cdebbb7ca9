// How long a cycle that has two commands waits for the third.
import server/scenarios { wait }
import ../main {
  command, everyone, exchange, next_reply, refusal_to_start, report_in, right, status, token_of,
  tokens_setting, with_bench, wrong,
}

with scenarios

test "two commands are enough once the third is a second late" {
  with_bench(() => {
    for computer in ["a", "b"] { _ = command(computer, 1, right) }
    expect next_reply("a", 800ms) is none
    report = report_in(next_reply("a", 300ms))
    expect report.vote.torque == right and report.vote.missing == [:c]

    // The late command gets the report too, and isn't kept for the next cycle.
    expect report_in(command("c", 1, wrong)) == report
    expect status().missing == [:a, :b, :c]
  })
}

test "--patience sets how long the third command is waited for" {
  with_bench(options: ["--patience", "5s"], () => {
    for computer in ["a", "b"] { _ = command(computer, 1, right) }
    expect next_reply("a", 4800ms) is none and next_reply("a", 300ms) is some(:report(_))
  })
}

test "the bench doesn't start with a patience under 10 ms" {
  message =
    refusal_to_start(["--patience", each("0s", "1ms", "9ms", "9999us"), tokens_setting(everyone)])
  expect message.contains("--patience") and message.contains("10 ms")
}

test "a patience of exactly 10 ms is allowed" {
  with_bench(options: ["--patience", "10ms"], () => {
    for computer in ["a", "b"] { _ = command(computer, 1, [0, 0, 500]) }
    for computer in ["a", "b"] {
      vote = report_in(next_reply(computer)).vote
      expect vote.outcome == :majority and vote.torque == [0, 0, 500] and vote.missing == [:c]
    }
  })
}

test "by default, a command that's 200 ms behind the others counts" {
  with_bench(() => {
    for computer in ["a", "b"] { _ = command(computer, 1, [0, 0, 500]) }
    wait(200ms)
    expect report_in(command("c", 1, [0, 0, 500])).vote.outcome == :unanimous
  })
}

test "repeating a command doesn't put the deadline off" {
  with_bench(() => {
    for computer in ["a", "b"] { _ = command(computer, 1, right) }
    for _ in 0..4 {
      wait(300ms)
      _ = command("a", 1, right)
    }

    expect status().open_cycle == 2
  })
}

test "traffic from a stranger or the operator doesn't put the deadline off" {
  with_bench(() => {
    for computer in ["a", "b"] { _ = command(computer, 1, right) }
    datagram = each("rubbish", "x".repeat(2000), "{token_of("operator")} " + `{"type":"status"}`)
    for _ in 0..4 {
      wait(300ms)
      _ = exchange("operator", datagram, 1ms)
    }

    expect report_in(next_reply("a", 1ms)).vote.missing == [:c]
  })
}

test "a computer that sends early can't hurry the others" {
  with_bench(() => {
    _ = command("a", 1, wrong)
    wait(1m)
    _ = command("b", 1, right)
    wait(800ms)
    expect report_in(command("c", 1, right)).vote.torque == right
  })
}
