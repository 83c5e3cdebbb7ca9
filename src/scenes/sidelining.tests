// When a computer is sidelined, and what reinstating it does.
import server/scenarios { wait }
import ../computer { Computer }
import ../main { ask, command, next_reply, reason_in, report_in, right, status, with_bench }
import ../protocol { Waiting }
import ../torque { Torque }

with scenarios

const lie: Torque = [10_000_000, 0, 0]
const still: Torque = [0, 0, 0]

// Runs a cycle in which `a` asks for nothing, and `c` sends this or else misses the deadline.
// Returns who is sidelined in its report.
fn sidelined_after(from_c: Torque?, from_b: Torque = still) -> List<Computer> {
  cycle = status().open_cycle
  if from_c is some(torque) { _ = command("c", cycle, torque) }
  _ = command("a", cycle, still)
  _ = command("b", cycle, from_b)
  report = report_in(next_reply("a", 2s))
  _ = next_reply(if from_c is none { "b" } else { "c" })
  expect report.cycle == cycle
  report.vote.sidelined
}

test "a computer that's wrong in two cycles of three is sidelined at its fourth fault" {
  with_bench(() => {
    for torque in [lie, lie, still, lie] { expect sidelined_after(torque) == [] }
    expect sidelined_after(lie) == [:c]
  })
}

test "a computer that's always wrong is sidelined in the third cycle" {
  with_bench(() => {
    for _ in 0..2 { expect sidelined_after(lie) == [] }
    expect sidelined_after(lie) == [:c]
  })
}

test "a computer that's wrong only every other cycle stays in" {
  with_bench(() => {
    for cycle in 1..=300 {
      expect sidelined_after(if cycle % 2 == 1 { lie } else { still }) == []
    }
  })
}

test "missed deadlines count, a vote with no majority doesn't, and reinstating starts afresh" {
  with_bench(() => {
    expect sidelined_after(lie) == []
    expect sidelined_after(none) == []
    expect sidelined_after(still) == []
    expect sidelined_after(lie, from_b: [0, 9000, 0]) == []
    expect sidelined_after(lie) == []
    expect sidelined_after(none) == [:c]

    _ = ask("operator", `{"type":"reinstate","computer":"c"}`)
    for _ in 0..2 { expect sidelined_after(lie) == [] }
    expect sidelined_after(lie) == [:c]
  })
}

test "a dead computer is sidelined, and isn't waited for until the operator reinstates it" {
  with_bench(() => {
    for cycle in 1..=3 {
      for computer in ["a", "b"] { _ = command(computer, cycle, right) }
      wait(1s)
      for computer in ["a", "b"] { expect report_in(next_reply(computer)).cycle == cycle }
    }

    // It can still follow the reports, though its command isn't counted.
    expect command("c", 4, right) == :waiting(Waiting { cycle: 4, missing: [:a, :b] })
    _ = command("a", 4, right)
    vote = report_in(command("b", 4, right)).vote
    expect vote.agreed == [:a, :b] and vote.sidelined == [:c]
    expect report_in(next_reply("c")).vote == vote

    reinstate = `{"type":"reinstate","computer":"c"}`
    expect reason_in(ask("c", reinstate)) == :not_allowed and status().sidelined == [:c]
    expect ask("operator", reinstate) is :status(after) and after.missing == [:a, :b, :c]
  })
}

test "a command that was sent while sidelined counts, and starts the deadline, on reinstating" {
  with_bench(() => {
    for cycle in 1..=3 { expect sidelined_after([9000, 0, 0]).has(:c) == (cycle == 3) }
    for computer in ["a", "c"] { expect command(computer, 4, [0, 0, 500]) is :waiting(_) }
    expect next_reply("a", 3s) is none and status().open_cycle == 4

    _ = ask("operator", `{"type":"reinstate","computer":"c"}`)
    expect next_reply("a", 800ms) is none
    report = report_in(next_reply("a", 200ms))
    expect report_in(next_reply("c", 1ms)) == report and report.cycle == 4
    expect report.vote.outcome == :majority and report.vote.torque == [0, 0, 500]
    expect report.vote.agreed == [:a, :c] and report.vote.missing == [:b]
  })
}
