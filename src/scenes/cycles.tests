// The vote of each cycle, which runs once however the commands overlap or are repeated.
import tasks
import server/scenarios
import ../main {
  ask, command, everyone, insist, next_reply, reason_in, report_in, right, run_cycle, status,
  with_bench, wrong,
}
import ../protocol { Report, Waiting }

with scenarios

test "a cycle is run when its last command comes, and every computer gets the report" {
  with_bench(() => {
    expect command("a", 1, wrong) == :waiting(Waiting { cycle: 1, missing: [:b, :c] })
    expect command("c", 1, right) == :waiting(Waiting { cycle: 1, missing: [:b] })
    report = report_in(command("b", 1, right))
    expect report.cycle == 1 and report.vote.torque == right and report.vote.disagreed == [:a]
    expect report_in(next_reply("a")) == report and report_in(next_reply("c")) == report
    expect next_reply("b") is none and next_reply("operator") is none
    expect status().open_cycle == 2
  })
}

test "the midpoint of two commands is rounded toward zero" {
  with_bench(() => {
    _ = command("a", 1, [1, -1, 0])
    _ = command("b", 1, [2, -2, -3])
    vote = report_in(command("c", 1, [9000, 0, 0])).vote
    expect vote.outcome == :majority and vote.disagreed == [:c] and vote.torque == [1, -1, -1]
  })
}

test "computers that send at once get the same report, whatever the order" {
  with_bench(() => {
    reports = simulate(only: [], () => tasks.map_index(3, i => {
      reply = command(everyone[i], 1, if i == 0 { wrong } else { right })
      report_in(if reply is :waiting(_) { next_reply(everyone[i], 1s) } else { reply })
    }))

    expect reports.all(report => report == reports[0]) and reports[0].vote.torque == right
  })
}

test "computers that repeat themselves while the operator acts still run each cycle once" {
  with_bench(() => {
    seen = simulate(only: [], () => tasks.map_index(4, i => {
      if i < 3 {
        return List.filled_by(
          3,
          past => insist(everyone[i], past + 1, if i == 0 { wrong } else { right }),
        )
      }

      for request in [`{"type":"fail_wheel","wheel":1}`, `{"type":"repair_wheel","wheel":1}`] {
        expect ask("operator", request) is :status(_)
      }

      []
    }))

    expect seen[0] == seen[1] and seen[1] == seen[2]
    expect seen[0].all(report => report.delivery.torque == [5000, -2000, 0])
    after = status()
    expect after.open_cycle == 4 and after.sidelined == [:a]
    expect (after.momentum.stored[0] + 3 * 0.1 * 0.005).abs() < 1e-12
  })
}

test "a command that's sent again gets its report again, and isn't run twice" {
  with_bench(() => {
    for computer in ["a", "b"] { _ = command(computer, 1, right) }
    report = report_in(command("c", 1, right))
    expect report_in(command("c", 1, right)) == report
    expect status().open_cycle == 2 and status().missing == [:a, :b, :c]
    expect status().wheels == report.wheels
  })
}

test "any command for the last cycle gets its report again, and one for an earlier cycle is refused" {
  with_bench(() => {
    _ = run_cycle([0, 0, 500])
    second = run_cycle([0, 0, 500])
    expect second.cycle == 2 and report_in(command("a", 2, [7, 7, 7])) == second
    expect command("a", 1, [0, 0, 500]) is :refused(refusal)
      and refusal.reason == :wrong_cycle
      and refusal.open_cycle == 3
  })
}

test "equal commands with different cycle numbers make no majority" {
  with_bench(() => {
    _ = command("a", 1, right)
    expect reason_in(command("b", 2, right)) == :wrong_cycle
    _ = command("c", 1, wrong)
    Report { vote, wheels, .. } = report_in(next_reply("a", 2s))
    expect wheels.all(wheel => wheel.rpm == 0)
    expect vote.outcome == :no_majority and vote.torque is none and vote.missing == [:b]
  })
}
