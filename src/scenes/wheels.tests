// What the wheels deliver, with and without failures, and how the craft turns.
import server/scenarios
import ../helpers { rpms }
import ../main { ask, command, reason_in, report_in, run_cycle, status, with_bench }
import ../protocol { Report }
import ../torque { Torque }
import ../wheel { Reading }

with scenarios

test "a torque that's too large is scaled down in the same direction" {
  with_bench(() => {
    report = run_cycle([0, 600_000, 200_000])
    expect report.delivery.scale == 0.25 and report.delivery.torque == [0, 150_000, 50_000]
    expect rpms(report.wheels) == [-20, 20, -10, 10]
  })
}

test "the operator can fail a wheel, which the others make up for, and repair it" {
  with_bench(() => {
    fail_wheel = `{"type":"fail_wheel","wheel":1}`
    expect reason_in(ask("a", fail_wheel)) == :not_allowed
    expect ask("operator", fail_wheel) is :status(after) and after.wheels[1].condition == :failed
    report = run_cycle([40_000, 0, 0])
    expect report.delivery.scale == 1 and rpms(report.wheels) == [0, 0, 8, 8]

    _ = ask("operator", `{"type":"repair_wheel","wheel":1}`)
    expect rpms(run_cycle([0, 0, 0]).wheels) == [-4, -4, 4, 4]
  })
}

test "failing a failed wheel, or repairing a working one, changes nothing" {
  with_bench(() => {
    for _ in 0..100 { _ = run_cycle([-100_000, 0, 0]) }
    (fail_wheel, repair_wheel) =
      (`{"type":"fail_wheel","wheel":2}`, `{"type":"repair_wheel","wheel":2}`)
    healthy = status()
    expect ask("operator", repair_wheel) == :status(healthy)

    failed = ask("operator", fail_wheel)
    expect failed is :status(after)
      and after.wheels[2] == Reading { rpm: -1000, condition: :failed }
    expect ask("operator", fail_wheel) == failed
    expect ask("operator", repair_wheel) == :status(healthy)
  })
}

test "the last working wheel delivers a torque along its own axis, and none of any other" {
  with_bench(() => {
    for wheel in [1, 2, 3] {
      _ = ask("operator", `{"type":"fail_wheel","wheel":` + "{wheel}}")
    }

    along = run_cycle([10_000, 10_000, 10_000])
    expect along.delivery.scale == 1 and rpms(along.wheels) == [-4, 0, 0, 0]
    askew = run_cycle([10_000, 10_000, 10_001])
    expect askew.delivery.scale == 0 and askew.delivery.drag == [0, 0, 0]
    expect rpms(askew.wheels) == [-4, 0, 0, 0]
  })
}

test "the vote takes no account of two failed wheels, even if nothing can then be delivered" {
  with_bench(() => {
    for wheel in [0, 1] {
      _ = ask("operator", `{"type":"fail_wheel","wheel":` + "{wheel}}")
    }

    _ = command("a", 1, [0, 50_000, -50_000])
    _ = command("b", 1, [0, 50_010, -50_010])
    Report { vote, delivery, .. } = report_in(command("c", 1, [0, 50_110, -49_910]))
    expect vote.outcome == :unanimous and vote.torque == [0, 50_010, -50_000]
    expect delivery.scale == 0
  })
}

test "the craft turns the way that the torque asks" {
  with_bench(() => {
    // Over 0.1 s, these give 1 mrad/s about each axis of a craft of 12, 10 and 8 kg·m².
    (axis, torque) =
      each((0, Torque([120_000, 0, 0])), (1, Torque([0, 100_000, 0])), (2, Torque([0, 0, 80_000])))
    craft = run_cycle(torque).craft
    for at in 0..3 {
      expect (craft.rate[at] - if at == axis { 0.001 } else { 0 }).abs() < 1e-12
    }

    expect craft.attitude[axis] > 0 and status().craft == craft
  })
}

test "only the operator can set an external torque, which acts in the cycles that follow" {
  with_bench(() => {
    request = `{"type":"external_torque","torque":[0,0,80000]}`
    expect reason_in(ask("a", request)) == :not_allowed
    expect ask("operator", request) is :status(after) and after.craft.rate == [0, 0, 0]
    expect (run_cycle([0, 0, 0]).craft.rate[2] - 0.001).abs() < 1e-12
  })
}
