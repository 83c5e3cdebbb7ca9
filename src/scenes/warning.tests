// When the warning to unload is on, and how the operator sets its level.
import tasks
import server/scenarios
import ../helpers { rpms }
import ../main {
  ask, command, everyone, insist, reason_in, report_in, run_cycle, status, with_bench,
}
import ../protocol { Reply, Report, Status }
import ../wheel { Reading, Rpm }

with scenarios

// Each cycle makes every wheel 10 rpm faster.
fn spin_up(cycles: Size) -> List<Report> {
  List.filled_by(cycles, _ => run_cycle([-100_000, 0, 0]))
}

fn set_warning(caller: Str, rpm: Str) -> Reply {
  ask(caller, `{"type":"set_warning","rpm":` + "{rpm}}")
}

// Has the operator set the level, and returns the status that answers.
fn warn_from(rpm: Int) -> Status {
  :status(after) = set_warning("operator", "{rpm}") else panic("that isn't a status")
  expect after.momentum.warning_rpm == rpm
  after
}

test "a fresh bench warns from 4,800 rpm" {
  with_bench(() => {
    expect status().momentum.warning_rpm == 4800
    for report in spin_up(480) {
      expect report.momentum.needs_unloading == (report.cycle == 480)
    }
  })
}

test "only the operator can set the warning's level, to a whole number from 1 to 6,000" {
  with_bench(() => {
    for caller in ["operator", "a"] {
      for rpm in ["0", "-2000", "2000.5", "6001", "2000.0", "2e3", "null", `"2000"`] {
        expect reason_in(set_warning(caller, rpm)) == :malformed
      }

      expect reason_in(ask(caller, `{"type":"set_warning"}`)) == :malformed
    }

    expect reason_in(set_warning("a", "2000")) == :not_allowed
    expect status().momentum.warning_rpm == 4800
    for rpm in [1, 6000] { expect not warn_from(rpm).momentum.needs_unloading }
  })
}

test "the warning comes on at the operator's level, and fires no thruster" {
  with_bench(() => {
    (rpm, first_warned) = each((2000, 200), (5500, 550))
    _ = warn_from(rpm)
    for report in spin_up(first_warned) {
      expect report.momentum.needs_unloading == (report.cycle == first_warned)
      expect report.momentum.warning_rpm == rpm and report.delivery.thrust == [0, 0, 0]
    }
  })
}

test "at the highest levels, the warning still comes before the limit" {
  with_bench(() => {
    _ = warn_from(each(5980, 5981, 5991, 6000))
    reports = spin_up(600)
    for report in reports {
      expect report.momentum.needs_unloading == (report.cycle >= 598)
    }

    expect rpms(reports[599].wheels) == [6000, 6000, -6000, -6000]
  })
}

test "at the highest level, the warning comes a cycle before the wheels are saturated" {
  with_bench(() => {
    _ = warn_from(6000)
    reports = spin_up(598)
    expect reports[596].wheels[0].rpm == 5970 and not reports[596].momentum.needs_unloading
    expect reports[597].wheels[0] == Reading { rpm: 5980, condition: :working }
    expect reports[597].momentum.needs_unloading and reports[597].momentum.warning_rpm == 6000
    expect run_cycle([-200_000, 0, 0]).wheels[0] == Reading { rpm: 5999.202, condition: :saturated }
  })
}

test "at the highest level, the warning is on from exactly 5,979 rpm" {
  with_bench(() => {
    _ = warn_from(6000)
    _ = spin_up(597)
    for (x, rpm) in [(-89_990, Rpm(5978.999)), (-10, Rpm(5979)), (10, Rpm(5978.999))] {
      Report { wheels, momentum, .. } = run_cycle([x, 0, 0])
      expect wheels[0].rpm == rpm and momentum.needs_unloading == (rpm == 5979)
    }
  })
}

test "a new level counts in the status that answers it, and changes nothing else" {
  with_bench(() => {
    last = spin_up(100)[99]
    for rpm in [1000, 1001] {
      Status { open_cycle, wheels, momentum, craft, .. } = warn_from(rpm)
      expect momentum.needs_unloading == (rpm == 1000) and momentum.fuel == last.momentum.fuel
      expect open_cycle == 101 and wheels == last.wheels and craft == last.craft
    }
  })
}

test "the warning goes off as unloading passes the level, and the thrusters go on" {
  with_bench(() => {
    _ = spin_up(100)
    _ = warn_from(995)
    for rpm in [Rpm(995), Rpm(990)] {
      Report { wheels, momentum, delivery, .. } = run_cycle([0, 0, 0], unload: true)
      expect wheels[0].rpm == rpm and momentum.needs_unloading == (rpm == 995)
      expect delivery.thrust == [-50_000, 0, 0]
    }
  })
}

test "a failed wheel's speed counts against the level" {
  with_bench(() => {
    _ = spin_up(100)
    _ = ask("operator", `{"type":"fail_wheel","wheel":0}`)
    _ = warn_from(1000)
    reports = List.filled_by(100, _ => run_cycle([0, 0, 0], unload: true))
    expect rpms(reports[0].wheels) == [999.7, 979.7, -1000.3, -1000.3]
    expect reports[0].momentum.needs_unloading
    expect rpms(reports[99].wheels) == [970.148, -0.297, -516.249, -516.249]
    expect not reports[99].momentum.needs_unloading
    expect warn_from(970).momentum.needs_unloading
  })
}

test "a new level counts in the open cycle's report, and not in the last one when it's sent again" {
  with_bench(() => {
    last = spin_up(100)[99]
    _ = command("a", 101, [0, 0, 0])
    _ = warn_from(500)
    again = report_in(command("b", 100, [-100_000, 0, 0]))
    expect again == last and again.momentum.warning_rpm == 4800
    expect not again.momentum.needs_unloading

    _ = command("b", 101, [0, 0, 0])
    Report { vote, momentum, .. } = report_in(command("c", 101, [0, 0, 0]))
    expect vote.outcome == :unanimous and momentum.warning_rpm == 500 and momentum.needs_unloading
  })
}

test "computers that vote while the operator sets the level see it change once, in the same cycle" {
  with_bench(() => {
    seen = simulate(only: [], () => tasks.map_index(4, i => {
      if i < 3 {
        return List.filled_by(3, past => insist(everyone[i], past + 1, [-100_000, 0, 0]))
      }

      _ = warn_from(20)
      []
    }))

    expect seen[0] == seen[1] and seen[1] == seen[2]
    expect seen[0].map(report => report.momentum.warning_rpm).reversed().is_sorted()
    for report in seen[0] {
      expect report.wheels[0].rpm.units == 10_000 * report.cycle
      expect report.momentum.needs_unloading
        == (report.momentum.warning_rpm == 20 and report.cycle >= 2)
    }

    expect status().momentum.warning_rpm == 20
  })
}
