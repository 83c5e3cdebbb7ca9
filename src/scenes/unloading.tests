// When the thrusters fire, how hard, and what that costs in fuel.
import tasks
import server/scenarios
import /test/near { is_near }
import ../helpers { rpms }
import ../main {
  ask, command, everyone, insist, next_reply, reason_in, report_in, right, run_cycle, status,
  with_bench,
}
import ../protocol { Reply, Report, Status }

with scenarios

fn set_fuel(caller: Str, amount: Str) -> Reply {
  ask(caller, `{"type":"set_fuel","fuel":` + "{amount}}")
}

// The craft has been held still against a disturbance, which has left 1 N·m·s in the wheels.
fn with_loaded_bench(scenario: fn()) {
  with_bench(() => {
    _ = ask("operator", `{"type":"external_torque","torque":[100000,0,0]}`)
    for _ in 0..100 { _ = run_cycle([-100_000, 0, 0]) }
    _ = ask("operator", `{"type":"external_torque","torque":[0,0,0]}`)
    Status { wheels, momentum, craft, .. } = status()
    expect rpms(wheels) == [1000, 1000, -1000, -1000]
    expect is_near(momentum.stored, [1, 0, 0]) and momentum.unloadable == momentum.stored
    expect is_near(craft.rate, [0, 0, 0])
    scenario()
  })
}

test "unloading stops the wheels without moving the craft, and then uses no more fuel" {
  with_loaded_bench(() => {
    reports = List.filled_by(201, _ => run_cycle([0, 0, 0], unload: true))
    expect reports.all(report => report.vote.unload and is_near(report.craft.rate, [0, 0, 0]))
    expect reports[0].delivery.thrust == [-50_000, 0, 0]
    expect rpms(reports[0].wheels) == [995, 995, -995, -995]
      and reports[0].momentum.fuel == 99_995_000
    expect rpms(reports[199].wheels) == [0, 0, 0, 0] and reports[199].momentum.fuel == 99_000_000
    expect reports[200].delivery.thrust == [0, 0, 0] and reports[200].momentum.fuel == 99_000_000
  })
}

test "one computer can't fire the thrusters, and is sidelined for asking" {
  with_loaded_bench(() => {
    for cycle in 101..=103 {
      for computer in ["a", "b"] { _ = command(computer, cycle, [0, 0, 0]) }
      Report { vote, delivery, .. } = report_in(command("c", cycle, [0, 0, 0], unload: true))
      expect vote.outcome == :majority and vote.disagreed == [:c] and not vote.unload
      expect delivery.thrust == [0, 0, 0] and vote.sidelined.has(:c) == (cycle == 103)
      for computer in ["a", "b"] { _ = next_reply(computer) }
    }

    _ = command("a", 104, [0, 0, 0], unload: true)
    Report { vote, momentum, .. } = report_in(command("b", 104, [0, 0, 0]))
    expect vote.outcome == :no_majority and not vote.unload and momentum.fuel == 100_000_000
  })
}

test "the voted torque comes first, and the thrust is what the motors can still cancel" {
  with_loaded_bench(() => {
    report = run_cycle([180_000, 0, 0], unload: true)
    expect report.delivery.scale == 1 and report.delivery.torque == [180_000, 0, 0]
    expect report.delivery.thrust == [-23_000, 0, 0] and report.momentum.fuel == 99_997_700
    expect rpms(report.wheels) == [979.7, 979.7, -979.7, -979.7]
  })
}

test "even the slightest thrust uses fuel" {
  with_loaded_bench(() => {
    Report { delivery, momentum, .. } = run_cycle([300_000, 0, 0], unload: true)
    expect delivery.scale == 0.676664 and delivery.thrust == [-0.8, 0, 0]
    expect momentum.fuel == 99_999_999
  })
}

test "the thrust is what the fuel can pay for, and zero once the tank is empty" {
  with_loaded_bench(() => {
    _ = set_fuel("operator", "2000")
    last = run_cycle([0, 0, 0], unload: true)
    expect last.delivery.thrust == [-20_000, 0, 0] and last.momentum.fuel == 0
    expect rpms(last.wheels) == [998, 998, -998, -998]
    dry = run_cycle([0, 0, 0], unload: true)
    expect dry.vote.unload and dry.delivery.thrust == [0, 0, 0] and dry.momentum.fuel == 0
  })
}

test "a cycle is paid for from the fuel that's there when it runs" {
  with_bench(() => {
    for _ in 0..100 { _ = run_cycle([-100_000, 0, 0]) }
    for computer in ["a", "b"] { _ = command(computer, 101, [0, 0, 0], unload: true) }
    _ = set_fuel("operator", "1000")
    report = report_in(command("c", 101, [0, 0, 0], unload: true))
    expect report.delivery.thrust == [-10_000, 0, 0] and report.momentum.fuel == 0
    expect rpms(report.wheels) == [999, 999, -999, -999]
  })
}

test "the last of the fuel scales the thrust down by one fraction on every axis" {
  with_bench(() => {
    for _ in 0..100 { _ = run_cycle([-100_000, -50_000, 0]) }
    expect rpms(status().wheels) == [1500, 500, -500, -1500]
    _ = set_fuel("operator", "3000")
    report = run_cycle([0, 0, 0], unload: true)
    expect report.delivery.thrust == [-15_000, -15_000, 0] and report.momentum.fuel == 0
    expect rpms(report.wheels) == [1497, 500, -500, -1497]
  })
}

test "with a failed wheel, the thrusters remove what the others hold" {
  with_loaded_bench(() => {
    expect ask("operator", `{"type":"fail_wheel","wheel":0}`) is :status(after)
      and is_near(after.momentum.stored, [1, 0, 0])
      and is_near(after.momentum.unloadable, [0.75, -0.25, -0.25])
    report = run_cycle([0, 0, 0], unload: true)
    expect report.delivery.thrust == [-50_000, 50_000, 50_000]
    expect report.delivery.torque == [0, 0, 0] and report.delivery.drag == [0, 0, 0]
    expect rpms(report.wheels) == [999.7, 979.7, -1000.3, -1000.3]
      and report.momentum.fuel == 99_985_000
    expect is_near(report.craft.rate, [0, 0, 0])
  })
}

test "the room that the thrusters make in saturated wheels is used from the next cycle on" {
  with_bench(() => {
    for _ in 0..700 { _ = run_cycle([-100_000, 0, 0]) }
    expect status().wheels.all(wheel => wheel.condition == :saturated)
    for millionths in [0, 500_000] {
      report = run_cycle([-100_000, 0, 0], unload: true)
      expect report.delivery.scale.units == millionths and report.delivery.thrust == [-50_000, 0, 0]
      expect rpms(report.wheels) == [5995, 5995, -5995, -5995]
    }
  })
}

test "asking to unload is for one cycle, and asking for its report again burns no more fuel" {
  with_loaded_bench(() => {
    fired = run_cycle([0, 0, 0], unload: true)
    for unload in [true, false] {
      expect report_in(command("a", 101, [0, 0, 0], unload)) == fired
    }

    Report { vote, delivery, momentum, .. } = run_cycle([0, 0, 0])
    expect not vote.unload and delivery.thrust == [0, 0, 0] and momentum == fired.momentum
  })
}

test "only the operator can set the fuel, to a whole number from 0 to 1,000,000,000" {
  with_bench(() => {
    for amount in ["-1", "0.5", "1000000001", "null", `"5"`] {
      expect reason_in(set_fuel("operator", amount)) == :malformed
    }

    expect reason_in(set_fuel("a", "5")) == :not_allowed
    expect status().momentum.fuel == 100_000_000
    for fuel in [1_000_000_000, 0] {
      expect set_fuel("operator", "{fuel}") is :status(after) and after.momentum.fuel == fuel
      expect run_cycle(right).momentum.fuel == fuel
    }
  })
}

test "computers that unload while the operator refuels pay for each cycle once" {
  with_bench(() => {
    _ = run_cycle([-200_000, 0, 0])
    seen = simulate(only: [], () => tasks.map_index(4, i => {
      if i < 3 {
        return List.filled_by(3, past => insist(everyone[i], past + 2, [0, 0, 0], unload: i != 0))
      }

      expect set_fuel("operator", "20000") is :status(_)
      []
    }))

    expect seen[0] == seen[1] and seen[1] == seen[2]
    expect seen[0].all(report => report.delivery.thrust == [-50_000, 0, 0])
    paid_since = seen[0].count(report => report.momentum.fuel < 20_000)
    expect status().momentum.fuel == 20_000 - 5000 * paid_since
  })
}
