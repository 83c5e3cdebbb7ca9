const right: Torque = [5000, -2000, 0]
const wrong: Torque = [0, 0, 9000]

// Plays one whole cycle, in which a computer with no command is silent.
fn Panel.play(edit self, torques: [Torque?; 3]) -> Verdict {
  for computer in Computer.all {
    torque = torques[Int(computer)] else continue
    @accept(computer, Command { cycle: @open_cycle, torque })
  }

  @close_cycle()
}

test "a verdict says who agreed" {
  var panel = Panel {}
  expect panel.play([right, right, right]).outcome == :unanimous
  expect panel.play([right, wrong, right]) == Verdict {
    outcome: :majority,
    torque: right,
    unload: false,
    agreed: [:a, :c],
    disagreed: [:b],
    missing: [],
    sidelined: [],
  }

  expect panel.play([right, wrong, [1, 1, 1]]) == Verdict {
    outcome: :no_majority,
    torque: none,
    unload: false,
    agreed: [],
    disagreed: [:a, :b, :c],
    missing: [],
    sidelined: [],
  }

  expect panel.open_cycle == 4
}

test "a command for any other cycle is rejected" {
  var panel = Panel {}
  _ = panel.play([right, right, right])
  cycle = each(Int.min_value(), 0, 1, 3, Int.max_value())
  expect panel.accept(:a, Command { cycle, torque: right }) fails :wrong_cycle
  expect panel.missing() == [:a, :b, :c]
}

test "a command doesn't carry over to second one in the next cycle" {
  var panel = Panel {}
  _ = panel.play([wrong, right, right])
  expect panel.play([none, wrong, right]).outcome == :no_majority
}

test "a computer can repeat its command, but can't change it or second itself" {
  var panel = Panel {}
  for _ in 0..3 { panel.accept(:a, Command { cycle: 1, torque: wrong }) }
  expect panel.accept(:a, Command { cycle: 1, torque: right }) fails :changed_command
  expect panel.missing() == [:b, :c]
  expect panel.close_cycle().outcome == :no_majority
}

fn panel_without_b() -> Panel {
  var panel = Panel {}
  for _ in 0..3 { _ = panel.play([right, wrong, right]) }
  panel
}

test "a computer is sidelined once it has three faults, whether it was wrong or silent" {
  var panel = Panel {}
  for _ in 0..2 {
    expect panel.play([right, each(some(wrong), none), right]).sidelined.is_empty()
  }

  expect panel.play([right, each(some(wrong), none), right]).sidelined == [:b]
}

test "agreeing takes away one fault, if the computer has any" {
  var panel = Panel {}
  for (torque, faults) in [(wrong, 1), (wrong, 2), (right, 1), (right, 0), (right, 0), (wrong, 1)] {
    _ = panel.play([right, torque, right])
    expect panel.faults == [0, faults, 0]
  }
}

test "a vote with no majority neither blames nor clears anyone" {
  var panel = Panel {}
  _ = panel.play([right, wrong, right])
  for _ in 0..5 { _ = panel.play([right, wrong, none]) }
  expect panel.faults == [0, 1, 0]
}

test "a sidelined computer isn't waited for, and doesn't count even to break a tie" {
  var panel = panel_without_b()
  expect panel.missing() == [:a, :c]
  for _ in 0..5 {
    expect panel.play([right, wrong, wrong]).outcome == :no_majority
  }

  expect panel.play([right, right, right]).agreed == [:a, :c]
  expect panel.sidelined() == [:b]
}

test "a sidelined computer can't second a request to unload" {
  var panel = panel_without_b()
  for computer in Computer.all {
    panel.accept(computer, Command { cycle: 4, torque: right, unload: computer != :c })
  }

  verdict = panel.close_cycle()
  expect verdict.outcome == :no_majority and not verdict.unload
}

test "a computer that's reinstated votes again, and a repeat doesn't clear its new faults" {
  var panel = panel_without_b()
  panel.reinstate(:b)
  expect panel.play([wrong, right, right]).torque == right
  _ = panel.play([right, wrong, right])
  panel.reinstate(:b)
  expect panel.faults == [0, 1, 0]
}

type Turn = agrees | is_wrong | is_silent | all_differ | is_reinstated

// Each mark is 1 for a fault, or -1 for an agreement.
fn has_bad_run(marks: [Int]) -> Bool {
  for end in 0..=marks.size {
    for start in 0..end {
      if marks[start..end].sum() >= 3 { return true }
    }
  }

  false
}

test "a computer is sidelined just when some run of cycles has three more faults than agreements" (
  computer: Computer,
  turns: List<Turn>,
) {
  var panel = Panel {}, marks = List<Int>()
  for turn in turns {
    var torques: [Torque?; 3] = [right, right, right]
    match turn {
      :agrees => marks.push(-1)
      :is_wrong | :is_silent => {
        torques[Int(computer)] = if turn == :is_wrong { wrong } else { none }
        marks.push(1)
      }
      :all_differ => torques = [right, wrong, [1, 1, 1]]
      :is_reinstated => {
        if has_bad_run(marks) { marks.clear() }
        panel.reinstate(computer)
        continue
      }
    }

    expect panel.play(torques).sidelined == if has_bad_run(marks) { [computer] } else { [] }
  }
}
