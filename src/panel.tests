const right: Torque = [5000, -2000, 0]
const wrong: Torque = [0, 0, 9000]

// Plays one whole cycle, in which a computer with no command is silent.
fn Panel.play(edit self, commands: Commands) -> Verdict {
  for computer in Computer.all {
    torque = commands[Int(computer)] else continue
    @accept(computer, Command { cycle: @open_cycle, torque })
  }

  @close_cycle()
}

test "a verdict says who agreed" {
  var panel = Panel {}
  expect panel.play([right, right, right]).outcome == :unanimous
  expect panel.play([right, wrong, right])
    == Verdict { outcome: :majority, torque: right, agreed: [:a, :c], disagreed: [:b], missing: [] }
  expect panel.play([right, wrong, [1, 1, 1]]) == Verdict {
    outcome: :no_majority,
    torque: none,
    agreed: [],
    disagreed: [:a, :b, :c],
    missing: [],
  }

  expect panel.open_cycle == 4
}

test "a command for any other cycle is rejected" {
  var panel = Panel {}
  _ = panel.play([right, right, right])
  cycle = each(Int.min_value(), 0, 1, 3, Int.max_value())
  expect panel.accept(:a, Command { cycle, torque: right }) fails :wrong_cycle
  expect panel.missing() == [:a, :b, :c]
}

test "a command doesn't carry over to second one in the next cycle" {
  var panel = Panel {}
  _ = panel.play([wrong, right, right])
  expect panel.play([none, wrong, right]).outcome == :no_majority
}

test "a computer can repeat its command, but can't change it or second itself" {
  var panel = Panel {}
  for _ in 0..3 { panel.accept(:a, Command { cycle: 1, torque: wrong }) }
  expect panel.accept(:a, Command { cycle: 1, torque: right }) fails :changed_command
  expect panel.missing() == [:b, :c]
  expect panel.close_cycle().outcome == :no_majority
}
