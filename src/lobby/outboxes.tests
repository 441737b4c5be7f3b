test "an outbox that isn't read stops growing, and ends its connection" {
  var state = lobby_with(["ann"])
  state.fall_behind("ann")
  outbox = state.drain("ann")
  expect outbox.is_last and outbox.text.ends_with("x\nYou fell too far behind. Goodbye.\n")
  expect 63 << 10 < outbox.text.size <= 64 << 10
}

// Bob repeats any three steps for as long as that gives ann more news. No time passes meanwhile, so
// she reads none of it, and no turn is overdue.
test "however fast someone acts, they can't make another player fall too far behind" {
  choices: List<Step> = [:open, :join(0), :start(0), :leave, :look, :play_on, :lose_name]
  steps = [each(choices), each(choices), each(choices)]
  var state = lobby_with(["ann", "bob"], [("ann", "new")])
  loop {
    told = state.players.at("ann").outbox.text.size
    for step in steps { _ = state.take_step("bob", step) }
    expect not state.players.at("ann").outbox.is_last
    if state.players.at("ann").outbox.text.size == told { return }
  }
}

// p0 reads nothing, and no time passes.
test "however fast the others drop and come back, they can't make a player fall too far behind" {
  var state = lobby_in_play(4), tx = Tx.for_test()
  for _ in 0..1000 {
    for name in ["p1", "p2", "p3"] {
      state.cut_off(name)
      _ = state.come_back(edit tx, name, state.key_of(name)) catch _ { continue }
    }
  }

  outbox = state.drain("p0")
  expect not outbox.is_last and outbox.text.count(" is back.") == 30
}
