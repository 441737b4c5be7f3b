import ../transcript { moves_in }

test "a key that's wrong in any one place doesn't fit, nor the right one after quit" {
  var state = lobby_in_play(2), tx = Tx.for_test()
  key = state.key_of("p0")
  misfit = Rejected { message: "That key doesn't fit. Try again, or give just a name." }
  for at in 0..10 {
    wrong = guessed(:wrong_at(at), 1, Map.of_pairs([(1, key)]))
    expect state.come_back(edit tx, "p0", wrong) fails misfit
  }

  _ = state.type_line("p0", "quit")
  expect state.come_back(edit tx, "p0", key) fails misfit
}

test "a replaced connection can't act, be answered or hang up, even for the name's next owner" {
  var state = lobby_in_play(2), tx = Tx.for_test()
  replaced = state.session_of("p0")
  _ = state.come_back(edit tx, "p0", state.key_of("p0"))
  if each(false, true) { _ = state.take_step("p0", :lose_name) }

  was = copy state
  state.obey(edit tx, replaced, each(Command.leave, :quit, :help, :tell("p1", "hi")))
  state.reply(edit tx, replaced, "That line is too long.")
  expect state.has_output(replaced)
  expect state.take_outbox(replaced)
    == Outbox { text: "You've connected from somewhere else. Goodbye.\n", is_last: true }
  state.end_session(edit tx, replaced, 0)
  for name in ["p0", "p1"] {
    expect state.players.at(name).is_same_as(was.players.at(name))
  }
}

test "a player whose old connection fell too far behind starts afresh on the new one" {
  var state = lobby_with(["ann"]), tx = Tx.for_test()
  state.fall_behind("ann")
  session = state.come_back(edit tx, "ann", state.key_of("ann"))
  expect state.take_outbox(session) == Outbox { text: "Welcome back, ann.\n" }
}

test "the moves are repeated as they were announced, whoever has those seats now" {
  var state = lobby_of(3), heard = ""
  heard += state.type_line("p0", "start 4")
  for turn in 0..12 {
    _ = state.take_step("p2", if turn == 6 { :leave } else { :stall })
    heard += state.drain("p0").text
  }

  moves = moves_in(heard)
  expect moves.contains("\np2 puts ") and moves.contains("\nrobo-for-p2 puts ")
  board = state.type_line("p0", "look")
  expect state.bring_back("p0") == "Welcome back, p0.\nYou're in room 1: p0, p1.\n{moves}{board}"
}
