fn Lobby.type_line(edit self, name: Str, line: Str) -> Text {
  var tx = Tx.for_test()
  _ = @take_outbox(name)
  @run(edit tx, name, command.parse(line))
  @take_outbox(name).text
}

test "a long list shows the newest rooms" {
  var state = Lobby {}, tx = Tx.for_test()
  for i in 1..=23 {
    expect state.arrive(edit tx, "p{i}")
    _ = state.type_line("p{i}", "new")
  }

  listing = state.type_line("p1", "list")
  expect listing.starts_with("Room 4: p4\n")
  expect listing.ends_with("Room 23: p23\nOlder rooms not shown: 3\n")
}

test "an outbox that isn't read stops growing, and ends its connection" {
  var state = Lobby {}, tx = Tx.for_test()
  expect state.arrive(edit tx, "ann")
  for _ in 0..100 { state.tell(edit tx, "ann", "x".repeat(1000)) }
  outbox = state.take_outbox("ann")
  expect outbox.is_last and outbox.text.ends_with("x\nYou fell too far behind. Goodbye.\n")
  expect outbox.text.size <= 64 << 10
}
