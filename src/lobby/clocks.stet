// The background work that acts when a turn, or a player's time away, runs out.
part of lobby

// Runs until it's canceled. The two run apart, so that a crowd whose time away is up at once can't
// make anyone's turn longer.
pub fn watch_clocks() { _ = tasks.all(watch_turn_clocks, watch_absences) }

// Finishes each turn whose time is up.
fn watch_turn_clocks() {
  while tasks.sleep(1s) is :woke {
    now = Clock.monotonic()
    overdue =
      shared_state.read(Shared, state => state.rooms.keys_where((_, it) => it.is_overdue(now)))
    for number in overdue {
      tasks.isolated(() => {
        shared_state.change(Shared, (state, tx) => state.finish_overdue_turn(edit tx, number, now))
      }) catch why {
        Log.line("couldn't finish a turn in room {number}: {why}")
      }
    }
  }
}

// Frees the name and the seat of each player who has been away too long.
fn watch_absences() {
  while tasks.sleep(1s) is :woke {
    now = Clock.monotonic()
    gone = shared_state.read(
      Shared,
      state => state.players.keys_where((_, it) => it.is_gone_too_long(now)),
    )
    for name in gone {
      tasks.isolated(() => {
        shared_state.change(
          Shared,
          (state, tx) => state.free_name_if_gone_too_long(edit tx, name, now),
        )
      }) catch why {
        Log.line("couldn't free the name {name}: {why}")
      }
    }
  }
}
