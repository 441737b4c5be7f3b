// The state that all connections share. A change runs on a draft, so if it fails or panics, the
// state stays as it was and the other connections carry on.
import shared_state { SharedState, Table, Tx, Visitor }
import tasks

const max_outbox_size = 64 << 10  // A player who falls further behind than this is disconnected.
pub const output_added = tasks.Notify.new()

// What a player has yet to be sent. If `is_last` is set, the connection ends after that.
pub data Outbox { text: Text = "", is_last: Bool = false }

data Player { outbox: Outbox = Outbox {} }

pub shared port Shared = SharedState<Lobby>

pub type Lobby { players: Table<Text, Player> = Table() }

fn Lobby.visit_tables(edit self, edit visitor: Visitor) { @players.visit(edit visitor) }

pub fn new() -> SharedState<Lobby> { shared_state.new(Lobby {}, Lobby.visit_tables) }

// Returns false if the name is taken.
pub fn Lobby.arrive(edit self, edit tx: Tx, name: Str) -> Bool {
  if @players.has(name) { return false }
  @players.put(name, Player {})
  @tell(edit tx, name, "Hello, {name}.")
  true
}

pub fn Lobby.depart(edit self, name: Str) { @players.remove(name) }

// Queues one or more lines for a player. It never waits, so a slow reader delays nobody else.
pub fn Lobby.tell(edit self, edit tx: Tx, name: Str, lines: Str) {
  edit outbox = @players.at_to_edit(name).outbox
  if outbox.is_last { return }
  outbox.is_last = outbox.text.size + lines.size > max_outbox_size
  outbox.text.add(if outbox.is_last { "You fell too far behind. Goodbye.\n" } else { "{lines}\n" })
  tx.wake_all(output_added.derive_from_text(name))
}

pub fn Lobby.has_output(self, name: Str) -> Bool { @players.at(name).outbox.text != "" }

pub fn Lobby.take_outbox(edit self, name: Str) -> Outbox {
  replace(edit @players.at_to_edit(name).outbox, Outbox {})
}
