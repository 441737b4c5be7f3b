// All that a player is told waits in their outbox, until their connection takes it.
part of lobby

const max_outbox_size = 64 << 10  // A player who falls further behind than this is disconnected.
pub const output_added = tasks.Notify.new()

// What a player has yet to be sent. If `is_last` is set, the connection ends after that.
pub data Outbox { text: Text = "", is_last: Bool = false }

// Queues one or more lines for a player. It never waits, so a slow reader delays nobody else.
fn Lobby.queue(edit self, edit tx: Tx, name: Str, lines: Str) {
  edit player = @players.at_to_edit(name)
  if player.status is :away(_, _) or player.outbox.is_last { return }
  edit outbox = player.outbox
  outbox.is_last = outbox.text.size + lines.size > max_outbox_size
  outbox.text.add(if outbox.is_last { "You fell too far behind. Goodbye.\n" } else { "{lines}\n" })
  tx.wake_all(output_added.derive_from_text(name))
}

fn Lobby.deliver(edit self, edit tx: Tx, notices: [Notice]) {
  claim every name: Text { @players.get(name)?.room == old @players.get(name)?.room }
  claim every name: Text { keeps_place(old self, self, name) }

  for notice in notices { @queue(edit tx, notice.to, notice.text) }
}

pub fn Lobby.reply(edit self, edit tx: Tx, session: Session, lines: Str) {
  if @is_current(session) { @queue(edit tx, session.name, lines) }
}

pub fn Lobby.has_output(self, session: Session) -> Bool {
  not @is_current(session) or @players.at(session.name).outbox.text != ""
}

pub fn Lobby.take_outbox(edit self, session: Session) -> Outbox {
  if not @is_current(session) {
    return Outbox { text: "You've connected from somewhere else. Goodbye.\n", is_last: true }
  }

  replace(edit @players.at_to_edit(session.name).outbox, Outbox {})
}
