// The `tell` command: who may send a message to whom, and how often.
part of lobby

const max_backlog_for_message = 16 << 10  // The rest of an outbox is kept for the game.
const message_limit = rate_limit.WindowLimit { n: 10, per: 1m }

fn Lobby.send_message(edit self, edit tx: Tx, name: Str, to: Str, message: Message) fails Rejected {
  // The player who's named gets the message, under the sender's name, and nobody else gets
  // anything. That a name is at most 16 letters or digits is checked on signing in.
  claim if succeeds and name.size <= 16 {
    @players.at(to).outbox.text == old @players.at(to).outbox.text + as_heard(name, message) + "\n"
  }

  claim every other: Text {
    other == name or other == to or identical(@players.get(other), old @players.get(other))
  }

  claim if fails { identical(self, old self) }

  // It can't drive their terminal, or be what puts them too far behind.
  claim if succeeds and name.size <= 16 and every byte in name.bytes { is_printable(byte) } {
    every at in old @players.at(to).outbox.text.size..@players.at(to).outbox.text.size {
      is_printable(@players.at(to).outbox.text[at]) or @players.at(to).outbox.text[at] == '\n'
    }
  }

  claim if succeeds and name.size <= 16 {
    not @players.at(to).outbox.is_last and @players.at(to).outbox.text.size < 17 << 10
  }

  // No game or turn clock changes, and nobody sends a line into a private room from outside.
  claim identical(@rooms, old @rooms)
  claim if succeeds
      and old @players.at(to).room is some(number)
      and room.code_of(old @rooms.at(number)) is not none {
    old @players.at(name).room == number
  }

  if to == name { fail Rejected { message: "That's your own name." } }
  if not @can_reach(name, to) {
    fail Rejected { message: "Nobody by that name is connected." }
  }

  if @players.at(to).outbox.text.size > max_backlog_for_message { fail too_many_messages(to) }
  heard =
    with_one_more(@players.at(to).messages_heard, message_limit) else fail too_many_messages(to)
  @players.at_to_edit(to).messages_heard = heard
  @queue(edit tx, to, as_heard(name, message))
  @queue(edit tx, name, "You told {to}.")
}

fn too_many_messages(to: Str) -> Rejected {
  Rejected { message: "{to} has had too many messages. Try again in a minute." }
}

// From outside a private room, its members can't be told from players who are away.
fn Lobby.can_reach(self, name: Str, to: Str) -> Bool {
  hearer = @players.get(to) else return false
  if hearer.status is not :connected or hearer.outbox.is_last { return false }
  number = hearer.room else return true
  @rooms.at(number).admits(none) or @players.at(name).room == number
}
