// Handles one connection: it asks for a name, and then reads commands and sends the player's
// outbox.
import net
import shared_state
import tasks
import server/listener
import ./away { Source }
import ./command { Rejected }
import ./lobby { Session, Shared }
import ./random_code

const max_line_size = 256
const max_name_size = 16

// How long a player may go without typing anything or being told anything. Their own silence isn't
// enough, since they may be waiting for friends, and then for their turn.
const max_quiet = 30m

pub const options: listener.Options = listener.Options {
  shutdown_timeout: 4s,
  files_per_connection: 0,
  memory_per_connection: 160 << 10,  // one outbox that's being sent, and the next
  limits: tasks.Limits { cpu: :per_slice(10s), memory: 4 << 20 },
}

// However the connection ends, even in a panic, this is dropped, and the lobby is told.
unique type Presence { session: Session, source: Source } cleanup end_session(session, source)

fn end_session(session: Session, source: Source) {
  shared_state.change(Shared, (state, tx) => state.end_session(edit tx, session, source))
}

pub fn handle_connection(edit connection: listener.Connection) {
  // A player with a name may be told something at any time, so no read of theirs can be one that
  // keeps waiting when there's output to send.
  claim never uses Net except [ask_name, listener.Connection.read_line_or, listener.Connection.send]

  presence = ask_name(edit connection)
  session = presence.session
  connection.idle_timeout = forever  // It counts only input, so `max_quiet` takes its place.

  // Whether the start of the current line was dropped.
  var is_overlong = false
  loop {
    outbox = shared_state.change(Shared, (state, _) => state.take_outbox(session))
    connection.send(outbox.text)
    if outbox.is_last { return }

    connection.mark_idle()
    received = wait_for_line(edit connection, session) catch :too_long {
      // A stray paste shouldn't cost a player the game.
      connection.skip(connection.buffered().find_or_end('\n'))
      is_overlong = true
      continue
    }

    line = received else continue
    if is_overlong {
      reply(session, "That line is too long.")
      is_overlong = false
    } else if not line.is_blank() {
      run_line(session, line)
    }
  }
}

// Returns none if there's output to send first.
fn wait_for_line(edit connection: listener.Connection, session: Session) -> Text? {
  line = tasks.limit_waits(
    max_quiet,
    () => connection.read_line_or(
      max_line_size,
      lobby.output_added.derive_from_text(session.name),
      () => shared_state.read(Shared, state => state.has_output(session)),
    ),
  )

  (try line).utf8_lossy()
}

fn run_line(session: Session, line: Str) {
  shared_state.change(
    Shared,
    (state, tx) => state.obey(edit tx, session, command.parse(line)),
  ) catch e {
    reply(session, e.message)
  }
}

fn reply(session: Session, lines: Str) {
  shared_state.change(Shared, (state, tx) => state.reply(edit tx, session, lines))
}

fn ask_name(edit connection: listener.Connection) -> Presence {
  source = connection.source()  // It may not be known once the connection has closed.
  connection.send("Over, Under, Hold\nWhat's your name, weaverbird?\n")
  loop {
    connection.mark_idle()
    line = connection.read_line(max_line_size).utf8_lossy()
    session = sign_in(line) catch e {
      connection.send("{e.message}\n")
      continue
    }

    return Presence { session, source }
  }
}

fn sign_in(line: Str) -> Session fails Rejected {
  match line.lower_ascii().words().list() {
    [name] if is_name(name) =>
      shared_state.change(Shared, (state, tx) => state.arrive(edit tx, name))
    [name, key] if is_name(name) and random_code.is_well_formed(key) =>
      shared_state.change(Shared, (state, tx) => state.come_back(edit tx, name, key))
    else => fail Rejected {
      message: "A name is 1 to {max_name_size} letters or digits. What's yours?",
    }
  }
}

// Other players see a name, so it mustn't be able to pass for a message or to drive a terminal.
fn is_name(text: Str) -> Bool {
  1 <= text.size <= max_name_size and text.bytes.all(byte => byte is 'a'..='z' | '0'..='9')
}

// The listener calls this whenever a connection ends, unless handle_connection returned normally.
pub fn send_goodbye(socket: net.Conn, reason: listener.EndReason) {
  message = match reason {
    :full => "The server is full. Try again later.\n"
    :draining => "The server is shutting down. Goodbye.\n"
    :idle => "You've been silent for too long. Goodbye.\n"
    :too_long => "That line is too long. Goodbye.\n"
    :stopped(_) | :closed | :aborted => return
  }

  _ = Net.write(socket, message)
}
