// What a message may hold, and how it's laid out for the player who hears it.

pub const max_message_size = 200

// Another player's terminal shows this, so it mustn't be able to drive one or to begin a new line.
pub type Message = Text
  where it.size <= max_message_size and it.bytes.all(byte => byte is ' '..='~')

// A terminal would wrap a longer line into rows that have no name on them, where the sender could
// write someone else's.
const max_columns = 80

pub spec fn is_printable(byte: u8) -> Bool { 0x20 <= byte <= 0x7e }

spec fn lines_from(sender: Str, pieces: [Str]) -> [u8] {
  pieces.flat_map(piece => sender.bytes + " tells you: ".bytes + piece.bytes + ['\n'])
}

// Returns one or more lines, without the last one's line ending.
pub fn as_heard(sender: Str, text: Message) -> Text {
  // It's the whole message, in lines that each begin with the sender's name and fit 80 columns.
  claim last wrap returned cut
    and result.bytes + ['\n'] == lines_from(sender, cut)
    and cut.flat_map(piece => piece.bytes) == text.bytes
    and every piece in cut { sender.size + " tells you: ".size + piece.size <= 80 }

  claim if every byte in sender.bytes { is_printable(byte) } {
    every byte in result.bytes { is_printable(byte) or byte == '\n' }
  }

  claim if sender.size <= 16 { result.size < 1000 }

  heading = "{sender} tells you: "
  pieces = wrap(text, max_columns - heading.size)
  var lines = ""
  for at, piece in pieces {
    invariant lines.bytes == lines_from(sender, pieces[..at]) and lines.size <= 81 * at
    invariant at == 0 or lines.ends_with("\n")

    lines.add("{heading}{piece}\n")
  }

  lines.trim_suffix("\n")
}

// Cuts ASCII text into pieces. While the rest doesn't fit, it's cut just after the last space that
// fits, or at the limit if there's none.
fn wrap(text: Str, width: Int) -> List<Str> {
  require width > 0

  // Every piece fits, and no character is dropped.
  claim every piece in result { piece.size <= width }
  claim result.flat_map(piece => piece.bytes) == text.bytes

  // On average, the pieces before the last are at least half full.
  claim (result.size - 1) * width <= 2 * text.size

  var pieces = List<Str>(), rest = text
  spec var spare = 0  // what didn't go into the last piece, though it would have fit
  while rest.size > width {
    // The spare part has no space in it, so the next piece takes all of it.
    invariant 0 <= spare <= min(width, rest.size) and every at in 0..spare { rest[at] != ' ' }
    invariant pieces.size * width <= 2 * (text.size - rest.size) + spare

    end = if rest.bytes[..width].find_last(' ') is some(at) { at + 1 } else { width }
    spec spare = width - end
    pieces.push(rest[..end])
    rest = rest[end..]
  }

  pieces.push(rest)
  pieces
}

expect wrap("ab c", 4) == ["ab c"]
expect wrap("a b cd", 4) == ["a b ", "cd"]
expect wrap("a bc d", 4) == ["a ", "bc d"]
expect wrap("abcd efgh", 4) == ["abcd", " ", "efgh"]
