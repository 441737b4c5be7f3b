// What a player can type.

pub type Command = help | list | new | join(room: Size) | leave | quit

// A command that can't be carried out, with what to tell the player.
pub data Rejected { message: Text }

pub const help_text = """
  Commands:
    new         open a room for friends to join
    list        show the rooms that have a free seat
    join 3      go into room 3
    leave       leave your room
    help        show this list
    quit        disconnect
  """

pub fn parse(line: Str) -> Command fails Rejected {
  match line.lower_ascii().words().list() {
    ["help"] => :help
    ["list"] => :list
    ["new"] => :new
    ["join", number] => :join(parse_number(number) else fail usage("join 3"))
    ["join", ..] => fail usage("join 3")
    ["leave"] => :leave
    ["quit"] => :quit
    else => fail Rejected { message: "That isn't a command. Type help for the list." }
  }
}

fn parse_number(word: Str) -> Size? { Size.of(try word.parse_digits(10)) }

fn usage(example: Str) -> Rejected { Rejected { message: "Write it like this: {example}" } }

expect parse("  JOIN 12 ") == :join(12)
expect parse("join") fails usage("join 3")
expect parse("join -1") fails usage("join 3")
expect parse("join 99999999999999999999") fails usage("join 3")
expect parse("new game") fails Rejected { .. }
