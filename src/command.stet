// What a player can type.
import ./message { Message, max_message_size }
import ./picture
import ./scatter { BirdCount }
import ./tangle { Loop }

pub type Command =
  | help
  | rules
  | list
  | new
  | new_private
  | join(room: Size, code: Text?)
  | leave
  | start(BirdCount?)
  | look
  | decide(Choice)
  | tell(to: Text, message: Message)
  | quit

// Puts `strand` over or under the other loop at the crossing that's shown with this number.
pub data Choice { number: Size, strand: Loop, is_over: Bool }

// A command that can't be carried out, with what to tell the player.
pub data Rejected { message: Text }

pub fn parse(line: Str) -> Command fails Rejected {
  match line.lower_ascii().words().list() {
    ["help"] => :help
    ["rules"] => :rules
    ["list"] => :list
    ["new"] => :new
    ["new", "private"] => :new_private
    ["join", number] => :join(parse_number(number) else fail usage("join 3"), none)
    ["join", number, code] => :join(parse_number(number) else fail usage("join 3"), code)
    ["join", ..] => fail usage("join 3")
    ["leave"] => :leave
    ["start"] => :start(none)
    ["start", birds] => :start(parse_birds(birds) else fail usage("start 2, start 3 or start 4"))
    ["look"] => :look
    ["over", number, strand] => parse_choice(number, strand, true) else fail usage("over 7 B")
    ["over", ..] => fail usage("over 7 B")
    ["under", number, strand] => parse_choice(number, strand, false) else fail usage("under 7 B")
    ["under", ..] => fail usage("under 7 B")
    ["tell", to, _, ..] => :tell(to, parse_message(after_first_word(after_first_word(line))))
    ["tell", ..] => fail usage("tell bob hello")
    ["quit"] => :quit
    [number, strand] if parse_choice(number, strand, true) is some(choice) => choice
    else => fail Rejected { message: "That isn't a command. Type help for the list." }
  }
}

fn parse_number(word: Str) -> Size? { Size.of(try word.parse_digits(10)) }

fn parse_birds(word: Str) -> BirdCount? { BirdCount.of(try parse_number(word)) }

fn parse_choice(number: Str, strand: Str, is_over: Bool) -> Command? {
  :decide(Choice {
    number: try parse_number(number),
    strand: try picture.loop_named(strand),
    is_over,
  })
}

// The rest of the text, without the white space at its ends.
fn after_first_word(text: Str) -> Str {
  words = text.trim()
  end = words.bytes.find_where(byte => byte.is_space()) else return ""
  words[end..].trim_start()
}

fn parse_message(text: Str) -> Message fails Rejected {
  Message.of(text)
    else fail Rejected { message: "A message is up to {max_message_size} plain characters." }
}

fn usage(example: Str) -> Rejected { Rejected { message: "Write it like this: {example}" } }

expect parse("  JOIN 12 ") == :join(12, none)
expect parse("JOIN 12 AB34CD56EF") == :join(12, "ab34cd56ef")
expect parse("join 12 ab34c d56ef") fails usage("join 3")
expect parse("join ab34cd56ef") fails usage("join 3")
expect parse("join") fails usage("join 3")
expect parse("join -1") fails usage("join 3")
expect parse("join 99999999999999999999") fails usage("join 3")
expect parse("New Private") == :new_private
expect parse("new game") fails Rejected { .. }
expect parse("start 4") == :start(4)
expect parse("start 5") fails usage("start 2, start 3 or start 4")
expect parse("7 b") == :decide(Choice { number: 7, strand: 2, is_over: true })
expect parse("under 7 O") == :decide(Choice { number: 7, strand: 0, is_over: false })
expect parse("over 7 z") fails usage("over 7 B")
expect parse(" TELL\tBob \t Tell  Bob ~ \r") == :tell("bob", "Tell  Bob ~")
expect parse("tell tell tell") == :tell("tell", "tell")
expect parse("tell bob \t ") fails usage("tell bob hello")
