// A room of players. Its methods use no socket. They add what each player is told to `notices`.
import ./command { Rejected }
import ./scatter { max_birds }

pub data Notice { to: Text, text: Text }

pub type Room { pub readonly members: List<Text> = [] }

pub fn Room.new() -> Room { Room {} }

fn Room.tell_all(self, edit notices: List<Notice>, text: Str) {
  for name in @members { notices.push(Notice { to: name, text }) }
}

pub fn Room.has_free_seat(self) -> Bool { @members.size < max_birds }

pub fn Room.join(edit self, edit notices: List<Notice>, name: Str) fails Rejected {
  if not @has_free_seat() { fail Rejected { message: "That room is full." } }
  @tell_all(edit notices, "{name} has joined.")
  @members.push(name)
}

pub fn Room.leave(edit self, edit notices: List<Notice>, name: Str) {
  @members.retain(member => member != name)
  @tell_all(edit notices, "{name} has left.")
}
