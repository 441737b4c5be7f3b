// The key with which a player comes back. Its text is private to this module, and comes out only in
// the reminder.
import sha256
import ./random_code { fresh_code }

pub type PlayerKey { text: Text }

pub spec fn text_of(key: PlayerKey) -> Text { key.text }

pub fn PlayerKey.new() -> PlayerKey {
  claim last fresh_code returned code and text_of(result) == code

  PlayerKey { text: fresh_code() }
}

pub fn PlayerKey.fits(self, given: Str) -> Bool {
  claim result == (given == text_of(self))

  sha256.constant_time_eq(given, @text)
}

pub fn PlayerKey.reminder(self, name: Str) -> Text {
  "If you're cut off, connect again and give this as your name: {name} {@text}"
}
