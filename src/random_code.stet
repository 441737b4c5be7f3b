// The text of a private room's code, or of a player's key: ten lowercase letters and digits.
import clock

const code_size = 10

pub fn fresh_code() -> Text {
  // It comes from the system's random source, and is one of too many to search.
  claim last clock.random_id(limit) returned drawn
    and limit >= 1 << 51
    and result == drawn.to_radix(36, code_size)

  clock.random_id(36.pow(code_size)).to_radix(36, code_size)
}

// Whether `fresh_code` could have drawn this.
pub fn is_well_formed(text: Str) -> Bool {
  text.size == code_size and text.bytes.all(byte => byte is 'a'..='z' | '0'..='9')
}
