test "a code is ten lowercase letters and digits, any of which may come up in any place" {
  codes = List.filled_by(2000, _ => fresh_code())
  expect codes.all(code => code.size == 10) and Set.of(codes).size == codes.size
  for at in 0..10 {
    expect Set.of(codes.map(code => code[at]))
      == Set.of("abcdefghijklmnopqrstuvwxyz0123456789".bytes)
  }
}

test "a private room admits no code that's cut short, added to, or wrong in one place" {
  code = "0123456789"
  place = Room(code)
  expect place.admits(code) and not place.admits(none) and not place.admits("{code}0")
  for at in 0..10 {
    expect not place.admits(code[..at]) and not place.admits("{code[..at]}x{code[at + 1..]}")
  }
}
