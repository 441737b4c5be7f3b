test "a private room admits no code that's cut short, added to, or wrong in one place" {
  code = "0123456789"
  place = Room(code)
  expect place.admits(code) and not place.admits(none) and not place.admits("{code}0")
  for at in 0..10 {
    expect not place.admits(code[..at]) and not place.admits("{code[..at]}x{code[at + 1..]}")
  }
}
