test "a code is ten lowercase letters and digits, any of which may come up in any place" {
  codes = List.filled_by(2000, _ => fresh_code())
  expect codes.all(code => code.size == 10) and Set.of(codes).size == codes.size
  for at in 0..10 {
    expect Set.of(codes.map(code => code[at]))
      == Set.of("abcdefghijklmnopqrstuvwxyz0123456789".bytes)
  }
}
