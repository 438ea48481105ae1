fn check(names: [Int]) {
  (packed, expected) = (LockNames.of(names), Set.of(names).keys().sorted())
  expect packed.items() == expected
  for name in names + [-1, 0, 1, 2] { expect packed.find(name) == expected.find(name) }
}

test "names are sorted, repeats are dropped, and each can be found" (names: List<Int>) {
  check(names)
}

test "the same holds for every list of up to four" {
  for code in 0..256 {
    for size in 0..=4 {
      names = List.filled_by(size, at => ((code >> (2 * at)) & 3) - 1)
      check(names)
    }
  }
}
