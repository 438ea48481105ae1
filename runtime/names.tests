fn plainly(names: [Int]) -> List<Int> { Set.of(names).keys().sorted() }

test "names are sorted, and repeats are dropped" (names: List<Int>) {
  expect LockNames.of(names).items() == plainly(names)
}

test "so is every list of up to four" {
  for code in 0..256 {
    for size in 0..=4 {
      names = List.filled_by(size, at => ((code >> (2 * at)) & 3) - 1)
      expect LockNames.of(names).items() == plainly(names)
    }
  }
}
