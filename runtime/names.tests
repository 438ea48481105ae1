fn check(names: [Int]) {
  expected = Set.of(names).keys().sorted()
  expect listed(LockNames.of(names)) == expected

  // Nothing may be left over from the step before.
  for size_before in [3, 4] {
    var holdings = Holdings.new()
    for at in 0..size_before { holdings.add(at, at - 1, 99) }
    holdings.clear()
    for at, name in expected { holdings.add(at, name, at) }
    for name in names + [-1, 0, 1, 2] { expect holdings.get(name) == expected.find(name) }
  }
}

test "names are sorted, repeats are dropped, and each can be found" (names: List<Int>) {
  check(names)
}

test "every list of up to four names is sorted, with no repeats, and each can be found" {
  for code in 0..256 {
    for size in 0..=4 {
      check(List.filled_by(size, at => ((code >> (2 * at)) & 3) - 1))
    }
  }
}
