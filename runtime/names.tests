fn check(names: [Int]) {
  (packed, expected) = (LockNames.of(names), Set.of(names).keys().sorted())
  var visited = List<Int>()
  packed.each(name => visited.push(name))
  expect visited == expected and packed.size() == expected.size

  // Nothing may be left over from the step before.
  for size_before in [3, 4] {
    var places = Places.new(), next = 0
    places.set(LockNames.of(List.filled_by(size_before, n => n - 1)), _ => 99)
    places.set(packed, _ => replace(edit next, next + 1))
    for name in names + [-1, 0, 1, 2] { expect places.get(name) == expected.find(name) }
  }
}

test "names are sorted, repeats are dropped, and each can be found" (names: List<Int>) {
  check(names)
}

test "the same holds for every list of up to four" {
  for code in 0..256 {
    for size in 0..=4 {
      check(List.filled_by(size, at => ((code >> (2 * at)) & 3) - 1))
    }
  }
}
