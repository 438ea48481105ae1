import random

fn check_places(names: [Int]) {
  var directory = Directory.new(), model = Map<Int, Int>()
  for name in names + names {
    expect directory.place_of(name) == model.get_or_insert(name, model.size)
  }

  expect directory.by_index.size <= (model.size + max_spread) * max_spread
}

test "any names get places in the order that they're first asked for" (names: List<Int>) {
  check_places(names)
}

test "a name keeps its place when the list grows to reach it" (seed: u32) {
  var rng = random.new(seed)
  check_places(List.filled_by(300, _ => rng.between(-100, 8000)))
}
