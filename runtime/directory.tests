import random

fn check_places(names: [Int]) {
  var directory = Directory.new(), model = Map<Int, Int>()
  for name in names + names {
    expect directory.place_of(name) == model.get_or_insert(name, model.size)
  }

  expect directory.by_index.size <= (model.size + max_spread) * max_spread
}

test "any names get places in the order that they're first asked for" (names: List<Int>) {
  check_places(names)
}

test "a name keeps its place when the list grows to reach it" (seed: u32) {
  var rng = random.new(seed)
  check_places(List.filled_by(300, _ => rng.between(-100, 8000)))
}

test "a name that's removed leaves its place to the next, and the others keep theirs" (seed: u32) {
  var rng = random.new(seed), directory = Directory.new(), model = Map<Int, Size>(), most = 0
  for _ in 0..1000 {
    name = 50 * rng.between(-5, 100)
    place = directory.place_of(name)
    expect if model.get(name) is some(known) {
      place == known
    } else {
      not model.values().has(place)
    }

    model[name] = place
    most = max(most, model.size)
    if rng.chance(0.3) {
      directory.remove(name, place)
      model.swap_remove(name)
    }
  }

  expect directory.size == most and directory.others.all((name, _) => model.has(name))
}
