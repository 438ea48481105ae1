// The locks that a step asks for, sorted and with no repeats, since a task that joined a line twice
// would wait for itself.

// Most steps ask for up to three, which are kept here, after their count, and not on the heap.
type Packed = few(Count, Int, Int, Int) | many(List<Int>)
type Count = u8 where it <= 3

pub type LockNames { packed: Packed }
  claim is_ascending(unpacked(@packed))

pub spec fn is_ascending(names: [Int]) -> Bool {
  every j in 0..names.size {
    every i in 0..j { names[i] < names[j] }
  }
}

spec fn unpacked(packed: Packed) -> [Int] {
  match packed {
    :few(0, _, _, _) => []
    :few(1, a, _, _) => [a]
    :few(2, a, b, _) => [a, b]
    :few(_, a, b, c) => [a, b, c]
    :many(names) => names
  }
}

pub spec fn LockNames.list(self) -> [Int] { unpacked(@packed) }

pub inline fn LockNames.of(take names: List<Int>) -> LockNames {
  claim every name: Int { result.list().has(name) == (old names).has(name) }

  var kept = LockNames { packed: :few(0, 0, 0, 0) }
  kept.set(names)
  kept
}

pub inline fn LockNames.set(edit self, take names: List<Int>) {
  claim every name: Int { @list().has(name) == (old names).has(name) }

  match names {
    [] => @packed = :few(0, 0, 0, 0)
    [a] => @packed = :few(1, a, 0, 0)
    [a, b] if a != b => @packed = :few(2, min(a, b), max(a, b), 0)
    [a, b, c] if a != b and a != c and b != c => {
      (low, high) = (min(a, b), max(a, b))
      @packed = :few(3, min(low, c), max(low, min(high, c)), max(high, c))
    }
    else => @packed = :many(tidied(names))
  }
}

fn tidied(take names: List<Int>) -> List<Int> {
  claim is_ascending(result)
  claim every name: Int { result.has(name) == (old names).has(name) }

  var tidy = take names
  tidy.sort()
  tidy.dedup()
  tidy
}

pub inline fn LockNames.size(self) -> Int {
  claim result == @list().size

  match @packed {
    :few(count, _, _, _) => count
    :many(names) => names.size
  }
}

// Calls `visit` with each name, in order.
pub inline fn LockNames.each(self, visit: fn(Int)) {
  match @packed {
    :few(count, a, b, c) => {
      if count == 0 { return }
      visit(a)
      if count == 1 { return }
      visit(b)
      if count > 2 { visit(c) }
    }
    :many(names) => for name in names { visit(name) }
  }
}

// Like `each`, for a prefetch. It avoids a branch on the count, so it may pass a 0 that isn't one
// of the names, and it skips a long list.
pub inline fn LockNames.each_roughly(self, visit: fn(Int)) {
  if @packed is :few(_, a, b, c) {
    visit(a)
    visit(b)
    visit(c)
  }
}

// Where a running step's locks are, by their names. A place of -1 marks an item that's not in use.
pub type Places {
  names: [Int; 3] = [0; 3],
  places: [Int; 3] = [-1; 3],
  many: List<(Int, Int)> = [],
}

// Says that each of `names` has a place, and that no other name does.
pub spec fn Places.has_just(self, names: LockNames) -> Bool {
  every name: Int { (@get(name) is not none) == names.list().has(name) }
}

pub fn Places.new() -> Places { Places {} }

// Forgets the last step's locks, and calls `place_of` for each of these in order.
pub inline fn Places.set(edit self, names: LockNames, place_of: fn(Int) -> Size) {
  claim @has_just(names)

  @places = [-1; 3]
  @many.clear()
  match names.packed {
    :few(count, a, b, c) => {
      if count == 0 { return }
      @put(0, a, place_of(a))
      if count == 1 { return }
      @put(1, b, place_of(b))
      if count > 2 { @put(2, c, place_of(c)) }
    }
    :many(all) => for done, name in all {
      invariant @many.size == done and every i in 0..done { @many[i].0 == all[i] }

      @many.push((name, place_of(name)))
    }
  }
}

inline fn Places.put(edit self, at: Int, name: Int, place: Int) {
  @names[at] = name
  @places[at] = place
}

pub inline fn Places.get(self, name: Int) -> Int? {
  // A step's locks come in no useful order, so a branch here would often be mispredicted.
  at = Int(@names[0] != name) << Int(@names[1] != name)
  if (@names[at] == name) & (@places[at] >= 0) { @places[at] } else { @search(name) }
}

fn Places.search(self, name: Int) -> Int? {
  claim if result is some(place) { @many.has((name, place)) }
  claim if result is none and is_ascending(@many.map(pair => pair.0)) {
    every pair in @many { pair.0 != name }
  }

  (found, place) = try @many.get(@many.partition_point(pair => pair.0 < name))
  if found == name { place } else { none }
}
