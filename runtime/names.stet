// The locks that a step asks for, sorted and with no repeats, since a task that joined a line twice
// would wait for itself.

// Most steps ask for up to three, which are kept here, after their count, and not on the heap.
pub type LockNames = few(u8, Int, Int, Int) | many(List<Int>)

pub inline fn LockNames.of(take names: List<Int>) -> LockNames {
  var packed = LockNames.few(0, 0, 0, 0)
  packed.set(names)
  packed
}

pub inline fn LockNames.set(edit self, take names: List<Int>) {
  match names {
    [] => self = :few(0, 0, 0, 0)
    [a] => self = :few(1, a, 0, 0)
    [a, b] if a != b => self = :few(2, min(a, b), max(a, b), 0)
    [a, b, c] if a != b and a != c and b != c => {
      (low, high) = (min(a, b), max(a, b))
      self = :few(3, min(low, c), max(low, min(high, c)), max(high, c))
    }
    else => self = :many(tidied(names))
  }
}

fn tidied(take names: List<Int>) -> List<Int> {
  var tidy = take names
  tidy.sort()
  tidy.dedup()
  tidy
}

pub inline fn LockNames.size(self) -> Int {
  match self {
    :few(count, _, _, _) => count
    :many(names) => names.size
  }
}

// Calls `visit` with each name, in order.
pub inline fn LockNames.each(self, visit: fn(Int)) {
  match self {
    :few(count, a, b, c) => {
      if count == 0 { return }
      visit(a)
      if count == 1 { return }
      visit(b)
      if count > 2 { visit(c) }
    }
    :many(names) => for name in names { visit(name) }
  }
}

// Like `each`, for a prefetch. It avoids a branch on the count, so it may pass a 0 that isn't one
// of the names, and it skips a long list.
pub inline fn LockNames.each_roughly(self, visit: fn(Int)) {
  if self is :few(_, a, b, c) {
    visit(a)
    visit(b)
    visit(c)
  }
}

// Where a running step's locks are, by their names. A place of -1 marks an item that's not in use.
pub type Places {
  names: [Int; 3] = [0; 3],
  places: [Int; 3] = [-1; 3],
  many: List<(Int, Int)> = [],
}

pub fn Places.new() -> Places { Places {} }

// Forgets the last step's locks, and calls `place_of` for each of these in order.
pub inline fn Places.set(edit self, names: LockNames, place_of: fn(Int) -> Int) {
  @places = [-1; 3]
  @many.clear()
  match names {
    :few(count, a, b, c) => {
      if count == 0 { return }
      @put(0, a, place_of(a))
      if count == 1 { return }
      @put(1, b, place_of(b))
      if count > 2 { @put(2, c, place_of(c)) }
    }
    :many(all) => for name in all { @many.push((name, place_of(name))) }
  }
}

inline fn Places.put(edit self, at: Int, name: Int, place: Int) {
  @names[at] = name
  @places[at] = place
}

pub inline fn Places.get(self, name: Int) -> Int? {
  // A step's locks come in no useful order, so a branch here would often be mispredicted.
  at = Int(@names[0] != name) << Int(@names[1] != name)
  if (@names[at] == name) & (@places[at] >= 0) { @places[at] } else { @search(name) }
}

fn Places.search(self, name: Int) -> Int? {
  (found, place) = try @many.get(@many.partition_point(pair => pair.0 < name))
  if found == name { place } else { none }
}
