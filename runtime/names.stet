// The locks that a step asks for, sorted and with no repeats, since a task that joined a line twice
// would wait for itself.

// Most steps ask for up to three, which are kept here, after their count, and not on the heap.
type Packed = few(Count, Int, Int, Int) | many(List<Int>)
type Count = u8 where it <= 3

pub type LockNames { packed: Packed }
  claim is_ascending(unpacked(@packed))

pub spec fn is_ascending(names: [Int]) -> Bool {
  every j in 0..names.size {
    every i in 0..j { names[i] < names[j] }
  }
}

spec fn unpacked(packed: Packed) -> [Int] {
  match packed {
    :few(0, _, _, _) => []
    :few(1, a, _, _) => [a]
    :few(2, a, b, _) => [a, b]
    :few(_, a, b, c) => [a, b, c]
    :many(names) => names
  }
}

pub spec fn LockNames.list(self) -> [Int] { unpacked(@packed) }

pub spec fn LockNames.is_off_heap(self) -> Bool { @packed is not :many(_) }

pub inline fn LockNames.of(take names: List<Int>) -> LockNames {
  claim every name: Int { result.list().has(name) == (old names).has(name) }

  var kept = LockNames { packed: :few(0, 0, 0, 0) }
  kept.set(names)
  kept
}

pub inline fn LockNames.set(edit self, take names: List<Int>) {
  claim every name: Int { @list().has(name) == (old names).has(name) }

  match names {
    [] => @packed = :few(0, 0, 0, 0)
    [a] => @packed = :few(1, a, 0, 0)
    [a, b] if a != b => @packed = :few(2, min(a, b), max(a, b), 0)
    [a, b, c] if a != b and a != c and b != c => {
      (low, high) = (min(a, b), max(a, b))
      @packed = :few(3, min(low, c), max(low, min(high, c)), max(high, c))
    }
    else => @packed = :many(tidied(names))
  }
}

fn tidied(take names: List<Int>) -> List<Int> {
  claim is_ascending(result)
  claim every name: Int { result.has(name) == (old names).has(name) }

  var tidy = take names
  tidy.sort()
  tidy.dedup()
  tidy
}

pub inline fn LockNames.size(self) -> Size {
  claim result == @list().size

  match @packed {
    :few(count, _, _, _) => count
    :many(names) => names.size
  }
}

pub inline fn LockNames.get(self, at: Int) -> Int {
  proved require 0 <= at < @list().size
  claim result == @list()[at]

  match @packed {
    :few(_, a, b, c) => [a, b, c][at]
    :many(names) => names[at]
  }
}

// Calls `visit` with each name, for a prefetch. It avoids a branch on the count, so it may pass a 0
// that isn't one of the names, and it skips a long list.
pub inline fn LockNames.each_roughly(self, visit: fn(Int)) {
  if @packed is :few(_, a, b, c) {
    visit(a)
    visit(b)
    visit(c)
  }
}

pub data Holding { name: Int, index: Size }

// Where a running step's values are, by their locks' names. The first three are in the arrays,
// where an index of -1 marks an item that's not in use.
pub type Holdings {
  names: [Int; 3] = [0; 3],
  indexes: [Int; 3] = [-1; 3],
  rest: List<Holding> = [],
  pub readonly all: ProofOnly<List<Holding>> = proof_only([]),
}
  claim every j in 0..@all.size {
    every i in 0..j { @all[i].name < @all[j].name }
  }
  claim every at in 0..3 {
    if at < @all.size {
      @names[at] == @all[at].name and @indexes[at] == @all[at].index
    } else {
      @indexes[at] == -1
    }
  }
  claim @rest == @all[min(3, @all.size)..]

pub fn Holdings.new() -> Holdings { Holdings {} }

pub inline fn Holdings.clear(edit self) {
  claim @all.size == 0

  @indexes = [-1; 3]
  @rest.clear()
  @all = proof_only([])
}

// Add the names in order. `at` is how many there are so far.
pub inline fn Holdings.add(edit self, at: Size, name: Int, index: Size) {
  proved require at == @all.size, every earlier in @all { earlier.name < name }
  claim @all == old @all + [Holding { name, index }]

  @all = proof_only(@all + [Holding { name, index }])
  if at < 3 {
    @names[at] = name
    @indexes[at] = index
  } else {
    @rest.push(Holding { name, index })
  }
}

pub inline fn Holdings.get(self, name: Int) -> Int? {
  claim if result is some(index) {
    any found in @all { found.name == name and found.index == index }
  } else {
    every other in @all { other.name != name }
  }

  // A step's locks come in no useful order, so a branch here would often be mispredicted.
  at = Int(@names[0] != name) << Int(@names[1] != name)
  if (@names[at] == name) & (@indexes[at] >= 0) { @indexes[at] } else { @search(name) }
}

fn Holdings.search(self, name: Int) -> Int? {
  claim if result is some(index) {
    any found in @rest { found.name == name and found.index == index }
  } else {
    every other in @rest { other.name != name }
  }

  found = try @rest.get(@rest.partition_point(each => each.name < name))
  if found.name == name { found.index } else { none }
}
