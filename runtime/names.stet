// The locks that a step asks for, sorted and with no repeats, since a task that joined a line twice
// would wait for itself.

import hint

type FewCount = u8 where it <= 3

// Most steps ask for only a few, which are kept here and not on the heap.
pub type LockNames = few(FewCount, [Int; 3]) | many(List<Int>)

pub inline fn LockNames.of(take names: List<Int>) -> LockNames {
  match names {
    [] => return :few(0, [0, 0, 0])
    [a] => return :few(1, [a, 0, 0])
    [a, b] if a != b => return :few(2, [min(a, b), max(a, b), 0])
    [a, b, c] if (a != b) & (a != c) & (b != c) => {
      (low, high) = (min(a, b), max(a, b))
      return :few(3, [min(low, c), max(low, min(high, c)), max(high, c)])
    }
    else => :many(tidied(names))
  }
}

fn tidied(take names: List<Int>) -> List<Int> {
  hint.no_inline()
  var tidy = take names
  tidy.sort()
  tidy.dedup()
  tidy
}

pub inline fn LockNames.items(self) -> [Int] {
  match self {
    :few(count, names) => names[..count]
    :many(names) => names[..]
  }
}

// Returns the name's index in `items`.
pub inline fn LockNames.find(self, name: Int) -> Int? {
  match self {
    :few(count, names) => {
      // A step's locks come in no useful order, so a branch here would often be mispredicted.
      at = Int(names[0] != name) * (1 + Int(names[1] != name))
      if at < count and names[at] == name { at } else { none }
    }
    :many(names) => search(names, name)
  }
}

fn search(names: [Int], name: Int) -> Int? {
  hint.no_inline()
  at = names.partition_point(each => each < name)
  if at < names.size and names[at] == name { at } else { none }
}
