// The locks that a step asks for, sorted and with no repeats, since a task that joined a line twice
// would wait for itself.

import hint

type FewCount = u8 where it <= 3

// Most steps ask for only a few, which are kept here and not on the heap.
pub type LockNames = few(FewCount, [Int; 3]) | many(List<Int>)

pub inline fn LockNames.of(take names: List<Int>) -> LockNames {
  match names {
    [] => return :few(0, [0, 0, 0])
    [a] => return :few(1, [a, 0, 0])
    [a, b] if a != b => return :few(2, [min(a, b), max(a, b), 0])
    [a, b, c] if (a != b) & (a != c) & (b != c) => {
      (low, high) = (min(a, b), max(a, b))
      return :few(3, [min(low, c), max(low, min(high, c)), max(high, c)])
    }
    else => :many(tidied(names))
  }
}

fn tidied(take names: List<Int>) -> List<Int> {
  hint.no_inline()
  var tidy = take names
  tidy.sort()
  tidy.dedup()
  tidy
}

pub inline fn LockNames.items(self) -> [Int] {
  match self {
    :few(count, names) => names[..count]
    :many(names) => names[..]
  }
}
