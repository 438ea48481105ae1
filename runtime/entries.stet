// A task's entry in the timeline, and a sort for those that are due at the same time.

import ./ranks
import ./seats { Seat }
import ./stamps { Stamp, TaskId }

// The task's id is spelled out, so that the seat fits where a TaskId has padding.
pub data Entry { spawned_by: Int, birth_order: u32, seat: Seat }

pub fn Entry.of(task: TaskId, seat: Seat) -> Entry {
  Entry { spawned_by: task.spawned_by, birth_order: task.birth_order, seat }
}

pub fn Entry.task(self) -> TaskId {
  TaskId { spawned_by: @spawned_by, birth_order: @birth_order }
}

pub fn is_elder(a: Entry, b: Entry) -> Bool {
  claim result == Stamp { clock: 0, task: a.task() }.is_before(Stamp { clock: 0, task: b.task() })

  is_sibling = a.spawned_by == b.spawned_by
  (a.spawned_by < b.spawned_by) | (is_sibling & (a.birth_order < b.birth_order))
}

// Up to this many entries are sorted by insertion.
const few = 12

// A bit set is quicker than comparing, while it needs no more than this many words for each entry.
const max_words_each = 8

pub spec fn is_eldest_first(entries: [Entry]) -> Bool {
  every j in 0..entries.size {
    every i in 0..j { not is_elder(entries[j], entries[i]) }
  }
}

// Scratch space for sorting. `bits` is clear between sorts, and `ends` counts the bits that are set
// up to the end of each word.
pub type Sorter { bits: List<u64> = [], ends: List<u32> = [] }
  claim every word in @bits { word == 0 }

pub fn Sorter.new() -> Sorter { Sorter {} }

// Replaces `sorted` with the entries, eldest first, and empties `entries`. It may panic if two have
// one id.
pub inline fn Sorter.sort(edit self, edit entries: List<Entry>, edit sorted: List<Entry>) {
  claim is_permutation(sorted, old entries) and is_eldest_first(sorted) and entries.size == 0

  if entries.size > few { return @sort_many(edit entries, edit sorted) }

  // They're copied, or a long list from an earlier sort would be left in the timeline's wheel.
  sorted.clear()
  sorted.extend(entries)
  entries.clear()
  sort_few(edit sorted)
}

inline fn sort_few(edit entries: [Entry]) {
  claim is_permutation(entries, old entries) and is_eldest_first(entries)

  for next in 1..entries.size {
    // Those before `next` are in order, and it's about to join them.
    invariant is_permutation(entries, old entries)
      and is_eldest_first(entries[..min(next, entries.size)])

    spec before = entries
    entry = copy entries[next]
    var at = next
    while at > 0 and is_elder(entry, entries[at - 1]) {
      invariant every i in 0..entries.size {
        if at < i <= next {
          entries[i] == before[i - 1] and is_elder(entry, entries[i])
        } else {
          entries[i] == before[i]
        }
      }

      invariant is_permutation(entries.with_item_at(at, entry), before)

      entries[at] = entries[at - 1]
      at -= 1
    }

    entries[at] = entry
  }
}

// Numbers the ids from `eldest` on, leaving room for `stride` children of each step.
data Numbering { eldest: Int, stride: Int }

inline fn Numbering.key(self, entry: Entry) -> Int {
  (entry.spawned_by - @eldest) * @stride + entry.birth_order
}

spec fn key_of(numbering: Numbering, entry: Entry) -> Int {
  opaque
  (entry.spawned_by - numbering.eldest) * numbering.stride + entry.birth_order
}

proof fn keys_keep_the_order(numbering: Numbering, a: Entry, b: Entry) {
  require a.birth_order < numbering.stride, b.birth_order < numbering.stride
  claim if is_elder(a, b) { key_of(numbering, a) < key_of(numbering, b) }
}

// Ids are usually close together. Then each sets a bit of its own, and an entry's position is the
// number of bits before that one, which takes no comparisons and no unpredictable branches.
simd fn Sorter.sort_many(edit self, edit entries: List<Entry>, edit sorted: List<Entry>) {
  claim is_permutation(sorted, old entries) and is_eldest_first(sorted) and entries.size == 0

  var eldest = Int.max_value(), youngest = 0, births: u32 = 0
  for entry in entries {
    eldest = min(eldest, entry.spawned_by)
    youngest = max(youngest, entry.spawned_by)
    births = max(births, entry.birth_order)
  }

  numbering = Numbering { eldest, stride: Int(births) + 1 }
  word_count = i128(youngest - eldest + 1) * numbering.stride / 64 + 1
  if word_count > entries.size * max_words_each {
    sorted = entries.take()
    sorted.sort_with(is_elder)
    return
  }

  @bits.grow_to(Int(word_count), 0)
  @ends.grow_to(Int(word_count), 0)
  sorted.truncate(entries.size)
  sorted.grow_to(entries.size, entries[0])
  sort_by_bits(
    entries,
    numbering,
    edit @bits[..Int(word_count)],
    edit @ends[..Int(word_count)],
    edit sorted,
  )

  // Or every slot of the timeline's wheel would come to keep a list as long as the longest.
  entries = []
}

inline fn sort_by_bits(
  entries: [Entry],
  numbering: Numbering,
  edit bits: [u64],
  edit ends: [u32],
  edit sorted: [Entry],
) {
  proved require ends.size == bits.size,
    sorted.size == entries.size,
    every word in bits { word == 0 }
  proved require every entry in entries { entry.birth_order < numbering.stride }
  claim is_permutation(sorted, entries) and is_eldest_first(sorted)
  claim every word in bits { word == 0 }

  spec keys = entries.map(entry => key_of(numbering, entry))
  for done, entry in entries {
    invariant every i in 0..done { ranks.has(bits, keys[i]) }
    invariant ranks.count(bits) <= done
    invariant if ranks.count(bits) == done { are_distinct(keys[..done]) }

    ranks.add(edit bits, numbering.key(entry))
  }

  if ranks.count_up(bits, edit ends) != entries.size { panic("a task is in the timeline twice") }

  spec positions = keys.map(key => ranks.rank(bits, key))
  prove every i in 0..keys.size { 0 <= positions[i] < keys.size } by {
    ranks.rank_is_in_range(bits, keys[i])
  }

  prove every i in 0..keys.size {
    every j in 0..keys.size {
      if keys[i] < keys[j] { positions[i] < positions[j] }
    }
  } by {
    ranks.ranks_keep_the_order(bits, keys[i], keys[j])
  }

  for done, entry in entries {
    invariant every i in 0..done { sorted[positions[i]] == entries[i] }

    sorted[ranks.rank_of(bits, ends, numbering.key(entry))] = entry
  }

  prove every i in 0..keys.size {
    every j in 0..keys.size {
      if is_elder(entries[i], entries[j]) { positions[i] < positions[j] }
    }
  } by {
    keys_keep_the_order(numbering, entries[i], entries[j])
  }

  proof scattering_sorts(entries, positions, sorted)
  bits.fill(0)
}

spec fn are_distinct<T: Exact>(items: [T]) -> Bool {
  every j in 0..items.size {
    every i in 0..j { not identical(items[i], items[j]) }
  }
}

proof fn scattering_sorts(entries: [Entry], positions: [Int], sorted: [Entry]) {
  require positions.size == entries.size,
    sorted.size == entries.size,
    are_distinct(positions),
    are_distinct(entries)
  require every i, position in positions {
    0 <= position < sorted.size and sorted[position] == entries[i]
  }

  require every i in 0..positions.size {
    every j in 0..positions.size {
      if is_elder(entries[i], entries[j]) { positions[i] < positions[j] }
    }
  }

  claim is_permutation(sorted, entries) and is_eldest_first(sorted)

  every_position_is_used(positions)
  prove are_distinct(sorted)
  prove every entry in sorted + entries { sorted.count_of(entry) == entries.count_of(entry) } by {
    prove sorted.has(entry) and entries.has(entry)
  }
}

proof fn every_position_is_used(positions: [Int]) {
  require are_distinct(positions), every position in positions { 0 <= position < positions.size }
  claim every position in 0..positions.size { positions.has(position) }

  prove every position in 0..positions.size { positions.has(position) } by {
    pigeonhole_in_range(positions + [position], each => each, 0, positions.size)
  }
}
