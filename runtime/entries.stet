// A task's entry in the timeline, and a sort for those that are due at the same time.

import ./locks { Seat }
import ./stamps { Stamp, TaskId }

// The task's id is spelled out, so that the seat fits where a TaskId has padding.
pub data Entry { spawned_by: Int, birth_order: u32, seat: Seat }

pub fn Entry.of(task: TaskId, seat: Seat) -> Entry {
  Entry { spawned_by: task.spawned_by, birth_order: task.birth_order, seat }
}

pub fn Entry.task(self) -> TaskId {
  TaskId { spawned_by: @spawned_by, birth_order: @birth_order }
}

pub fn is_elder(a: Entry, b: Entry) -> Bool {
  claim result == Stamp { clock: 0, task: a.task() }.is_before(Stamp { clock: 0, task: b.task() })

  is_sibling = a.spawned_by == b.spawned_by
  (a.spawned_by < b.spawned_by) | (is_sibling & (a.birth_order < b.birth_order))
}

// Up to this many entries are sorted by insertion.
const few = 12

// A bit set is quicker than comparing, while it needs no more than this many words for each entry.
const max_words_each = 8

// Scratch space for sorting. `bits` is clear between sorts, and `ends` counts the bits that are set
// up to the end of each word.
pub type Sorter { bits: List<u64> = [], ends: List<u32> = [] }

pub fn Sorter.new() -> Sorter { Sorter {} }

// Replaces `sorted` with the entries, eldest first, and empties `entries`. No two may have one id.
pub inline fn Sorter.sort(edit self, edit entries: List<Entry>, edit sorted: List<Entry>) {
  if entries.size > few { return @sort_many(edit entries, edit sorted) }

  swap(edit entries, edit sorted)
  entries.clear()
  for next in 1..sorted.size {
    entry = copy sorted[next]
    var at = next
    while at > 0 and is_elder(entry, sorted[at - 1]) {
      sorted[at] = sorted[at - 1]
      at -= 1
    }

    sorted[at] = entry
  }
}

// Ids are usually close together. Then each sets a bit of its own, and an entry's place is the
// number of bits before that one, which takes no comparisons and no unpredictable branches.
simd fn Sorter.sort_many(edit self, edit entries: List<Entry>, edit sorted: List<Entry>) {
  var eldest = Int.max_value(), youngest = 0, births: u32 = 0
  for entry in entries {
    eldest = min(eldest, entry.spawned_by)
    youngest = max(youngest, entry.spawned_by)
    births = max(births, entry.birth_order)
  }

  stride = Int(births) + 1
  word_count = i128(youngest - eldest + 1) * stride / 64 + 1
  if word_count > entries.size * max_words_each {
    sorted = entries.take()
    sorted.sort_with(is_elder)
    return
  }

  @bits.grow_to(Int(word_count), 0)
  @ends.grow_to(Int(word_count), 0)
  edit bits = @bits[..Int(word_count)]
  edit ends = @ends[..Int(word_count)]
  for entry in entries {
    key = (entry.spawned_by - eldest) * stride + entry.birth_order
    bits[key >> 6] |= u64(1) << (key & 63)
  }

  var count = 0
  for index, word in bits {
    count += word.count_ones()
    ends[index] = u32(count)
  }

  if count != entries.size { panic("a task is in the timeline twice") }
  sorted.truncate(count)
  sorted.grow_to(count, entries[0])
  for entry in entries {
    key = (entry.spawned_by - eldest) * stride + entry.birth_order
    rest = bits[key >> 6] >> (key & 63)
    sorted[Int(ends[key >> 6]) - rest.count_ones()] = entry
  }

  bits.fill(0)

  // Or every slot of the timeline's wheel would come to keep a list as long as the longest.
  entries = []
}
