// A priority queue of tasks by their stamps, for a time that only moves forward.
//
// It's a radix heap. Tasks that are due later wait unsorted, in a bucket for the highest bit in
// which their clock differs from the present. Only those that are due now are put in order. Unlike
// a binary heap, this goes through memory in sequence, which matters with hundreds of thousands of
// tasks.

import ./locks { Seat }
import ./stamps { LogicalTime, Stamp }

pub data Entry { stamp: Stamp, seat: Seat }

fn is_earlier(a: Entry, b: Entry) -> Bool { a.stamp.is_before(b.stamp) }

pub type Timeline {
  pub readonly size: Size = 0,
  now: LogicalTime = 0,

  // Those that are due now. The first of `due` is at its end, and `latecomers` were added after it
  // was sorted.
  due: List<Entry> = [],
  latecomers: Heap<Entry> = Heap(),
  buckets: List<List<Entry>> = List.filled(128, []),
}

pub fn Timeline.new() -> Timeline { Timeline {} }

// The entry's clock can't be behind that of the last one that `first` returned.
pub fn Timeline.add(edit self, entry: Entry) {
  require entry.stamp.clock >= @now

  @size += 1
  if entry.stamp.clock == @now and @has_any_due() {
    @latecomers.push(entry, is_earlier)
  } else {
    @buckets[highest_difference(entry.stamp.clock, @now)].push(entry)
  }
}

fn Timeline.has_any_due(self) -> Bool { @due.size + @latecomers.size > 0 }

// Counts bits from 1, and returns 0 if the two are equal.
fn highest_difference(a: LogicalTime, b: LogicalTime) -> Int {
  high = u64.wrap(a >> 64) ^ u64.wrap(b >> 64)
  if high != 0 { 64 + high.bit_width() } else { (u64.wrap(a) ^ u64.wrap(b)).bit_width() }
}

pub fn Timeline.first(edit self) -> Entry? {
  if @size == 0 { return none }
  if not @has_any_due() { @advance() }
  if @is_latecomer_first() { @latecomers.peek() } else { @due.last() }
}

// Removes the entry that `first` has just returned.
pub fn Timeline.remove_first(edit self) {
  require @has_any_due()

  if @is_latecomer_first() { @latecomers.pop(is_earlier) } else { _ = @due.pop() }
  @size -= 1
}

fn Timeline.is_latecomer_first(self) -> Bool {
  latecomer = @latecomers.peek() else return false
  sorted = @due.last() else return true
  is_earlier(latecomer, sorted)
}

// Moves the present on to the earliest clock. The rest of its bucket then belongs in lower ones.
fn Timeline.advance(edit self) {
  index =
    @buckets.find_where(bucket => not bucket.is_empty()) else panic("the timeline lost a task")
  var nearest = replace(edit @buckets[index], [])
  @now = nearest[0].stamp.clock
  for entry in nearest { @now = min(@now, entry.stamp.clock) }
  for entry in nearest {
    if entry.stamp.clock == @now {
      @due.push(entry)
    } else {
      @buckets[highest_difference(entry.stamp.clock, @now)].push(entry)
    }
  }

  @due.sort_with((a, b) => is_earlier(b, a))
  nearest.clear()
  @buckets[index] = nearest  // It keeps its memory.
}
