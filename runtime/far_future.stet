// The tasks that are due too far ahead for the timeline's wheel.
//
// It's a radix heap. Tasks wait unsorted, in a bucket for the highest bit in which their clock
// differs from the last one that was taken out. Unlike a binary heap, this goes through memory in
// sequence, which matters with hundreds of thousands of tasks.

import ./entries { Entry }
import ./stamps { LogicalTime }

data Later { clock: LogicalTime, entry: Entry }
data Bucket { earliest: LogicalTime = 0, tasks: List<Later> = [] }

pub type FarFuture {
  last_taken: LogicalTime = 0,
  buckets: List<Bucket> = [],

  // These have a bit for each bucket that has tasks.
  in_use: [u64; 2] = [0, 0],
}

pub fn FarFuture.new() -> FarFuture { FarFuture {} }

pub fn FarFuture.is_empty(self) -> Bool { (@in_use[0] | @in_use[1]) == 0 }

// The clock has to be later than the last that was taken out.
pub fn FarFuture.add(edit self, clock: LogicalTime, entry: Entry) {
  require clock > @last_taken

  index = highest_difference(clock, @last_taken)
  if index >= @buckets.size { @buckets.grow_to(index + 1, Bucket {}) }
  edit bucket = @buckets[index]
  bucket.earliest = if bucket.tasks.is_empty() { clock } else { min(bucket.earliest, clock) }
  bucket.tasks.push(Later { clock, entry })
  @in_use[index / 64] |= u64(1) << (index % 64)
}

fn highest_difference(a: LogicalTime, b: LogicalTime) -> Int {
  high = u64.wrap(a >> 64) ^ u64.wrap(b >> 64)
  if high != 0 { 63 + high.bit_width() } else { (u64.wrap(a) ^ u64.wrap(b)).bit_width() - 1 }
}

fn FarFuture.nearest_bucket(self) -> Int {
  if @in_use[0] != 0 { @in_use[0].trailing_zeros() } else { 64 + @in_use[1].trailing_zeros() }
}

pub fn FarFuture.earliest(self) -> LogicalTime {
  require not @is_empty()

  @buckets[@nearest_bucket()].earliest
}

// Moves the tasks with the earliest clock to `due`. The rest of their bucket belongs in lower ones.
pub fn FarFuture.take_earliest(edit self, edit due: List<Entry>) {
  require not @is_empty()

  index = @nearest_bucket()
  @in_use[index / 64] ^= u64(1) << (index % 64)
  @last_taken = @buckets[index].earliest
  var nearest = @buckets[index].tasks.take()
  for later in nearest {
    if later.clock == @last_taken { due.push(later.entry) } else { @add(later.clock, later.entry) }
  }

  nearest.clear()
  @buckets[index].tasks = nearest  // It keeps its memory.
}
