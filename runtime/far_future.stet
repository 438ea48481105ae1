// The tasks that are due too far ahead for the timeline's wheel.
//
// It's a radix heap. Tasks wait unsorted, in a bucket for the highest bit in which their clock
// differs from the last one that was taken out. Unlike a binary heap, this goes through memory in
// sequence, which matters with hundreds of thousands of tasks.

import ./entries { Entry }
import ./stamps { LogicalTime }

pub data Timed { clock: LogicalTime, entry: Entry }

data Bucket { earliest: LogicalTime = 0, tasks: List<Timed> = [] }

pub type FarFuture {
  pub readonly last_taken: LogicalTime = 0,
  buckets: List<Bucket> = [],

  // These have a bit for each bucket that has tasks.
  in_use: [u64; 2] = [0, 0],
}
  claim @last_taken >= 0 and @buckets.size <= 127
  claim every index in 0..128 {
    is_marked(@in_use, index) == (index < @buckets.size and @buckets[index].tasks.size > 0)
  }
  claim every index, bucket in @buckets {
    every task in bucket.tasks {
      task.clock >= bucket.earliest
        and task.clock > @last_taken
        and belongs(task.clock, @last_taken, index)
    }
  }
  claim every bucket in @buckets {
    bucket.tasks.size == 0 or any task in bucket.tasks { task.clock == bucket.earliest }
  }

// How many times this task is in it, with this clock.
pub spec fn FarFuture.count(self, task: Timed) -> Int {
  claim result >= 0
  claim if result > 0 { task.clock > @last_taken }

  @buckets.sum(bucket => bucket.tasks.count_of(task))
}

pub fn FarFuture.new() -> FarFuture {
  claim result.last_taken == 0 and every task: Timed { result.count(task) == 0 }

  FarFuture {}
}

pub fn FarFuture.is_empty(self) -> Bool {
  claim result == every task: Timed { @count(task) == 0 }

  prove if (@in_use[0] | @in_use[1]) != 0 { @count(@buckets[@nearest_bucket()].tasks[0]) > 0 }
  (@in_use[0] | @in_use[1]) == 0
}

pub fn FarFuture.each(self, visit: fn(Timed)) {
  for bucket in @buckets {
    for task in bucket.tasks { visit(task) }
  }
}

// The clock has to be later than the last that was taken out.
pub fn FarFuture.add(edit self, clock: LogicalTime, entry: Entry) {
  require clock > @last_taken
  claim @last_taken == old @last_taken
  claim every task: Timed {
    @count(task) == (old self).count(task) + Int(task == Timed { clock, entry })
  }

  @add_to(highest_difference(clock, @last_taken), Timed { clock, entry })
}

inline fn FarFuture.add_to(edit self, index: Int, added: Timed) {
  proved require 0 <= index < 127,
    added.clock > @last_taken,
    belongs(added.clock, @last_taken, index)
  claim @last_taken == old @last_taken
  claim every task: Timed { @count(task) == (old self).count(task) + Int(task == added) }
  claim @buckets.size >= old @buckets.size
  claim every other in 0..old @buckets.size {
    other == index or @buckets[other] == (old @buckets)[other]
  }

  if index >= @buckets.size { @buckets.grow_to(index + 1, Bucket {}) }

  edit bucket = @buckets[index]
  bucket.earliest = if bucket.tasks.is_empty() {
    added.clock
  } else {
    min(bucket.earliest, added.clock)
  }

  bucket.tasks.push(added)
  mark(edit @in_use, index, true)
}

fn highest_difference(a: LogicalTime, b: LogicalTime) -> Int {
  proved require a > b >= 0
  claim 0 <= result < 127 and belongs(a, b, result) by { clocks_first_differ(a, b, result) }

  high = u64.wrap(a >> 64) ^ u64.wrap(b >> 64)
  if high != 0 { 63 + high.bit_width() } else { (u64.wrap(a) ^ u64.wrap(b)).bit_width() - 1 }
}

inline fn mark(edit in_use: [u64; 2], index: Int, is_used: Bool) {
  proved require 0 <= index < 128
  claim every other in 0..128 {
    is_marked(in_use, other) == if other == index { is_used } else { is_marked(old in_use, other) }
  }

  bit = u64(1) << (index % 64)
  if is_used { in_use[index / 64] |= bit } else { in_use[index / 64] &= ~bit }
}

fn FarFuture.nearest_bucket(self) -> Int {
  claim if (@in_use[0] | @in_use[1]) != 0 {
    0 <= result < 128
      and is_marked(@in_use, result)
      and every index in 0..result { not is_marked(@in_use, index) }
  }

  if @in_use[0] != 0 { @in_use[0].trailing_zeros() } else { 64 + @in_use[1].trailing_zeros() }
}

pub fn FarFuture.earliest(self) -> LogicalTime {
  require not @is_empty()
  claim result > @last_taken
  claim every task: Timed {
    if @count(task) > 0 { result <= task.clock }
  }

  claim any task: Timed { @count(task) > 0 and task.clock == result }

  index = @nearest_bucket()
  proof @is_first(index)
  @buckets[index].earliest
}

// Moves the tasks with the earliest clock to `due`. The rest of their bucket belongs in lower ones.
pub fn FarFuture.take_earliest(edit self, edit due: List<Entry>) {
  require not @is_empty()
  claim @last_taken == (old self).earliest()
  claim every task: Timed {
    if task.clock == @last_taken {
      due.count_of(task.entry) == (old due).count_of(task.entry) + (old self).count(task)
    } else {
      @count(task) == (old self).count(task)
    }
  }

  index = @nearest_bucket()
  proof @is_first(index)
  spec last_before = @last_taken
  mark(edit @in_use, index, false)
  @last_taken = @buckets[index].earliest
  var nearest = @buckets[index].tasks.take()
  for done, later in nearest {
    invariant index < @buckets.size and @buckets[index].tasks.size == 0
    invariant every task: Timed {
      if task.clock == @last_taken {
        due.count_of(task.entry) == (old due).count_of(task.entry) + nearest[..done].count_of(task)
      } else {
        @count(task)
          == (old self).count(task) - nearest.count_of(task) + nearest[..done].count_of(task)
      }
    }

    if later.clock == @last_taken {
      due.push(later.entry)
    } else {
      lower = highest_difference(later.clock, @last_taken)
      proof a_bucket_splits_downward(last_before, @last_taken, later.clock, index, lower)
      @add_to(lower, later)
    }
  }

  nearest.clear()
  @buckets[index].tasks = nearest  // It keeps its memory.
}

spec fn is_marked(in_use: [u64; 2], index: Int) -> Bool {
  0 <= index < 128 and has_bit(in_use[index / 64], index % 64)
}

// Says that bit `index` is the highest in which the two differ, and that `clock` has it.
spec fn belongs(clock: LogicalTime, last: LogicalTime, index: Int) -> Bool {
  opaque
  0 <= index < 127
    and (clock >> (index + 1)) == (last >> (index + 1))
    and (clock >> index) > (last >> index)
}

proof fn lower_buckets_come_first(
  last: LogicalTime,
  near: LogicalTime,
  far: LogicalTime,
  low: Int,
  high: Int,
) {
  require last >= 0, belongs(near, last, low), belongs(far, last, high), low < high
  claim near < far and belongs(far, near, high)

  higher_bits_agree(near, last, low + 1, high)
  higher_bits_agree(near, last, low + 1, high + 1)
}

proof fn a_bucket_splits_downward(
  last: LogicalTime,
  near: LogicalTime,
  far: LogicalTime,
  index: Int,
  lower: Int,
) {
  require last >= 0,
    belongs(near, last, index),
    belongs(far, last, index),
    belongs(far, near, lower)
  claim lower < index

  shifting_halves(last, index)
  shifting_halves(far, index)

  // Both have the bit that `last` lacks, so they can only differ below it.
  prove (far >> index) == (near >> index)
  if lower >= index { higher_bits_agree(far, near, index, lower) }
}

proof fn shifting_halves(clock: LogicalTime, bits: Int) {
  require 0 <= bits < 127
  claim (clock >> (bits + 1)) == (clock >> bits).floor_div(2)
}

proof fn higher_bits_agree(a: LogicalTime, b: LogicalTime, low: Int, high: Int) {
  require 0 <= low <= high < 128, (a >> low) == (b >> low)
  decreases high - low
  claim (a >> high) == (b >> high)

  if low < high {
    shifting_halves(b, low)
    higher_bits_agree(a, b, low + 1, high)
  }
}

proof fn equal_words_cancel(a: u64, b: u64) { claim ((a ^ b) == 0) == (a == b) }

proof fn words_first_differ(a: u64, b: u64, bit: Int) {
  require a != b, bit == (a ^ b).bit_width() - 1
  claim 0 <= bit < 64 and (a >> bit) != (b >> bit) and (a >> bit) / 2 == (b >> bit) / 2
}

proof fn shifting_by_words(clock: LogicalTime, bit: Int) {
  require clock >= 0, 0 <= bit < 64
  claim (clock >> (64 + bit)) == (u64.wrap(clock >> 64) >> bit)
  claim (clock >> bit) == (clock >> 64) * 2 * (1 << (63 - bit)) + (u64.wrap(clock) >> bit)
}

proof fn clocks_first_differ(a: LogicalTime, b: LogicalTime, index: Int) {
  spec high = u64.wrap(a >> 64) ^ u64.wrap(b >> 64)

  require a > b >= 0
  require index
    == if high != 0 { 63 + high.bit_width() } else { (u64.wrap(a) ^ u64.wrap(b)).bit_width() - 1 }

  claim 0 <= index < 127 and belongs(a, b, index)

  equal_words_cancel(u64.wrap(a >> 64), u64.wrap(b >> 64))
  if high != 0 {
    words_first_differ(u64.wrap(a >> 64), u64.wrap(b >> 64), index - 64)
    shifting_by_words(a, index - 64)
    shifting_by_words(b, index - 64)
  } else {
    words_first_differ(u64.wrap(a), u64.wrap(b), index)
    shifting_by_words(a, index)
    shifting_by_words(b, index)
  }

  shifting_halves(a, index)
  shifting_halves(b, index)
}

// The nearest bucket has the earliest task, and taking that out leaves the other buckets right.
proof fn FarFuture.is_first(self, index: Int) {
  require 0 <= index < @buckets.size, @buckets[index].tasks.size > 0
  require every lower in 0..index { @buckets[lower].tasks.size == 0 }

  spec earliest = @buckets[index].earliest
  claim earliest > @last_taken and belongs(earliest, @last_taken, index)
  claim every higher in index + 1..@buckets.size {
    every task in @buckets[higher].tasks {
      earliest < task.clock and belongs(task.clock, earliest, higher)
    }
  } by {
    lower_buckets_come_first(@last_taken, earliest, task.clock, index, higher)
  }

  claim every task: Timed {
    if task.clock <= earliest { @count(task) == @buckets[index].tasks.count_of(task) }
  }

  claim any task: Timed { @count(task) > 0 and task.clock == earliest }
}
