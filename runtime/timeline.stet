// A priority queue of tasks by their stamps, for a time that only moves forward.
//
// It's a wheel, with a slot for each of the next 64 ticks of the clock. Tasks wait there unsorted,
// and are put in order when their tick comes.

import ./entries { Entry, Sorter, is_elder }
import ./far_future { FarFuture }
import ./stamps { LogicalTime }

const slot_count = 64

pub type Timeline {
  // The clock of the entry that `first` last returned.
  pub readonly now: LogicalTime = 0,

  // The tasks that are due now are in `due`, in order, from `next` on. One that's added after the
  // sort waits in `latecomers` if it belongs among them, and otherwise in the present's slot.
  due: List<Entry> = [],
  next: Size = 0,
  latecomers: Heap<Entry> = Heap(),

  // Bit n of `in_use` is set if the slot for `now + n` has tasks.
  slots: Box<[List<Entry>; slot_count]> = Box.of([[]; slot_count]),
  in_use: u64 = 0,
  far: FarFuture = FarFuture.new(),
  sorter: Sorter = Sorter.new(),
}

pub fn Timeline.new() -> Timeline { Timeline {} }

pub fn Timeline.is_empty(self) -> Bool { @next == @due.size and @in_use == 0 and @far.is_empty() }

// Adds a task that's due `delay` after `now`.
pub inline fn Timeline.add(edit self, delay: Size, entry: Entry) {
  if 0 < delay < slot_count { @add_to_slot(delay, entry) } else { @add_off_wheel(delay, entry) }
}

inline fn Timeline.add_to_slot(edit self, delay: Size, entry: Entry) {
  require delay < slot_count

  @slots[(slot_of(@now) + delay) % slot_count].push(entry)
  @in_use |= u64(1) << delay
}

fn slot_of(clock: LogicalTime) -> Int { Int(u64.wrap(clock) % slot_count) }

fn Timeline.add_off_wheel(edit self, delay: Size, entry: Entry) {
  if delay > 0 {
    @far.add(@now + delay, entry)
  } else if @next < @due.size and is_elder(entry, @due[@due.size - 1]) {
    @latecomers.push(entry, is_elder)
  } else {
    @add_to_slot(0, entry)
  }
}

// Returns the task with the earliest stamp, and moves `now` on to its clock.
pub inline fn Timeline.first(edit self) -> Entry? {
  if @next == @due.size and not @refill() { return none }
  if @is_latecomer_first() { @latecomers.peek() } else { @due[@next] }
}

// Removes the entry that `first` has just returned.
pub inline fn Timeline.remove_first(edit self) {
  require @next < @due.size

  if @is_latecomer_first() { @latecomers.pop(is_elder) } else { @next += 1 }
}

// Removes the tasks with the earliest clock and puts them in `due`, eldest first. Moves `now` on to
// that clock, or returns false if there are no tasks.
pub inline fn Timeline.take_due(edit self, edit due: List<Entry>) -> Bool {
  if @next == @due.size { return @advance(edit due) }

  due.clear()
  while @next < @due.size and @first() is some(entry) {
    due.push(entry)
    @remove_first()
  }

  true
}

// Puts back what `take_due` has just given, apart from the first `done`.
pub fn Timeline.put_back(edit self, take due: List<Entry>, done: Size) {
  require done <= due.size, @next == @due.size

  @due = due
  @next = done
}

// Some of the entries that will soon be first, so that their tasks can be prefetched.
pub inline fn Timeline.upcoming(self) -> [Entry] { @due[@next..] }

inline fn Timeline.is_latecomer_first(self) -> Bool {
  @latecomers.peek() is some(latecomer) and is_elder(latecomer, @due[@next])
}

fn Timeline.refill(edit self) -> Bool {
  var due = @due.take()
  due.clear()
  has_tasks = @advance(edit due)
  @due = due
  @next = 0
  has_tasks
}

inline fn Timeline.advance(edit self, edit due: List<Entry>) -> Bool {
  delay = @in_use.trailing_zeros()
  if not @far.is_empty() and (@in_use == 0 or @far.earliest() <= @now + delay) {
    @in_use = if @in_use == 0 { 0 } else { @in_use >> Int(@far.earliest() - @now) }
    @now = @far.earliest()
    @far.take_earliest(edit @slots[slot_of(@now)])
  } else if @in_use == 0 {
    return false
  } else {
    @in_use >>= delay
    @now += delay
  }

  @in_use &= ~1
  @sorter.sort(edit @slots[slot_of(@now)], edit due)
  true
}
