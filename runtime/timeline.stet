// A priority queue of tasks by their stamps, for a time that only moves forward.
//
// It's a wheel, with a slot for each of the next 64 ticks of the clock. Tasks wait there unsorted,
// and are put in order when their tick comes.

import ./entries { Entry, Sorter, is_elder, is_eldest_first }
import ./far_future { FarFuture, Timed }
import ./ranks { with_bit }
import ./stamps { LogicalTime }

const slot_count = 64

// What's left of a tick that has been begun is taken in parts of this size. A worker that's alone
// may only run a few steps before it puts the rest back.
const max_part = 128

type Wheel = [List<Entry>; slot_count]

pub type Timeline {
  // The clock of the entry that `first` last returned.
  pub readonly now: LogicalTime = 0,

  // The tasks that are due now are in `due`, in order, from `next` on. One that's added after the
  // sort waits in `latecomers` if it belongs among them, and otherwise in the present's slot.
  due: List<Entry> = [],
  next: Size = 0,
  latecomers: Heap<Entry> = Heap(),

  // Bit n of `in_use` is set if the slot for `now + n` has tasks.
  slots: Box<Wheel> = Box.of([[]; slot_count]),
  in_use: u64 = 0,
  far: FarFuture = FarFuture.new(),
  sorter: Sorter = Sorter.new(),
}
  claim 0 <= @far.last_taken <= @now
  claim every task: Timed {
    if @far.count(task) > 0 { task.clock > @now }
  }
  claim are_marked(@slots.value, @now, @in_use)
  claim @next <= @due.size and is_eldest_first(@due)
  claim is_heap(@latecomers.items(), is_elder)
  claim every entry in @latecomers.items() {
    @next < @due.size and is_elder(entry, @due[@due.size - 1])
  }
  claim if @next < @due.size {
    every entry in @slots[slot_of(@now)] { not is_elder(entry, @due[@due.size - 1]) }
  }

// How many times this task is in the timeline, with this clock.
pub spec fn Timeline.count(self, task: Timed) -> Int {
  claim result >= 0

  sorted = if task.clock == @now {
    @due[@next..].count_of(task.entry) + @latecomers.items().count_of(task.entry)
  } else {
    0
  }

  sorted + count_in(@slots.value, @now, task) + @far.count(task)
}

// Says that no task in the timeline has an earlier stamp than this entry would have now.
pub spec fn Timeline.has_none_before(self, entry: Entry) -> Bool {
  every task: Timed {
    if @count(task) > 0 {
      task.clock > @now or (task.clock == @now and not is_elder(task.entry, entry))
    }
  }
}

// The entry that `first` has just returned, if it hasn't been removed.
pub spec fn Timeline.front(self) -> Entry? {
  if @next >= @due.size { return none }
  late = @latecomers.items()
  if late.size > 0 and is_elder(late[0], @due[@next]) { late[0] } else { @due[@next] }
}

pub spec fn Timeline.has_same_tasks(self, other: Timeline) -> Bool {
  every task: Timed { @count(task) == other.count(task) }
}

pub spec fn Timeline.has_no_tasks(self) -> Bool {
  every task: Timed { @count(task) == 0 }
}

// Says that every slot's clock fits in a LogicalTime, as it does for at least 2^70 steps.
pub spec fn Timeline.is_in_range(self) -> Bool { @now <= LogicalTime.max_value() - slot_count }

pub fn Timeline.new(now: LogicalTime = 0) -> Timeline {
  require now >= 0
  claim result.now == now and result.has_no_tasks()

  Timeline { now }
}

pub fn Timeline.is_empty(self) -> Bool {
  claim if result { @has_no_tasks() }
  claim if @has_no_tasks() and @is_in_range() { result }

  proof if @next < @due.size { @front_is_earliest() }
  proof if @in_use != 0 and @is_in_range() { @a_marked_slot_has_a_task() }
  @next == @due.size and @in_use == 0 and @far.is_empty()
}

// Visits every task, in no particular order.
pub fn Timeline.each(self, visit: fn(Timed)) {
  for entry in @due[@next..] { visit(Timed { clock: @now, entry }) }
  for entry in @latecomers.unordered() { visit(Timed { clock: @now, entry }) }
  for delay in 0..slot_count {
    for entry in @slots[slot_of(@now + delay)] { visit(Timed { clock: @now + delay, entry }) }
  }

  @far.each(visit)
}

// Adds a task that's due `delay` after `now`.
pub inline fn Timeline.add(edit self, delay: Size, entry: Entry) {
  claim @now == old @now and (@front() is none) == ((old self).front() is none)
  claim every task: Timed {
    @count(task) == (old self).count(task) + Int(task.clock == @now + delay and task.entry == entry)
  }

  if 0 < delay < slot_count { @add_to_slot(delay, entry) } else { @add_off_wheel(delay, entry) }
}

inline fn Timeline.add_to_slot(edit self, delay: Size, entry: Entry) {
  require delay < slot_count
  proved require delay > 0 or @next == @due.size or not is_elder(entry, @due[@due.size - 1])
  claim @now == old @now and @next == old @next and @due == old @due
  claim every task: Timed {
    @count(task) == (old self).count(task) + Int(task.clock == @now + delay and task.entry == entry)
  }

  @slots[(slot_of(@now) + delay) % slot_count].push(entry)
  @in_use = with_bit(@in_use, delay)
}

fn slot_of(clock: LogicalTime) -> Int {
  claim if clock >= 0 { result == clock % slot_count }

  Int(u64.wrap(clock) % slot_count)
}

fn Timeline.add_off_wheel(edit self, delay: Size, entry: Entry) {
  claim @now == old @now and @next == old @next and @due == old @due
  claim every task: Timed {
    @count(task) == (old self).count(task) + Int(task.clock == @now + delay and task.entry == entry)
  }

  if delay > 0 {
    @far.add(@now + delay, entry)
  } else if @next < @due.size and is_elder(entry, @due[@due.size - 1]) {
    @latecomers.push(entry, is_elder)
  } else {
    @add_to_slot(0, entry)
  }
}

// Returns the task with the earliest stamp, and moves `now` on to its clock.
pub inline fn Timeline.first(edit self) -> Entry? {
  claim @has_same_tasks(old self) and @now >= old @now and result == @front()
  claim if result is some(entry) {
    @count(Timed { clock: @now, entry }) > 0 and @has_none_before(entry)
  } else {
    @has_no_tasks()
  }

  if @next == @due.size and not @refill() { return none }
  proof @front_is_earliest()
  @peek()
}

inline fn Timeline.peek(self) -> Entry {
  claim @front() == result

  if @is_latecomer_first() and @latecomers.peek() is some(latecomer) {
    latecomer
  } else {
    @due[@next]
  }
}

// Removes the entry that `first` has just returned.
pub inline fn Timeline.remove_first(edit self) {
  require @next < @due.size
  claim @now == old @now
  claim every task: Timed {
    @count(task)
      == (old self).count(task) - Int(task.clock == @now and (old self).front() == task.entry)
  }

  if @is_latecomer_first() { @latecomers.pop(is_elder) } else { @next += 1 }
}

// Removes the next few tasks, which have one clock, and puts them in `due`, eldest first. Moves
// `now` on to that clock, or returns false if there are no tasks.
pub inline fn Timeline.take_due(edit self, edit due: List<Entry>) -> Bool {
  claim @now >= old @now
  claim if result {
    @gave(old self, due)
  } else {
    (old self).has_no_tasks() and @has_no_tasks() and due == old due
  }

  if @next == @due.size { return @advance(edit due) }

  due.clear()
  while @next < @due.size and due.size < max_part {
    invariant @now == old @now and (due.size > 0 or @next < @due.size) and is_eldest_first(due)
    invariant @lacks(old self, due) and every entry in due { @has_none_before(entry) }

    proof @front_is_earliest()
    due.push(@peek())
    @remove_first()
  }

  true
}

// Says that `due` has the earliest tasks of `before`, in order, and that this has the rest.
pub spec fn Timeline.gave(self, before: Timeline, due: [Entry]) -> Bool {
  due.size > 0
    and is_eldest_first(due)
    and @lacks(before, due)
    and every entry in due { @has_none_before(entry) }
}

// Says that `other` has the same tasks, and also these, which are due now.
pub spec fn Timeline.lacks(self, other: Timeline, due: [Entry]) -> Bool {
  every task: Timed {
    other.count(task)
      == @count(task) + if task.clock == @now { due.count_of(task.entry) } else { 0 }
  }
}

// Puts back what `take_due` has just given, apart from the first `done`.
pub fn Timeline.put_back(edit self, due: [Entry], done: Size) {
  require done <= due.size
  claim @now == old @now and (old self).lacks(self, due[done..])

  if @next < @due.size { return @add_now(due[done..]) }

  // Those that were added meanwhile may belong among them. They're all sorted together, since any
  // that were left in the slot would have to be gone through again after each turn.
  @slots[slot_of(@now)].extend(due[done..])
  @in_use = without_first_bit(@in_use)
  @sorter.sort(edit @slots[slot_of(@now)], edit @due)
  @next = 0
}

fn Timeline.add_now(edit self, entries: [Entry]) {
  claim @now == old @now and (old self).lacks(self, entries)

  for entry in entries { @add(0, entry) }
}

// Some of the entries that will soon be first, so that their tasks can be prefetched.
pub inline fn Timeline.upcoming(self) -> [Entry] { @due[@next..] }

inline fn Timeline.is_latecomer_first(self) -> Bool {
  @latecomers.peek() is some(latecomer) and is_elder(latecomer, @due[@next])
}

fn Timeline.refill(edit self) -> Bool {
  proved require @next == @due.size
  claim @has_same_tasks(old self) and @now >= old @now
  claim result == (@next < @due.size) and (result or @has_no_tasks())

  var due = @due.take()
  due.clear()
  @next = 0
  has_tasks = @advance(edit due)
  @due = due
  has_tasks
}

inline fn Timeline.advance(edit self, edit due: List<Entry>) -> Bool {
  proved require @next == @due.size
  claim @now >= old @now and @next == old @next and @due == old @due
  claim if result {
    @gave(old self, due)
  } else {
    (old self).has_no_tasks() and @has_no_tasks() and due == old due
  }

  claim @slots[slot_of(@now)].size == 0

  delay = @in_use.trailing_zeros()
  if not @far.is_empty() and (@in_use == 0 or @far.earliest() <= @now + delay) {
    earliest = @far.earliest()
    turned = if @in_use == 0 { 0 } else { @in_use >> Int(earliest - @now) }
    proof turning_skips_empty_slots(@slots.value, @now, @in_use, earliest, turned)
    (@in_use, @now) = (turned, earliest)
    @far.take_earliest(edit @slots[slot_of(@now)])
  } else if @in_use == 0 {
    return false
  } else {
    @in_use >>= delay
    @now += delay
    proof turning_skips_empty_slots(@slots.value, old @now, old @in_use, @now, @in_use)
  }

  prove @slots[slot_of(@now)].size > 0
  prove every task: Timed {
    (old self).count(task) == count_in(@slots.value, @now, task) + @far.count(task)
  }

  @in_use = without_first_bit(@in_use)
  @sorter.sort(edit @slots[slot_of(@now)], edit due)
  true
}

inline fn without_first_bit(word: u64) -> u64 {
  claim every at in 0..64 { has_bit(result, at) == (at > 0 and has_bit(word, at)) }

  word & ~1
}

spec fn count_in(slots: Wheel, now: LogicalTime, task: Timed) -> Int {
  if 0 <= now <= task.clock < now + slot_count {
    slots[task.clock % slot_count].count_of(task.entry)
  } else {
    0
  }
}

spec fn are_marked(slots: Wheel, now: LogicalTime, in_use: u64) -> Bool {
  every slot in 0..slot_count {
    has_bit(in_use, (slot - Int(now % slot_count) + slot_count) % slot_count)
      == (slots[slot].size > 0)
  }
}

proof fn turning_skips_empty_slots(
  slots: Wheel,
  now: LogicalTime,
  in_use: u64,
  later: LogicalTime,
  turned: u64,
) {
  require are_marked(slots, now, in_use), 0 <= now <= later
  require if in_use == 0 {
    turned == 0
  } else {
    later - now <= in_use.trailing_zeros() and turned == in_use >> (later - now)
  }

  claim are_marked(slots, later, turned)
  claim every task: Timed { count_in(slots, later, task) == count_in(slots, now, task) }
}

proof fn Timeline.front_is_earliest(self) {
  require @next < @due.size
  claim @front() is some(entry)
    and @count(Timed { clock: @now, entry }) > 0
    and @has_none_before(entry)

  // `due` is in order, so only the eldest latecomer could be ahead of its next entry.
  heap_root_is_minimum(@latecomers.items(), is_elder)
}

proof fn Timeline.a_marked_slot_has_a_task(self) {
  require @in_use != 0, @is_in_range()
  claim not @has_no_tasks()

  clock = @now + @in_use.trailing_zeros()
  prove @count(Timed { clock, entry: @slots[clock % slot_count][0] }) > 0
}
