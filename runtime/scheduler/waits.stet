// Keeps a request that waits from being admitted until its task's descendants have all ended.
//
// While one of them is sure to have another step, the task is *held back*, out of the timeline.
// It's recalled as soon as the steps under way might be their last, and not when that's known, so
// that no later request can be admitted ahead of it meanwhile.

part of scheduler

// Says that if this task's request waits, then all of its descendants have ended.
spec fn Scheduler.is_done_waiting(self, seat: Seat) -> Bool {
  seat < @tasks.items.size
    and if @tasks.items[seat].ask is Ask { state: some(_), waits: true, .. } {
      @families.has_no_descendants(seat)
    }
}

inline fn Scheduler.check_wait(edit self, first: Entry) -> Wait {
  claim identical(self, Scheduler { ..old self, families: @families })
  claim if result is :over { @families.has_no_descendants(first.seat) }
  claim if result is :until(clock) { clock > @timeline.now }

  if not @families.is_counting { start_counting(edit @families, @tasks.items, @timeline) }
  @families.check_wait(Timed { clock: @timeline.now, entry: first })
}

fn start_counting<T: Owned>(edit families: Families<T>, tasks: [Task<T>], timeline: Timeline) {
  families.start_counting()

  // A running task's entry is at the end of its step.
  timeline.each(timed => if tasks[timed.entry.seat].status is not :idle {
    _ = families.start_step(timed.entry.seat, timed.clock)
  })
}

fn Scheduler.put_off_first(edit self, first: Entry, wait: Wait) {
  proved require @taken.size == 0, @timeline.front() == first, @is_due(first)
  claim @taken.size == 0 and @steps_out == old @steps_out and @ready.size == old @ready.size

  @timeline.remove_first()
  put_off(edit @tasks.items[first.seat], edit @timeline, first, wait)
  @held_back_count += Int(wait is not :until(_))
}

// Returns true if the task that's first has to wait, and so has been put off.
inline fn Scheduler.put_off_in_place(edit self, first: Entry) -> Bool {
  proved require @taken.size > 0, @taken[0] == first, @has_taken_the_earliest()
  claim @has_taken_the_earliest() and @taken == if result { (old @taken)[1..] } else { old @taken }
  claim result or @is_done_waiting(first.seat)

  prove is_booked(@tasks, Timed { clock: @timeline.now, entry: first })
  if not @tasks.items[first.seat].ask.waits or @tasks.items[first.seat].ask.state is none {
    return false
  }

  if @tasks.items[first.seat].status is not :idle { panic("a task's steps overlapped") }
  wait = @check_wait(first)
  if wait is :over { return false }
  if wait is :undecided { panic("a step was under way while another ran in place") }

  put_off(edit @tasks.items[first.seat], edit @timeline, first, wait)
  @held_back_count += Int(wait is not :until(_))
  @taken = proof_only(@taken[1..])
  true
}

// For a task whose wait isn't over, and whose entry has just been taken. It's held back unless it's
// known how long it has to wait at least.
inline fn put_off<T: Owned>(edit task: Task<T>, edit timeline: Timeline, entry: Entry, wait: Wait) {
  if wait is :until(clock) {
    stamp = Stamp { clock, task: entry.task() }
    book(edit timeline, stamp, entry.seat)
    task.stamp = proof_only(stamp)
  } else {
    task.status = :held_back
  }
}

// Puts a task that was held back in the timeline again.
fn Scheduler.recall(edit self, guardian: Timed) {
  claim @taken == old @taken and @steps_out == old @steps_out and @ready.size == old @ready.size
  claim @timeline.now == old @timeline.now
  claim if guardian.clock > @timeline.now {
    every entry: Entry {
      if (old @timeline).has_none_before(entry) { @timeline.has_none_before(entry) }
    }
  }

  claim every seat in 0..old @tasks.items.size {
    @tasks.is_taken(seat) == (old @tasks).is_taken(seat)
  }

  stamp = Stamp { clock: guardian.clock, task: guardian.entry.task() }
  stop_holding_back(edit @tasks.items[guardian.entry.seat], stamp, @step_count, edit @last_admitted)
  @held_back_count -= 1
  book(edit @timeline, stamp, guardian.entry.seat)
}

inline fn stop_holding_back<T: Owned>(
  edit task: Task<T>,
  stamp: Stamp,
  step_count: Int,
  edit last_admitted: Stamp,
) {
  if task.status is not :held_back or stamp.task.spawned_by > step_count {
    panic("a task was recalled that wasn't held back")
  }

  task.status = :idle
  task.stamp = proof_only(stamp)

  // If its last descendant declared no work, it follows that step although it's the elder.
  if stamp.is_before(last_admitted) { last_admitted = stamp }
}
