// Keeps a request that waits from being admitted until its task's descendants have all ended.
//
// While one of them is sure to have another step, the task is *held back*, out of the timeline.
// It's recalled as soon as the steps under way might be their last, and not when that's known, so
// that no later request can be admitted ahead of it meanwhile.

part of scheduler

// Says that if this task's request waits, then all of its descendants have ended.
spec fn Scheduler.is_done_waiting(self, seat: Seat) -> Bool {
  seat < @tasks.items.size
    and if @tasks.items[seat].ask is Ask { state: some(_), waits: true, .. } {
      @families.has_no_descendants(seat)
    }
}

inline fn Scheduler.check_wait(edit self, first: Entry) -> Wait {
  claim identical(self, Scheduler { ..old self, families: @families })
  claim if result is :over { @families.has_no_descendants(first.seat) }
  claim if result is :until(clock) { clock > @timeline.now }

  if not @families.is_counting { start_counting(edit @families, @tasks.items, @timeline) }
  @families.check_wait(Timed { clock: @timeline.now, entry: first })
}

fn start_counting<T: Owned>(edit families: Families<T>, tasks: [Task<T>], timeline: Timeline) {
  families.start_counting()

  // A running task's entry is at the end of its step.
  timeline.each(timed => if tasks[timed.entry.seat].status is not :idle {
    _ = families.start_step(timed.entry.seat, timed.clock)
  })
}

// For a task whose wait isn't over. It's held back unless it's known how long it has to wait at
// least.
inline fn Scheduler.put_off(edit self, first: Entry, wait: Wait) {
  proved require @is_next(first), if wait is :until(clock) { clock > @timeline.now }
  claim @taken == (old @taken)[1..] and puts_none_ahead(old @timeline, @timeline)
  claim @steps_out == old @steps_out and @ready.size == old @ready.size

  edit task = @tasks.items[first.seat]
  if wait is :until(clock) {
    stamp = Stamp { clock, task: first.task() }
    book(edit @timeline, stamp, first.seat)
    task.stamp = proof_only(stamp)
  } else {
    task.status = :held_back
    @held_back_count += 1
  }

  @taken = proof_only(@taken[1..])
}

// Says that no task has been put ahead of any that's due now.
spec fn puts_none_ahead(before: Timeline, after: Timeline) -> Bool {
  after.now == before.now and every entry: Entry {
    if before.has_none_before(entry) { after.has_none_before(entry) }
  }
}

// Stops holding a task back. Its entry goes back in the timeline, unless the caller keeps it to run
// next.
fn Scheduler.recall(edit self, guardian: Timed, runs_next: Bool = false) {
  proved require if runs_next { guardian.clock == @timeline.now }
  claim @taken == if runs_next { [guardian.entry] + old @taken } else { old @taken }
  claim @steps_out == old @steps_out and @ready.size == old @ready.size
  claim @timeline.now == old @timeline.now
  claim if runs_next or guardian.clock > @timeline.now { puts_none_ahead(old @timeline, @timeline) }
  claim every seat in 0..old @tasks.items.size {
    @tasks.is_taken(seat) == (old @tasks).is_taken(seat)
  }

  stamp = Stamp { clock: guardian.clock, task: guardian.entry.task() }
  edit task = @tasks.items[guardian.entry.seat]
  if task.status is not :held_back or stamp.task.spawned_by > @step_count {
    panic("a task was recalled that wasn't held back")
  }

  task.status = :idle
  task.stamp = proof_only(stamp)
  @held_back_count -= 1

  // If its last descendant declared no work, it follows that step although it's the elder.
  if stamp.is_before(@last_admitted) { @last_admitted = stamp }
  if runs_next {
    @taken = proof_only([guardian.entry] + @taken)
  } else {
    book(edit @timeline, stamp, guardian.entry.seat)
  }
}
