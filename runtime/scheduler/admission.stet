// Admits shared steps, and passes their locks down the lines.
//
// If the first task in the timeline has a request, then no task can make an earlier one, so that
// request joins the line for each of its locks. If the first task is still busy with a step, its
// next request might be the earliest, so admission waits for it.
//
// Every line is therefore in the order of the stamps, however the workers are timed. This also
// rules out a deadlock, since the earliest step that hasn't ended is at the front of all its lines.

part of scheduler

// Returns false if the timeline is empty, or has to wait for the task that's first.
inline fn Scheduler.admit_first(edit self, edit batch: Batch<T, V>) -> Bool {
  proved require @taken.size == 0
  claim @taken.size == 0
  claim hands_over(old self, self, old batch.grants.size, batch.grants.size)
  claim if not result and @ready.size + @steps_out == 0 { @has_no_work() }

  is_new_tick = @timeline.upcoming().is_empty()
  first = @timeline.first() else {
    proof @every_task_is_booked()
    @check_none_held_back()
    return false
  }

  if is_new_tick { @prefetch_batch() }
  seat = first.seat
  if @tasks.items[seat].status is not :idle {
    proof if @ready.size + @steps_out == 0 { @somebody_can_run(seat) }
    return false
  }

  if @tasks.items[seat].ask.state is none {
    @take_first(first)
    @free_seat(first)
    return true
  }

  wait = if @tasks.items[seat].ask.waits { @check_wait(first) } else { Wait.over }
  if wait is :undecided {
    if @ready.size + @steps_out == 0 { panic("a task waited for a step that isn't under way") }
    return false
  }

  if wait is not :over {
    @take_first(first)
    @put_off(first, wait)
    return true
  }

  proof @every_task_is_booked()
  end = @timeline.now + @tasks.items[seat].ask.work
  @admit(first, edit batch)
  if @families.start_step(seat, end) is some(guardian) { @recall(guardian) }
  true
}

inline fn Scheduler.take_first(edit self, first: Entry) {
  proved require @taken.size == 0, @timeline.front() == first, @is_due(first)
  claim @taken == [first] and @timeline.now == old @timeline.now
  claim identical(self, Scheduler { ..old self, timeline: @timeline, taken: @taken })

  @timeline.remove_first()
  @taken = proof_only([first])
}

// Says that the steps which went into a batch were counted, and that it's filled before `ready` is.
spec fn hands_over<T: Owned, V: Owned>(
  before: Scheduler<T, V>,
  after: Scheduler<T, V>,
  size_before: Int,
  size: Int,
) -> Bool {
  size >= size_before
    and after.steps_out == before.steps_out + size - size_before
    and (after.ready.size == before.ready.size or size > 0)
}

// A step that's set aside waits for an earlier one, so following those leads to one that can run.
proof fn Scheduler.somebody_can_run(self, seat: Seat) {
  require seat < @tasks.items.size, @tasks.items[seat].status is :blocked(_) | :busy(_)
  decreases max(@tasks.items[seat].last_step, 0)
  claim @ready.size + @steps_out > 0

  if @tasks.items[seat].status is :blocked(_) {
    ahead = @locks.ahead_of(seat)
    locks.each_ticket_is_counted(@locks)
    @somebody_can_run(ahead.seat)
  }
}

// Puts a request in line for its locks, and moves its task's clock on.
inline fn Scheduler.admit(edit self, first: Entry, edit batch: Batch<T, V>) {
  spec asked = (old @tasks).items[first.seat]
  proved require @taken.size == 0, @timeline.front() == first
  proved require is_booked(@tasks, Timed { clock: @timeline.now, entry: first }),
    asked.status is :idle
  proved require is_earliest(@tasks, asked.stamp), @is_done_waiting(first.seat)

  claim @taken.size == 0 and @step_count == old @step_count + 1 and @last_admitted == asked.stamp
  claim has_moved_on(asked, @tasks.items[first.seat])
  claim locks.has_joined(old @locks, @locks, asked.ask.locks.list(), Ticket {
    seat: first.seat,
    step: @step_count,
  })

  // It goes to a worker if all of its locks are free, and is set aside if any isn't.
  claim (@tasks.items[first.seat].status is :busy(_))
    == (old @locks).are_free(asked.ask.locks.list())

  // Either way, its grant has the request as it was made, and the step's number and stamp.
  claim @latest_grant(first.seat, batch.grants[old batch.grants.size..]) is some(grant)
    and identical(grant, Grant {
      seat: first.seat,
      number: @step_count,
      stamp: asked.stamp,
      ask: asked.ask,
    })

  claim hands_over(old self, self, old batch.grants.size, batch.grants.size)

  seat = first.seat
  stamp = Stamp { clock: @timeline.now, task: first.task() }
  @check_order(stamp)
  proof locks.each_ticket_is_counted(@locks)
  prove has_right_status(@tasks, @blocked, @locks, seat)
  @timeline.remove_first()
  @step_count += 1
  edit task = @tasks.items[seat]
  next_stamp = stamp.after(task.ask.work)
  book(edit @timeline, next_stamp, seat)
  task.stamp = proof_only(next_stamp)
  task.last_step = proof_only(@step_count)
  loans_before = batch.loans.size
  locks_missing = @locks.join_all(task.ask.locks, seat, @step_count, edit batch.loans)
  grant = Grant { seat, number: @step_count, stamp, ask: replace(edit task.ask, Ask.blank()) }
  if locks_missing > 0 {
    batch.loans.truncate(loans_before)
    @backlog += backlog_of(grant.ask.locks.size())
    task.status = :blocked(@blocked.add(Blocked { grant, locks_missing }))

    // Only this task's status has changed, so the counts are as they were.
    proof blocking_keeps_counts((old @tasks).items, @tasks.items, seat)

    // Its own status is right, and so is every other's, as it was before.
    prove has_right_status(@tasks, @blocked, @locks, seat)
    prove every other: Seat { has_right_status(@tasks, @blocked, @locks, other) } by {
      prove has_right_status(old @tasks, old @blocked, old @locks, other)
      cases other == seat
    }

    return
  }

  task.status = :busy(u32(grant.ask.locks.size()))
  @ready_work += grant.ask.work
  if batch.grants.size < max_batch_size {
    @steps_out += 1
    batch.grants.push(grant)
  } else {
    batch.loans.truncate(loans_before)
    @ready.push_back(grant)
  }
}

proof fn blocking_keeps_counts<T: Owned>(before: [Task<T>], after: [Task<T>], seat: Seat) {
  require seat < before.size,
    seat < after.size,
    identical(after, before.with_item_at(seat, after[seat]))
  require before[seat].status is :idle, after[seat].status is :blocked(_)
  claim after.count(task => task.status is :busy(_))
    == before.count(task => task.status is :busy(_))
  claim after.count(task => task.status is :held_back)
    == before.count(task => task.status is :held_back)
}

// Finds the grant of a task that has just been admitted. `batched` is what went into the batch.
spec fn Scheduler.latest_grant(self, seat: Seat, batched: [Grant<T>]) -> Grant<T>? {
  if @tasks.items.get(seat)?.status is some(:blocked(index)) {
    return (try @blocked.items.get(index)).grant
  }

  batched.last() else @ready.items().last()
}

// Takes a lock back from a step that has ended, and gives it to the next in line.
inline fn Scheduler.pass_on(edit self, loan: Loan, take value: V?) {
  claim @taken == old @taken
    and locks.keeps_other_values((old @locks).locks, @locks.locks, loan.place)
  claim identical(@locks.locks[loan.place].value, old value)

  // A lock that has been dropped is gone, or else dates from the step that's next in line.
  claim if old value is none {
    match @locks.line_at(loan.place) {
      [] => @locks.locks[loan.place].is_vacant()
      [next, ..] => @locks.locks[loan.place].first_step == next.step
    }
  } else {
    locks.is_same_lock((old @locks).locks[loan.place], @locks.locks[loan.place])
  }

  :busy(count) = @tasks.items[loan.seat].status else panic("a step ended that wasn't under way")
  @tasks.items[loan.seat].status = :busy(count - 1)
  is_dropped = value is none
  seat = @locks.release(loan.place, loan.seat, value) else return
  prove has_right_status(old @tasks, old @blocked, old @locks, seat)
  :blocked(index) =
    @tasks.items[seat].status else panic("a lock went to a task that wasn't waiting")
  edit blocked = @blocked.items[index]
  if is_dropped {
    @locks.renew(loan.place, blocked.grant?.number else panic("a step was granted twice"))
  }

  blocked.locks_missing -= 1
  if blocked.locks_missing > 0 { return }

  grant = blocked.grant.take() else panic("a step was granted twice")
  @tasks.items[seat].status = :busy(u32(grant.ask.locks.size()))
  @backlog -= backlog_of(grant.ask.locks.size())
  @ready_work += grant.ask.work
  @ready.push_back(grant)
  @blocked.free(index)
}

// A step that's ready or running is at the front of every line that it's in, so no other has any
// of its locks.
pub proof fn Scheduler.no_lock_is_held_twice(self) {
  claim every line in @locks.lines {
    every at, ticket in line { at == 0 or @tasks.items[ticket.seat].status is :blocked(_) }
  } by {
    locks.each_ticket_is_counted(@locks)
  }
}
