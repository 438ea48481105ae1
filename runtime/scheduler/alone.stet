// Runs steps on a worker that has the scheduler to itself.
//
// They run *in place*: one at a time and in the order of their stamps, so no lock needs a line and
// each value is used where it is in the table.

part of scheduler

// Runs steps on this worker. It goes on while `next_slice`, which is told the run's progress,
// allows the next step.
//
// Those that have been admitted come first. The rest run one at a time and in the order of their
// stamps. That needs no lines, and each value is used where it is.
pub fn Scheduler.run_alone(
  edit self,
  next_slice: fn(Progress) -> Slice?,
  first_value: pure fn(Int) -> V,
  run_step: pure fn(take T, edit Step<T, V>) -> Request<T>?,
) {
  require @batches_out == 0
  proved require @taken.size == 0
  claim @taken.size == 0

  if not @run_admitted(next_slice, first_value, run_step) { return }

  var step = Step<T, V>.blank(), due = List<Entry>(), done: Size = 0
  @trade_tables(edit step)
  while next_slice(@progress()) is some(slice) {
    // So the first that was taken may always run, even if it has just stopped being held back.
    invariant @has_taken_the_earliest()
    invariant done <= due.size and @taken == due[done..]

    // Tasks often reach their long steps together, and the other workers are only woken at a pause.
    // So there's one after the first step of a crowded tick.
    stride = @stride(slice)
    var steps_left = stride
    is_large = @tasks.items.size + step.lock_count() > cached_items
    while steps_left > 0 {
      invariant done <= due.size and @taken == due[done..] and @has_taken_the_earliest()

      if done == due.size {
        if not @timeline.take_due(edit due) { break }
        done = 0
        @taken = proof_only(due)
        if 2 * due.size >= stride { steps_left = 1 }
      }

      if @tasks.items[due[done].seat].ask.work > slice.max_work { break }
      if is_large { @prefetch_in_place(due[done..], step) }
      if @serve_in_place(edit due[done], edit step, first_value, run_step) is :used_up { done += 1 }
      steps_left -= 1
    }

    if steps_left > 0 { break }
  }

  if done < due.size { @timeline.put_back(due, done) }
  @taken = proof_only([])
  @trade_tables(edit step)
}

// How many steps to run before the next pause. The pauses are closer for fewer tasks.
inline fn Scheduler.stride(self, slice: Slice) -> Int {
  min(slice.steps, max((@tasks.count() - @held_back_count) / 2, slice.min_steps))
}

// Empties the lines, by running batches on this worker. Returns false if `next_slice` stops it
// first.
fn Scheduler.run_admitted(
  edit self,
  next_slice: fn(Progress) -> Slice?,
  first_value: pure fn(Int) -> V,
  run_step: pure fn(take T, edit Step<T, V>) -> Request<T>?,
) -> Bool {
  claim @taken == old @taken

  var batch = Batch<T, V> {}
  while not @ready.is_empty() {
    slice = next_slice(@progress()) else return false
    var steps_left = @stride(slice)
    while steps_left > 0 and not @ready.is_empty() {
      batch.work = 0
      while batch.grants.size < min(steps_left, max_batch_size)
          and @ready.first()?.ask.work is some(work)
          and work <= slice.max_work {
        batch.work += work
        @take_ready(edit batch)
      }

      if batch.grants.is_empty() { return false }
      steps_left -= batch.grants.size
      @send_off(edit batch)
      batch.run(first_value, run_step)
      @finish(edit batch)
    }
  }

  true
}

spec fn Scheduler.has_taken_the_earliest(self) -> Bool {
  is_eldest_first(@taken) and every entry in @taken { @timeline.has_none_before(entry) }
}

proof fn Scheduler.first_taken_is_earliest(self) {
  require @taken.size > 0, @has_taken_the_earliest()
  claim is_earliest(@tasks, Stamp { clock: @timeline.now, task: @taken[0].task() })
  claim every entry in @taken { entry.spawned_by <= @step_count }

  prove every entry in @taken { is_booked(@tasks, Timed { clock: @timeline.now, entry }) }
  prove every seat, task in @tasks.items {
    entry = Entry.of(task.stamp.task, Seat(seat))
    if has_entry(@tasks, seat) {
      @timeline.count(Timed { clock: task.stamp.clock, entry }) > 0
        or (task.stamp.clock == @timeline.now and @taken.has(entry))
    }
  }
}

// Trades tables with a step that runs in place. It panics if any lock is held or waited for.
fn Scheduler.trade_tables(edit self, edit step: Step<T, V>) {
  claim @taken == old @taken

  step.swap_table(edit @locks)
  proof locks.nobody_holds_an_idle_table(old @locks)
}

// What has become of the first of the entries that were taken.
type Served =
  | used_up      // Its task has gone back in the timeline, has been held back or has finished.
  | still_first  // A step declared no work, so it now stands for the task that goes next.

// The entries that are then left, of those that had been taken.
spec fn Served.leaves(self, before: [Entry], first: Entry) -> [Entry] {
  require before.size > 0

  if self is :used_up { before[1..] } else { [first] + before[1..] }
}

// Does for a worker that's alone what `admit_first` does for shared steps.
inline fn Scheduler.serve_in_place(
  edit self,
  edit first: Entry,
  edit step: Step<T, V>,
  first_value: pure fn(Int) -> V,
  run_step: pure fn(take T, edit Step<T, V>) -> Request<T>?,
) -> Served {
  proved require @taken.size > 0, @taken[0] == first, @has_taken_the_earliest()
  claim @has_taken_the_earliest() and @taken == result.leaves(old @taken, first)

  if @tasks.items[first.seat].status is not :idle { panic("a task's steps overlapped") }
  if @tasks.items[first.seat].ask.state is none {
    @free_seat(first)
    return :used_up
  }

  wait = if @tasks.items[first.seat].ask.waits { @check_wait(first) } else { Wait.over }
  if wait is :undecided { panic("a step was under way while another ran in place") }
  if wait is not :over {
    @put_off(first, wait)
    return :used_up
  }

  @run_in_place(edit first, edit step, first_value, run_step)
}

// Runs the step that's first.
inline fn Scheduler.run_in_place(
  edit self,
  edit first: Entry,
  edit step: Step<T, V>,
  first_value: pure fn(Int) -> V,
  run_step: pure fn(take T, edit Step<T, V>) -> Request<T>?,
) -> Served {
  proved require @is_next(first), @has_taken_the_earliest(), @is_done_waiting(first.seat)
  claim @has_taken_the_earliest() and @taken == result.leaves(old @taken, first)

  // Unless it has finished, the task's clock moves on by the work that it declared.
  spec seat = (old first).seat
  spec asked = (old @tasks).items[seat]
  claim if @tasks.is_taken(seat) { has_moved_on(asked, @tasks.items[seat]) }

  entry = copy first
  stamp = Stamp { clock: @timeline.now, task: entry.task() }
  proof @first_taken_is_earliest()
  @check_order(stamp)
  edit ask = @tasks.items[entry.seat].ask
  work = copy ask.work
  @step_count += 1
  @work_count += work
  step.begin(entry.seat, @step_count, stamp, work)
  if ask.waits { step.results = @families.take_results(entry.seat) }
  step.hold_in_place(ask.locks, first_value)
  reply = run_step(ask.take_state(), edit step)
  is_finished = reply is none
  step.end(goes_on: not is_finished)
  if take reply is some(request) { ask.set(request) }
  if not step.children.is_empty() { @add_children(edit step, since: @step_count) }

  // The step has left its task first. Without this, the proof needs a long search.
  prove @is_next(first)
  if is_finished {
    give_results(edit @families, edit step)
    return @end_in_place(edit first, stamp.clock + work)
  }

  if work == 0 { return :still_first }
  next_stamp = stamp.after(work)
  book(edit @timeline, next_stamp, entry.seat)
  @tasks.items[entry.seat].stamp = proof_only(next_stamp)
  @taken = proof_only(@taken[1..])
  :used_up
}

// Ends the task that's first. If that ends a wait at once, `first` becomes the waiting task's
// entry.
inline fn Scheduler.end_in_place(edit self, edit first: Entry, end: LogicalTime) -> Served {
  proved require @is_next(first), @has_taken_the_earliest()
  proved require has_finished(@tasks.items[first.seat]), end >= @timeline.now
  claim @has_taken_the_earliest() and @taken == result.leaves(old @taken, first)
  claim not @tasks.is_taken((old first).seat)

  recalled = @families.start_step(first.seat, end)
  @end_task(first.seat, end)
  @free_seat(first)
  guardian = recalled else return :used_up
  if guardian.clock > @timeline.now {
    @recall(guardian)
    return :used_up
  }

  if not is_elder(guardian.entry, first) { panic("a task waited for its elder") }
  first = guardian.entry
  @recall(guardian, runs_next: true)
  :still_first
}
