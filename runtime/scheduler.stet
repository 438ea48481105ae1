// Decides which steps may run. It only computes, and one worker at a time calls it.
//
// Every task is in one timeline, by its stamp. If the first has a request, then no task can make an
// earlier one, so that request is *admitted*: it joins the line for each of its locks, and the
// task's clock moves on by the work that it declared. If the first task is still busy with a step,
// its next request might be the earliest, so admission waits for it.
//
// Requests are therefore admitted in the order of their stamps, however the workers are timed, and
// every line is in that order. This also rules out a deadlock, since the earliest step that hasn't
// ended is at the front of all its lines.
//
// A request that waits for its task's descendants is only admitted once they've all ended. While
// one of them is sure to have another step, the task is *held back*, out of the timeline. It
// returns as soon as the steps under way might be their last, and not when that's known, so that no
// later request can be admitted ahead of it meanwhile.

import ./entries { Entry, is_elder, is_eldest_first }
import ./families { Families, Wait }
import ./far_future { Timed }
import ./locks { Claim, LockTable, Seat, Ticket }
import ./pace { Reading, Slice }
import ./slots { Slots }
import ./stamps { LogicalTime, Stamp, TaskId }
import ./steps { Ask, Batch, Child, Grant, Request, Step }
import ./timeline { Timeline }

// The most steps that a worker takes at once. It's enough to make a handoff cheap for each step.
const max_batch_size = 32

// A worker that runs alone can keep about this many tasks and locks in its own cache.
const cached_items = 2000

// However few tasks there are, a worker that's alone may run this many steps without a pause.
const min_stride = 8

// It isn't worth going through the timeline to free fewer seats than this.
const min_sweep = 32

// Setting a step aside costs about as much as getting in line for this many more locks.
const set_aside_cost = 4

type Status =
  | idle          // It's asking for a step, or has finished.
  | held_back     // It's waiting for its descendants, and has no entry in the timeline.
  | blocked(u32)  // It's waiting for locks, at this index of `blocked`.
  | busy(u32)     // Its step has this many locks, and is waiting for a worker or running.

// `stamp` is that of its next request, whether or not it has made that yet.
data Task<T: Owned> {
  ask: Ask<T>,
  status: Status = :idle,
  stamp: ProofOnly<Stamp>,
  last_step: ProofOnly<Int> = proof_only(0),
}

data Blocked<T: Owned> { grant: Grant<T>?, locks_missing: Size }

// What a run leaves behind.
pub data Outcome<V: Owned> {
  // The last value of each lock that was asked for, in the order that they were first asked for. A
  // lock that has been dropped only counts from the next step that asked for it.
  values: Map<Int, V>,
  task_count: Int,
  step_count: Int,
}

pub type Scheduler<T: Owned, V: Owned> {
  pub readonly workers: Int where it >= 1,
  tasks: Slots<Task<T>> = Slots.new(),
  timeline: Timeline = Timeline.new(),
  locks: LockTable<V> = LockTable.new(),
  blocked: Slots<Blocked<T>> = Slots.new(),
  // What it has cost to set those steps aside, counted in locks.
  pub readonly backlog: Int = 0,
  families: Families<T> = Families.new(),
  held_back_count: Size = 0,
  finished_count: Size = 0,  // The tasks that have finished, but are still in the timeline.

  // The steps that have all their locks and only need a worker, and the work that they've declared.
  ready: Deque<Grant<T>> = Deque(),
  ready_work: i128 = 0,
  pub readonly batches_out: Size = 0,
  pub readonly steps_out: Size = 0,
  work_out: i128 = 0,
  last_admitted: Stamp = Stamp { clock: 0, task: TaskId { spawned_by: 0, birth_order: 0 } },
  task_count: Int = 0,
  step_count: Int = 0,
  work_count: i128 = 0,
  lent_count: Int = 0,

  // The entries that a worker that's alone has taken from the timeline, and has yet to run.
  pub readonly taken: ProofOnly<List<Entry>> = proof_only([]),
}
  // Each task that isn't held back has exactly one entry, at the stamp of its next request, and
  // there are no others.
  claim every entry: Timed {
    @timeline.count(entry)
        + (if entry.clock == @timeline.now { @taken.count_of(entry.entry) } else { 0 })
      == Int(is_booked(@tasks, entry))
  }
  // The next step's children will be younger than every other task.
  claim @step_count >= 0
  claim every task in @tasks.items { task.stamp.task.spawned_by <= @step_count }
  // A seat is only free if its task has finished, and a place in `blocked` if its step has gone.
  claim @tasks.items.size <= 1 << 32 and @tasks.is_tidy() and @blocked.is_tidy()
  claim every seat, task in @tasks.items { @tasks.is_taken(seat) or has_finished(task) }
  claim every index, blocked in @blocked.items { @blocked.is_taken(index) or blocked.grant is none }
  // A step is set aside for just as long as it lacks a lock, and a task that's idle has none.
  claim every seat: Seat { has_right_status(@tasks, @blocked, @locks, seat) }
  // A step that has all its locks is ready for a worker, or has gone to one.
  claim @tasks.items.count(task => task.status is :busy(_)) == @ready.size + @steps_out
  claim @tasks.items.count(task => task.status is :held_back) == @held_back_count
  // A task's tickets are all for its latest step.
  claim every queue in @locks.queues {
    every ticket in queue {
      ticket.seat < @tasks.items.size and @tasks.items[ticket.seat].last_step == ticket.step
    }
  }
  // So the next step goes behind all that are in a lock's queue.
  claim every queue in @locks.queues {
    every ticket in queue { 0 < ticket.step <= @step_count }
  }

spec fn is_booked<T: Owned>(tasks: Slots<Task<T>>, timed: Timed) -> Bool {
  is_in_turn(tasks, timed.entry.seat) and tasks.items[timed.entry.seat].stamp == stamp_of(timed)
}

spec fn is_in_turn<T: Owned>(tasks: Slots<Task<T>>, seat: Int) -> Bool {
  tasks.is_taken(seat) and tasks.items[seat].status is not :held_back
}

spec fn has_right_status<T: Owned, V: Owned>(
  tasks: Slots<Task<T>>,
  blocked: Slots<Blocked<T>>,
  table: LockTable<V>,
  seat: Seat,
) -> Bool {
  (held, awaited) = (table.held_by(seat), table.awaited_by(seat))
  match if seat < tasks.items.size { tasks.items[seat].status } else { Status.idle } {
    :idle | :held_back => held == 0 and awaited == 0
    :busy(count) => held == count and awaited == 0
    :blocked(index) => blocked.is_taken(index)
      and blocked.items[index].grant is some(grant)
      and grant.seat == seat
      and grant.number == tasks.items[seat].last_step
      and held + awaited == grant.ask.locks.list().size
      and blocked.items[index].locks_missing == awaited
      and awaited > 0
  }
}

// Says that no task is asking for a step, waiting for a lock or running.
pub spec fn Scheduler.has_no_work(self) -> Bool {
  every task in @tasks.items { has_finished(task) }
}

spec fn stamp_of(timed: Timed) -> Stamp { Stamp { clock: timed.clock, task: timed.entry.task() } }

spec fn has_finished<T: Owned>(task: Task<T>) -> Bool {
  task.status is :idle and task.ask.state is none
}

pub fn Scheduler.new(take roots: List<Request<T>>, workers: Int) -> Scheduler<T, V> {
  require workers >= 1
  claim result.taken.size == 0 and result.task_count == old roots.size

  // Each root starts at time 0, and they rank in the order that they were given.
  claim every index, root in old roots { has_root(result.tasks, index, root) }

  var scheduler = Scheduler<T, V> { workers }
  for index, root in take roots {
    task = TaskId { spawned_by: 0, birth_order: u32(index) }
    seat = scheduler.add_task(Stamp { clock: 0, task }, Ask.of(root))
    scheduler.families.add_root(seat)
  }

  scheduler
}

spec fn has_root<T: Owned>(tasks: Slots<Task<T>>, index: Int, root: Request<T>) -> Bool {
  any seat, task in tasks.items {
    tasks.is_taken(seat)
      and task.ask.asks_for(root)
      and task.stamp.clock == 0
      and task.stamp.task.spawned_by == 0
      and task.stamp.task.birth_order == index
  }
}

inline fn Scheduler.add_task(edit self, stamp: Stamp, take ask: Ask<T>) -> Seat {
  proved require stamp.task.spawned_by <= @step_count
  claim keeps_elders_first(old @timeline, @timeline, stamp.task.spawned_by)
  claim keeps_tasks(old @tasks, @tasks) and @task_count == old @task_count + 1
  claim @taken == old @taken and @timeline.now == old @timeline.now
  claim not (old @tasks).is_taken(result)
    and @tasks.is_taken(result)
    and @tasks.items[result].stamp == stamp
    and identical(@tasks.items[result].ask, old ask)

  // A seat that's used again has no tickets left from its last task.
  proof @tickets_are_for_taken_seats()
  seat = @tasks.add(Task { ask, stamp: proof_only(stamp) })
  book(edit @timeline, stamp, seat)
  @task_count += 1
  seat
}

proof fn Scheduler.tickets_are_for_taken_seats(self) {
  claim every queue in @locks.queues {
    every ticket in queue { @tasks.is_taken(ticket.seat) }
  } by {
    locks.each_ticket_is_counted(@locks)
  }
}

// Says that each task from before is still in its seat, just as it was.
spec fn keeps_tasks<T: Owned>(before: Slots<Task<T>>, after: Slots<Task<T>>) -> Bool {
  every seat, task in before.items {
    if before.is_taken(seat) { after.is_taken(seat) and identical(after.items[seat], task) }
  }
}

// Says that nothing has been put ahead of a task that was spawned before this step.
spec fn keeps_elders_first(before: Timeline, after: Timeline, step: Int) -> Bool {
  every entry: Entry {
    if entry.spawned_by < step and before.has_none_before(entry) { after.has_none_before(entry) }
  }
}

inline fn book(edit timeline: Timeline, stamp: Stamp, seat: Seat) {
  claim timeline.now == old timeline.now
  claim every timed: Timed {
    timeline.count(timed)
      == (old timeline).count(timed) + Int(timed.entry.seat == seat and stamp_of(timed) == stamp)
  }

  timeline.add(Size(stamp.clock - timeline.now), Entry.of(stamp.task, seat))
}

// Fills an empty batch with a worker's share of the steps that can run. Returns false if there are
// none for now. While any step is under way, it admits no more once `max_backlog` is reached.
pub fn Scheduler.fill(
  edit self,
  edit batch: Batch<T, V>,
  max_backlog: Int = Int.max_value(),
) -> Bool {
  proved require @taken.size == 0
  claim @taken.size == 0
  claim result == (batch.grants.size > 0)
    and @steps_out == old @steps_out + batch.grants.size - old batch.grants.size

  // A worker is only turned away if no step is ready. If none is running either, the run is over.
  claim result or @ready.size == 0
  claim if not result and @steps_out == 0 { @has_no_work() }

  is_full = @tasks.count() == @tasks.items.size
  if is_full and @finished_count >= max(@tasks.count() / 2, min_sweep) { @sweep() }

  // Steps are admitted straight into the batch, whose memory is in this core's cache.
  @prefetch_batch()
  while batch.grants.size < max_batch_size and not @ready.is_empty() {
    invariant @taken.size == 0

    @take_ready(edit batch)
  }

  idle_workers = max(@workers - @batches_out, 1)
  while (batch.grants.size + @ready.size) / max_batch_size < idle_workers {
    invariant @taken.size == 0 and (@ready.size == 0 or batch.grants.size > 0)
    invariant @steps_out - batch.grants.size == old @steps_out - old batch.grants.size

    if @backlog >= max_backlog and @steps_out > 0 { break }
    if not @admit_first(edit batch) { break }
  }

  if batch.grants.is_empty() { return false }

  // A batch's tasks can't go on until all of its steps have ended. So only a lone step may be more
  // than the worker's share of the declared work, which keeps a long one from taking short ones.
  share = min(@ready_work / i128(idle_workers), (@ready_work + @work_out) / i128(@workers))
  batch.work = 0
  for grant in batch.grants { batch.work += grant.ask.work }
  while batch.grants.size > 1 and batch.work > share {
    @steps_out -= 1
    spare = batch.grants.remove(batch.grants.size - 1)
    batch.work -= spare.ask.work
    batch.claims.truncate(batch.claims.size - spare.ask.locks.size())
    @ready.push_front(spare)
  }

  @send_off(edit batch)
  true
}

// Moves the first of the steps that are ready to a batch.
inline fn Scheduler.take_ready(edit self, edit batch: Batch<T, V>) {
  claim @taken == old @taken
  claim @steps_out == old @steps_out + 1 and batch.grants.size == old batch.grants.size + 1

  grant = @ready.pop_front() else panic("no step was ready")
  @steps_out += 1
  for at in 0..grant.ask.locks.size() {
    place = @locks.place_of(grant.ask.locks.get(at), grant.number)
    batch.claims.push(Claim { place, seat: grant.seat })
  }

  batch.grants.push(grant)
}

// Gives a batch's steps the values of their locks, and their children's results.
inline fn Scheduler.send_off(edit self, edit batch: Batch<T, V>) {
  claim @taken == old @taken
  claim @steps_out == old @steps_out and batch.grants.size == old batch.grants.size

  for Claim { place, seat } in batch.claims { batch.step.lent.push(@locks.lend(place, seat)) }
  for grant in batch.grants {
    if grant.ask.waits { batch.results.push_back(@families.take_results(grant.seat)) }
  }

  @ready_work -= batch.work
  @work_out += batch.work
  @work_count += batch.work
  @lent_count += batch.claims.size
  @batches_out += 1
}

// A task that finishes in a shared step keeps its seat until the time that the step ends, which may
// be far off. This frees all such seats now.
pub fn Scheduler.sweep(edit self) {
  proved require @taken.size == 0
  claim @taken.size == 0 and @steps_out == old @steps_out and @ready.size == old @ready.size

  var rest = replace(edit @timeline, Timeline.new(@timeline.now))
  while rest.first() is some(entry) {
    invariant every timed: Timed {
      @timeline.count(timed) + rest.count(timed) == Int(is_booked(@tasks, timed))
    }

    invariant @tasks.is_tidy() and identical(@tasks.items, old @tasks.items)
    invariant every seat, task in @tasks.items { @tasks.is_taken(seat) or has_finished(task) }

    rest.remove_first()
    if @tasks.items[entry.seat].status is :idle and @tasks.items[entry.seat].ask.state is none {
      @tasks.free(entry.seat)
    } else {
      book(edit @timeline, Stamp { clock: rest.now, task: entry.task() }, entry.seat)
    }
  }

  @finished_count = 0
}

pub fn Scheduler.ready_count(self) -> Size { @ready.size }

pub fn Scheduler.reading(self, time: Int) -> Reading {
  Reading { time, steps: @steps_started(), work: @work_count, locks: @lent_count }
}

fn Scheduler.steps_started(self) -> Int { @step_count - @blocked.count() - @ready.size }

pub fn Scheduler.is_finished(self) -> Bool {
  claim if result and @taken.size == 0 { @has_no_work() }
  claim if not result and @timeline.is_in_range() {
    any seat, _ in @tasks.items { @tasks.is_taken(seat) }
  }

  proof @every_task_is_booked()
  if not @timeline.is_empty() { return false }
  @check_none_held_back()
  true
}

// For when the timeline is empty, so that nothing could end a wait.
fn Scheduler.check_none_held_back(self) {
  claim every task in @tasks.items { task.status is not :held_back }

  if @held_back_count > 0 { panic("a task was held back with no descendants left") }
}

proof fn Scheduler.every_task_is_booked(self) {
  claim every seat, task in @tasks.items {
    if is_in_turn(@tasks, seat) and @taken.size == 0 {
      @timeline.count(Timed {
        clock: task.stamp.clock,
        entry: Entry.of(task.stamp.task, Seat(seat)),
      }) > 0
    }
  }
}

// Returns false if the timeline is empty, or has to wait for the task that's first.
inline fn Scheduler.admit_first(edit self, edit batch: Batch<T, V>) -> Bool {
  proved require @taken.size == 0
  claim @taken.size == 0
  claim hands_over(old self, self, old batch.grants.size, batch.grants.size)
  claim if not result and @ready.size + @steps_out == 0 { @has_no_work() }

  is_new_tick = @timeline.upcoming().is_empty()
  first = @timeline.first() else {
    proof @every_task_is_booked()
    @check_none_held_back()
    return false
  }

  if is_new_tick { @prefetch_batch() }
  seat = first.seat
  if @tasks.items[seat].status is not :idle {
    proof if @ready.size + @steps_out == 0 { @somebody_can_run(seat) }
    return false
  }

  if @tasks.items[seat].ask.state is none {
    @timeline.remove_first()
    @tasks.free(seat)
    @finished_count -= 1
    return true
  }

  wait = if @tasks.items[seat].ask.waits { @check_wait(first) } else { Wait.over }
  if wait is :undecided {
    if @ready.size + @steps_out == 0 { panic("a task waited for a step that isn't under way") }
    return false
  }

  if wait is not :over {
    @put_off_first(first, wait)
    return true
  }

  proof @every_task_is_booked()
  end = @timeline.now + @tasks.items[seat].ask.work
  @admit(first, edit batch)
  if @families.start_step(seat, end) is some(guardian) { @recall(guardian) }
  true
}

inline fn Scheduler.check_wait(edit self, first: Entry) -> Wait {
  claim identical(self, Scheduler { ..old self, families: @families })
  claim if result is :over { @families.has_no_descendants(first.seat) }
  claim if result is :until(clock) { clock > @timeline.now }

  if not @families.is_counting { start_counting(edit @families, @tasks.items, @timeline) }
  @families.check_wait(Timed { clock: @timeline.now, entry: first })
}

fn start_counting<T: Owned>(edit families: Families<T>, tasks: [Task<T>], timeline: Timeline) {
  families.start_counting()

  // A running task's entry is at the end of its step.
  timeline.each(timed => if tasks[timed.entry.seat].status is not :idle {
    _ = families.start_step(timed.entry.seat, timed.clock)
  })
}

fn Scheduler.put_off_first(edit self, first: Entry, wait: Wait) {
  proved require @taken.size == 0, @timeline.front() == first, @is_due(first)
  claim @taken.size == 0 and @steps_out == old @steps_out and @ready.size == old @ready.size

  @timeline.remove_first()
  put_off(edit @tasks.items[first.seat], edit @timeline, first, wait)
  @held_back_count += Int(wait is not :until(_))
}

// Says that this is the entry of a task that's due now, and has no step under way.
spec fn Scheduler.is_due(self, entry: Entry) -> Bool {
  is_booked(@tasks, Timed { clock: @timeline.now, entry })
    and @tasks.items[entry.seat].status is :idle
}

// For a task whose wait isn't over, and whose entry has just been taken. It's held back unless it's
// known how long it has to wait at least.
inline fn put_off<T: Owned>(edit task: Task<T>, edit timeline: Timeline, entry: Entry, wait: Wait) {
  if wait is :until(clock) {
    stamp = Stamp { clock, task: entry.task() }
    book(edit timeline, stamp, entry.seat)
    task.stamp = proof_only(stamp)
  } else {
    task.status = :held_back
  }
}

// Puts a task that was held back in the timeline again.
fn Scheduler.recall(edit self, guardian: Timed) {
  claim @taken == old @taken and @steps_out == old @steps_out and @ready.size == old @ready.size
  claim @timeline.now == old @timeline.now
  claim if guardian.clock > @timeline.now {
    every entry: Entry {
      if (old @timeline).has_none_before(entry) { @timeline.has_none_before(entry) }
    }
  }

  claim every seat in 0..old @tasks.items.size {
    @tasks.is_taken(seat) == (old @tasks).is_taken(seat)
  }

  stamp = Stamp { clock: guardian.clock, task: guardian.entry.task() }
  stop_holding_back(edit @tasks.items[guardian.entry.seat], stamp, @step_count, edit @last_admitted)
  @held_back_count -= 1
  book(edit @timeline, stamp, guardian.entry.seat)
}

inline fn stop_holding_back<T: Owned>(
  edit task: Task<T>,
  stamp: Stamp,
  step_count: Int,
  edit last_admitted: Stamp,
) {
  if task.status is not :held_back or stamp.task.spawned_by > step_count {
    panic("a task was recalled that wasn't held back")
  }

  task.status = :idle
  task.stamp = proof_only(stamp)

  // If its last descendant declared no work, it follows that step although it's the elder.
  if stamp.is_before(last_admitted) { last_admitted = stamp }
}

// Says that the steps which went into a batch were counted, and that it's filled before `ready` is.
spec fn hands_over<T: Owned, V: Owned>(
  before: Scheduler<T, V>,
  after: Scheduler<T, V>,
  size_before: Int,
  size: Int,
) -> Bool {
  size >= size_before
    and after.steps_out == before.steps_out + size - size_before
    and (after.ready.size == before.ready.size or size > 0)
}

// A step that's set aside waits for an earlier one, so following those leads to one that can run.
proof fn Scheduler.somebody_can_run(self, seat: Seat) {
  require seat < @tasks.items.size, @tasks.items[seat].status is :blocked(_) | :busy(_)
  decreases max(@tasks.items[seat].last_step, 0)
  claim @ready.size + @steps_out > 0

  if @tasks.items[seat].status is :blocked(_) {
    ahead = @locks.ahead_of(seat)
    locks.each_ticket_is_counted(@locks)
    @somebody_can_run(ahead.seat)
  }
}

// A step that's ready or running is at the front of every queue that it's in, so no other has any
// of its locks.
pub proof fn Scheduler.no_lock_is_held_twice(self) {
  claim every queue in @locks.queues {
    every at, ticket in queue { at == 0 or @tasks.items[ticket.seat].status is :blocked(_) }
  } by {
    locks.each_ticket_is_counted(@locks)
  }
}

// Puts a request in line for its locks, and moves its task's clock on.
inline fn Scheduler.admit(edit self, first: Entry, edit batch: Batch<T, V>) {
  spec asked = (old @tasks).items[first.seat]
  proved require @taken.size == 0, @timeline.front() == first
  proved require is_booked(@tasks, Timed { clock: @timeline.now, entry: first }),
    asked.status is :idle
  proved require is_earliest(@tasks, asked.stamp), @is_done_waiting(first.seat)

  claim @taken.size == 0 and @step_count == old @step_count + 1 and @last_admitted == asked.stamp
  claim has_moved_on(asked, @tasks.items[first.seat])
  claim locks.has_joined(old @locks, @locks, asked.ask.locks.list(), Ticket {
    seat: first.seat,
    step: @step_count,
  })

  // It goes to a worker if all of its locks are free, and is set aside if any isn't.
  claim (@tasks.items[first.seat].status is :busy(_))
    == (old @locks).are_free(asked.ask.locks.list())

  // Either way, its grant has the request as it was made, and the step's number and stamp.
  claim @latest_grant(first.seat, batch.grants[old batch.grants.size..]) is some(grant)
    and identical(grant, Grant {
      seat: first.seat,
      number: @step_count,
      stamp: asked.stamp,
      ask: asked.ask,
    })

  claim hands_over(old self, self, old batch.grants.size, batch.grants.size)

  seat = first.seat
  stamp = Stamp { clock: @timeline.now, task: first.task() }
  @check_order(stamp)
  proof locks.each_ticket_is_counted(@locks)
  prove has_right_status(@tasks, @blocked, @locks, seat)
  @timeline.remove_first()
  @step_count += 1
  edit task = @tasks.items[seat]
  next_stamp = stamp.after(task.ask.work)
  book(edit @timeline, next_stamp, seat)
  task.stamp = proof_only(next_stamp)
  claims_before = batch.claims.size
  locks_missing = @locks.join_all(task.ask.locks, seat, @step_count, edit batch.claims)
  task.status = :busy(u32(task.ask.locks.size()))
  task.last_step = proof_only(@step_count)
  if locks_missing == 0 { @ready_work += task.ask.work }
  if locks_missing == 0 and batch.grants.size < max_batch_size {
    @steps_out += 1
    batch.grants.push(Grant {
      seat,
      number: @step_count,
      stamp,
      ask: replace(edit task.ask, Ask.blank()),
    })

    return
  }

  batch.claims.truncate(claims_before)
  grant = Grant { seat, number: @step_count, stamp, ask: replace(edit task.ask, Ask.blank()) }
  if locks_missing > 0 {
    @backlog += backlog_of(grant)
    task.status = :blocked(@blocked.add(Blocked { grant, locks_missing }))

    // Only this task's status has changed, so the counts are as they were.
    proof blocking_keeps_counts((old @tasks).items, @tasks.items, seat)

    // Its own status is right, and so is every other's, as it was before.
    prove has_right_status(@tasks, @blocked, @locks, seat)
    prove every other: Seat { has_right_status(@tasks, @blocked, @locks, other) } by {
      prove has_right_status(old @tasks, old @blocked, old @locks, other)
      cases other == seat
    }
  } else {
    @ready.push_back(grant)
  }
}

inline fn backlog_of<T: Owned>(grant: Grant<T>) -> Int { set_aside_cost + grant.ask.locks.size() }

proof fn blocking_keeps_counts<T: Owned>(before: [Task<T>], after: [Task<T>], seat: Seat) {
  require seat < before.size,
    seat < after.size,
    identical(after, before.with_item_at(seat, after[seat]))
  require before[seat].status is :idle, after[seat].status is :blocked(_)
  claim after.count(task => task.status is :busy(_))
    == before.count(task => task.status is :busy(_))
  claim after.count(task => task.status is :held_back)
    == before.count(task => task.status is :held_back)
}

// Finds the grant of a task that has just been admitted. `batched` is what went into the batch.
spec fn Scheduler.latest_grant(self, seat: Seat, batched: [Grant<T>]) -> Grant<T>? {
  if @tasks.items.get(seat)?.status is some(:blocked(index)) {
    return (try @blocked.items.get(index)).grant
  }

  batched.last() else @ready.items().last()
}

// Says that a task has the same id, and that its clock has gone on by the work that it declared.
spec fn has_moved_on<T: Owned>(before: Task<T>, after: Task<T>) -> Bool {
  after.stamp.clock == before.stamp.clock + before.ask.work
    and after.stamp.task == before.stamp.task
}

// Says that no task can make an earlier request, even one that's running, unless it's held back.
spec fn is_earliest<T: Owned>(tasks: Slots<Task<T>>, stamp: Stamp) -> Bool {
  every seat, other in tasks.items {
    if is_in_turn(tasks, seat) { not other.stamp.is_before(stamp) }
  }
}

// Every step comes through here, whether it's shared or run in place.
inline fn Scheduler.check_order(edit self, stamp: Stamp) {
  proved require is_earliest(@tasks, stamp)

  if stamp.is_before(@last_admitted) { panic("a request was admitted after a later one") }
  @last_admitted = stamp
}

fn Scheduler.prefetch_batch(self) {
  upcoming = @timeline.upcoming().first_items(max_batch_size)
  for entry in upcoming { @tasks.items.prefetch(entry.seat) }
  for entry in upcoming { @locks.prefetch_places(@tasks.items[entry.seat].ask.locks) }
  for entry in upcoming { @locks.prefetch_locks(@tasks.items[entry.seat].ask.locks) }
}

// Starts fetching what the steps that are due next will need.
inline fn Scheduler.prefetch(self, upcoming: [Entry], step: Step<T, V>) {
  if upcoming.size <= 12 { return }
  @tasks.items.prefetch(upcoming[12].seat)
  step.prefetch(@tasks.items[upcoming[8].seat].ask.locks, @tasks.items[upcoming[4].seat].ask.locks)
  if @tasks.items.size <= cached_items { return }
  @families.prefetch_member(upcoming[12].seat)
  @families.prefetch_families(upcoming[6].seat)
}

// Takes back a batch that has been run, and leaves it empty.
pub fn Scheduler.finish(edit self, edit batch: Batch<T, V>) {
  claim @taken == old @taken

  // Each task is left with the request that its step made, and each child becomes a task.
  claim every grant in old batch.grants { has_reply(@tasks, grant) }
  claim every child in old batch.step.children { has_child(@tasks, child) }

  @batches_out -= 1
  @work_out -= batch.work
  for Claim { place, .. } in batch.claims { @locks.locks.prefetch(place) }
  for grant in batch.grants { @families.prefetch_member(grant.seat) }
  for index, edit lent in batch.step.lent { @pass_on(batch.claims[index], lent.value.take()) }

  for grant in batch.grants { @families.prefetch_families(grant.seat) }
  for done, edit grant in batch.grants {
    invariant identical(batch.grants[done..], (old batch.grants)[done..])
    invariant every ended in (old batch.grants)[..done] { has_reply(@tasks, ended) }

    edit task = @tasks.items[grant.seat]
    if task.status is not :busy(0) { panic("a step ended twice, or kept a lock") }
    @steps_out -= 1
    swap(edit task.ask, edit grant.ask)
    task.status = :idle
  }

  @add_children(edit batch.step, since: 1)
  give_results(edit @families, edit batch.step)
  for Grant { seat, stamp, .. } in batch.grants {
    // A task that has finished is left with the work of its last step.
    if @tasks.items[seat].ask.state is none {
      @families.end_task(seat, stamp.clock + @tasks.items[seat].ask.work)
      @finished_count += 1
    } else {
      @families.end_step(seat)
    }
  }

  batch.step.lent.clear()
  batch.claims.clear()
  batch.grants.clear()
}

inline fn give_results<T: Owned, V: Owned>(edit families: Families<T>, edit step: Step<T, V>) {
  while take step.given.pop() is some((seat, value)) { families.give_result(seat, value) }
}

spec fn has_reply<T: Owned>(tasks: Slots<Task<T>>, grant: Grant<T>) -> Bool {
  tasks.is_taken(grant.seat)
    and tasks.items[grant.seat].status is :idle
    and identical(tasks.items[grant.seat].ask, grant.ask)
}

// Takes a lock back from a step that has ended, and gives it to the next in line.
inline fn Scheduler.pass_on(edit self, held: Claim, take value: V?) {
  claim @taken == old @taken
    and locks.keeps_other_values((old @locks).locks, @locks.locks, held.place)
  claim identical(@locks.locks[held.place].value, old value)

  // A lock that has been dropped is gone, or else dates from the step that's next in line.
  claim if old value is none {
    match @locks.queue_at(held.place) {
      [] => @locks.locks[held.place].is_vacant()
      [next, ..] => @locks.locks[held.place].first_step == next.step
    }
  } else {
    locks.is_same_lock((old @locks).locks[held.place], @locks.locks[held.place])
  }

  :busy(count) = @tasks.items[held.seat].status else panic("a step ended that wasn't under way")
  @tasks.items[held.seat].status = :busy(count - 1)
  is_dropped = value is none
  seat = @locks.release(held.place, held.seat, value) else return
  prove has_right_status(old @tasks, old @blocked, old @locks, seat)
  :blocked(index) =
    @tasks.items[seat].status else panic("a lock went to a task that wasn't waiting")
  edit blocked = @blocked.items[index]
  if is_dropped {
    @locks.renew(held.place, blocked.grant?.number else panic("a step was granted twice"))
  }

  blocked.locks_missing -= 1
  if blocked.locks_missing > 0 { return }

  grant = blocked.grant.take() else panic("a step was granted twice")
  @tasks.items[seat].status = :busy(u32(grant.ask.locks.size()))
  @backlog -= backlog_of(grant)
  @ready_work += grant.ask.work
  @ready.push_back(grant)
  @blocked.free(index)
}

// Runs steps on this worker. It goes on while `next_slice`, which is told the steps and the work so
// far, allows the next step.
//
// Those that have been admitted come first. The rest run one at a time and in the order of their
// stamps. That needs no lines, and each value is used where it is.
pub fn Scheduler.run_alone(
  edit self,
  next_slice: fn(Int, i128) -> Slice?,
  first_value: pure fn(Int) -> V,
  run_step: pure fn(take T, edit Step<T, V>) -> Request<T>?,
) {
  require @batches_out == 0
  proved require @taken.size == 0
  claim @taken.size == 0

  if not @run_admitted(next_slice, first_value, run_step) { return }

  var step = Step<T, V>.blank(), due = List<Entry>(), done: Size = 0
  @trade_tables(edit step)
  while next_slice(@step_count, @work_count) is some(slice) {
    // So the first that was taken may always run, even if it has just stopped being held back.
    invariant @has_taken_the_earliest()
    invariant done <= due.size and @taken == due[done..]

    // Tasks often reach their long steps together, and the other workers are only woken at a pause.
    // So there's one after the first step of a crowded tick.
    stride = @stride(slice)
    var steps_left = stride
    is_large = @tasks.items.size + step.lock_count() > cached_items
    while steps_left > 0 {
      invariant done <= due.size and @taken == due[done..] and @has_taken_the_earliest()

      if done == due.size {
        if not @timeline.take_due(edit due) { break }
        done = 0
        @taken = proof_only(due)
        if 2 * due.size >= stride { steps_left = 1 }
      }

      if @tasks.items[due[done].seat].ask.work > slice.max_work { break }
      if is_large { @prefetch(due[done..], step) }
      if @put_off_in_place(due[done])
          or @run_in_place(edit due[done], edit step, first_value, run_step) {
        done += 1
      }

      steps_left -= 1
    }

    if steps_left > 0 { break }
  }

  if done < due.size { @timeline.put_back(due, done) }
  @taken = proof_only([])
  @trade_tables(edit step)
}

// How many steps to run before the next pause. The pauses are closer for fewer tasks.
inline fn Scheduler.stride(self, slice: Slice) -> Int {
  if @workers == 1 { return slice.steps }
  min(slice.steps, max((@tasks.count() - @held_back_count) / 2, min_stride))
}

// Empties the lines, by running batches on this worker. Returns false if `next_slice` stops it
// first.
fn Scheduler.run_admitted(
  edit self,
  next_slice: fn(Int, i128) -> Slice?,
  first_value: pure fn(Int) -> V,
  run_step: pure fn(take T, edit Step<T, V>) -> Request<T>?,
) -> Bool {
  claim @taken == old @taken

  var batch = Batch<T, V> {}
  while not @ready.is_empty() {
    slice = next_slice(@steps_started(), @work_count) else return false
    var steps_left = @stride(slice)
    while steps_left > 0 and not @ready.is_empty() {
      batch.work = 0
      while batch.grants.size < min(steps_left, max_batch_size)
          and @ready.first()?.ask.work is some(work)
          and work <= slice.max_work {
        batch.work += work
        @take_ready(edit batch)
      }

      if batch.grants.is_empty() { return false }
      steps_left -= batch.grants.size
      @send_off(edit batch)
      batch.run(first_value, run_step)
      @finish(edit batch)
    }
  }

  true
}

spec fn Scheduler.has_taken_the_earliest(self) -> Bool {
  is_eldest_first(@taken) and every entry in @taken { @timeline.has_none_before(entry) }
}

proof fn Scheduler.first_taken_is_earliest(self) {
  require @taken.size > 0, @has_taken_the_earliest()
  claim is_earliest(@tasks, Stamp { clock: @timeline.now, task: @taken[0].task() })
  claim every entry in @taken { entry.spawned_by <= @step_count }

  prove every entry in @taken { is_booked(@tasks, Timed { clock: @timeline.now, entry }) }
  prove every seat, task in @tasks.items {
    entry = Entry.of(task.stamp.task, Seat(seat))
    if is_in_turn(@tasks, seat) {
      @timeline.count(Timed { clock: task.stamp.clock, entry }) > 0
        or (task.stamp.clock == @timeline.now and @taken.has(entry))
    }
  }
}

// Trades tables with a step that runs in place. It panics if any lock is held or waited for.
fn Scheduler.trade_tables(edit self, edit step: Step<T, V>) {
  claim @taken == old @taken

  step.swap_table(edit @locks)
  proof locks.nobody_holds_an_idle_table(old @locks)
}

// Runs the step that's first. Returns false if it declared no work, so that `first` is still first.
// That's then its own task, or the one that was waiting for it to end.
inline fn Scheduler.run_in_place(
  edit self,
  edit first: Entry,
  edit step: Step<T, V>,
  first_value: pure fn(Int) -> V,
  run_step: pure fn(take T, edit Step<T, V>) -> Request<T>?,
) -> Bool {
  proved require @taken.size > 0, @taken[0] == first, @has_taken_the_earliest()
  proved require @is_done_waiting(first.seat)
  claim @has_taken_the_earliest()
  claim @taken == if result { (old @taken)[1..] } else { [first] + (old @taken)[1..] }

  // Unless it has finished, the task's clock moves on by the work that it declared.
  spec seat = (old first).seat
  spec asked = (old @tasks).items[seat]
  claim if @tasks.is_taken(seat) { has_moved_on(asked, @tasks.items[seat]) }

  entry = copy first
  stamp = Stamp { clock: @timeline.now, task: entry.task() }
  prove is_booked(@tasks, Timed { clock: stamp.clock, entry })
  proof @first_taken_is_earliest()
  @check_order(stamp)
  if @tasks.items[entry.seat].status is not :idle { panic("a task's steps overlapped") }
  edit ask = @tasks.items[entry.seat].ask
  if ask.state is none {
    @tasks.free(entry.seat)
    @finished_count -= 1
    @taken = proof_only(@taken[1..])
    return true
  }

  work = copy ask.work
  @step_count += 1
  @work_count += work
  step.begin(entry.seat, @step_count, stamp, work)
  if ask.waits { step.results = @families.take_results(entry.seat) }
  step.hold_in_place(ask.locks, first_value)
  reply = run_step(ask.take_state(), edit step)
  is_finished = reply is none
  step.end(goes_on: not is_finished)
  if take reply is some(request) { ask.set(request) }
  if not step.children.is_empty() { @add_children(edit step, since: @step_count) }
  if is_finished {
    give_results(edit @families, edit step)
    return @end_in_place(edit first, stamp.clock + work)
  }

  if work == 0 { return false }
  next_stamp = stamp.after(work)
  book(edit @timeline, next_stamp, entry.seat)
  @tasks.items[entry.seat].stamp = proof_only(next_stamp)
  @taken = proof_only(@taken[1..])
  true
}

// Ends the task that's first. Returns false if one that was waiting for it has taken its place.
inline fn Scheduler.end_in_place(edit self, edit first: Entry, end: LogicalTime) -> Bool {
  proved require @taken.size > 0, @taken[0] == first, @has_taken_the_earliest()
  proved require @is_due(first), has_finished(@tasks.items[first.seat]), end >= @timeline.now
  claim @has_taken_the_earliest() and not @tasks.is_taken((old first).seat)
  claim @taken == if result { (old @taken)[1..] } else { [first] + (old @taken)[1..] }

  recalled = @families.start_step(first.seat, end)
  @families.end_task(first.seat, end)
  @tasks.free(first.seat)
  @taken = proof_only(@taken[1..])
  guardian = recalled else return true
  if guardian.clock > @timeline.now {
    @recall(guardian)
    return true
  }

  if not is_elder(guardian.entry, first) { panic("a task waited for its elder") }
  first = guardian.entry
  stamp = Stamp { clock: guardian.clock, task: first.task() }
  stop_holding_back(edit @tasks.items[first.seat], stamp, @step_count, edit @last_admitted)
  @held_back_count -= 1
  @taken = proof_only([first] + @taken)
  false
}

// Returns true if the task that's first has to wait, and so has been put off.
inline fn Scheduler.put_off_in_place(edit self, first: Entry) -> Bool {
  proved require @taken.size > 0, @taken[0] == first, @has_taken_the_earliest()
  claim @has_taken_the_earliest() and @taken == if result { (old @taken)[1..] } else { old @taken }
  claim result or @is_done_waiting(first.seat)

  prove is_booked(@tasks, Timed { clock: @timeline.now, entry: first })
  if not @tasks.items[first.seat].ask.waits or @tasks.items[first.seat].ask.state is none {
    return false
  }

  if @tasks.items[first.seat].status is not :idle { panic("a task's steps overlapped") }
  wait = @check_wait(first)
  if wait is :over { return false }
  if wait is :undecided { panic("a step was under way while another ran in place") }

  put_off(edit @tasks.items[first.seat], edit @timeline, first, wait)
  @held_back_count += Int(wait is not :until(_))
  @taken = proof_only(@taken[1..])
  true
}

// Says that if this task's request waits, then all of its descendants have ended.
spec fn Scheduler.is_done_waiting(self, seat: Seat) -> Bool {
  seat < @tasks.items.size
    and if @tasks.items[seat].ask is Ask { state: some(_), waits: true, .. } {
      @families.has_no_descendants(seat)
    }
}

// Their parents have to be among the steps from number `since` on.
inline fn Scheduler.add_children(edit self, edit step: Step<T, V>, since: Int) {
  claim keeps_tasks(old @tasks, @tasks)
    and @taken == old @taken
    and @timeline.now == old @timeline.now
  claim step.children.size == 0 and @task_count == old @task_count + old step.children.size
  claim every child in old step.children { has_child(@tasks, child) }
  claim keeps_elders_first(old @timeline, @timeline, since)

  for edit child in step.children {
    if not (since <= child.stamp.task.spawned_by <= @step_count) {
      panic("a child has the wrong parent")
    }

    is_parent_ending = @tasks.items[child.parent].ask.state is none
    seat = @add_task(child.stamp, replace(edit child.ask, Ask.blank()))
    @families.add_child(seat, child.parent, is_parent_ending)
  }

  step.children.clear()
}

spec fn has_child<T: Owned>(tasks: Slots<Task<T>>, child: Child<T>) -> Bool {
  any seat, task in tasks.items {
    tasks.is_taken(seat) and task.stamp == child.stamp and identical(task.ask, child.ask)
  }
}

pub fn Scheduler.take_first_results(edit self) -> List<T?> {
  claim @taken == old @taken

  @families.take_first_results()
}

// Call this once no batch is out and `fill` has returned false.
pub fn Scheduler.into_outcome(take self) -> Outcome<V> {
  claim if (old self).taken.size == 0 { (old self).has_no_work() }
  claim locks.has_last_values(result.values, (old @locks).locks)
  claim locks.has_right_order(result.values, old @locks)

  if not @is_finished() { panic("the runtime stalled with work left") }
  _ = (take @tasks, take @families)  // The outcome can use their memory.
  Outcome { values: (take @locks).into_values(), task_count: @task_count, step_count: @step_count }
}
