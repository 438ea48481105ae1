// Decides which steps may run. It only computes, and one worker at a time calls it.
//
// Every task is in one timeline, by its stamp. If the first has a request, then no task can make an
// earlier one, so that request is *admitted*: it joins the line for each of its locks, and the
// task's clock moves on by the work that it declared. If the first task is still busy with a step,
// its next request might be the earliest, so admission waits for it.
//
// Requests are therefore admitted in the order of their stamps, however the workers are timed, and
// every line is in that order. This also rules out a deadlock, since the earliest step that hasn't
// ended is at the front of all its lines.

import ./entries { Entry }
import ./locks { LockTable, Seat }
import ./slots { Slots }
import ./stamps { Stamp, TaskId }
import ./steps { Ask, Batch, Grant, Request, Step }
import ./timeline { Timeline }

// The most steps that a worker takes at once. It's enough to make a handoff cheap for each step.
const max_batch_size = 64

type Task<T: Owned> =
  | asking(Ask<T>)  // Its request hasn't been admitted.
  | blocked(u32)    // It's waiting for locks, at this index of `blocked`.
  | busy            // Its step is waiting for a worker, or running.
  | finished

data Blocked<T: Owned> { grant: Grant<T>?, locks_missing: Size }

// What a run leaves behind.
pub data Outcome<V: Owned> {
  // The last value of each lock that was asked for, in the order that they were first asked for.
  values: Map<Int, V>,
  task_count: Int,
  step_count: Int,
}

pub type Scheduler<T: Owned, V: Owned> {
  pub readonly workers: Int,
  tasks: Slots<Task<T>> = Slots.new(),
  timeline: Timeline = Timeline.new(),
  locks: LockTable<V> = LockTable.new(),
  blocked: Slots<Blocked<T>> = Slots.new(),

  // The steps that have all their locks and only need a worker, and the work that they've declared.
  ready: Deque<Grant<T>> = Deque(),
  ready_work: i128 = 0,
  pub readonly batches_out: Size = 0,
  work_out: i128 = 0,
  last_admitted: Stamp = Stamp { clock: 0, task: TaskId { spawned_by: 0, birth_order: 0 } },
  task_count: Int = 0,
  step_count: Int = 0,
} where workers >= 1

pub fn Scheduler.new(take roots: List<Request<T>>, workers: Int) -> Scheduler<T, V> {
  require workers >= 1

  var scheduler = Scheduler<T, V> { workers }
  for index, root in take roots {
    scheduler.add_task(0, TaskId { spawned_by: 0, birth_order: u32(index) }, Ask.of(root))
  }

  scheduler
}

inline fn Scheduler.add_task(edit self, delay: Size, task: TaskId, take ask: Ask<T>) {
  seat = @tasks.add(:asking(ask))
  @timeline.add(delay, Entry.of(task, seat))
  @task_count += 1
}

// Fills an empty batch with a worker's share of the steps that can run. Returns false if there are
// none for now.
pub fn Scheduler.fill(edit self, edit batch: Batch<T, V>) -> Bool {
  // Steps are admitted straight into the batch, whose memory is in this core's cache.
  while batch.grants.size < max_batch_size and @ready.pop_front() is some(grant) {
    batch.grants.push_back(grant)
  }

  idle_workers = max(@workers - @batches_out, 1)
  while (batch.grants.size + @ready.size) / max_batch_size < idle_workers
    and @admit_first(edit batch) {}

  if batch.grants.is_empty() { return false }

  // Sharing by declared work keeps a long step from taking short ones with it.
  share = min(@ready_work / i128(idle_workers), (@ready_work + @work_out) / i128(@workers))
  var count = 0
  batch.work = 0
  for grant in batch.grants {
    for name in grant.ask.locks.items() {
      batch.step.table.locks.push(@locks.lend(@locks.place_of(name), grant.seat))
    }

    count += 1
    batch.work += grant.ask.work
    if batch.work >= share { break }
  }

  while batch.grants.size > count and batch.grants.pop_back() is some(spare) {
    @ready.push_front(spare)
  }

  @ready_work -= batch.work
  @work_out += batch.work
  @batches_out += 1
  true
}

pub fn Scheduler.has_ready_steps(self) -> Bool { not @ready.is_empty() }

pub fn Scheduler.is_finished(self) -> Bool { @timeline.is_empty() }

// Returns false if the timeline is empty, or has to wait for the task that's first.
inline fn Scheduler.admit_first(edit self, edit batch: Batch<T, V>) -> Bool {
  first = @timeline.first() else return false
  seat = first.seat
  if @tasks.items[seat] is :blocked(_) | :busy { return false }

  @timeline.remove_first()
  if @timeline.upcoming(8) is some(later) { @tasks.items.prefetch(later.seat) }
  :asking(ask) = replace(edit @tasks.items[seat], :busy) else {
    @tasks.free(seat)
    return true
  }

  stamp = @count_step(first)
  @timeline.add(ask.work, first)

  var locks_missing = 0
  for name in ask.locks.items() {
    if not @locks.join(@locks.place_of(name), seat) { locks_missing += 1 }
  }

  grant = Grant { seat, number: @step_count, stamp, ask }
  if locks_missing > 0 {
    @tasks.items[seat] = :blocked(@blocked.add(Blocked { grant, locks_missing }))
  } else {
    @ready_work += grant.ask.work
    edit queue = if batch.grants.size < max_batch_size { batch.grants } else { @ready }
    queue.push_back(grant)
  }

  true
}

inline fn Scheduler.count_step(edit self, first: Entry) -> Stamp {
  stamp = Stamp { clock: @timeline.now, task: first.task() }
  if stamp.is_before(@last_admitted) { panic("a request was admitted after a later one") }
  @last_admitted = stamp
  @step_count += 1
  stamp
}

// Takes back a batch that has been run, and leaves it empty.
pub fn Scheduler.finish(edit self, edit batch: Batch<T, V>) {
  @batches_out -= 1
  @work_out -= batch.work
  while batch.step.table.locks.pop() is some(lent) {
    if @locks.release(lent) is some(next_holder) { @give_lock(next_holder) }
  }

  while batch.endings.pop() is some(ending) {
    seat = ending.seat
    @tasks.items[seat] = if take ending.next is some(ask) { :asking(ask) } else { :finished }
  }

  while batch.step.children.pop() is some(child) {
    @add_task(Size(child.stamp.clock - @timeline.now), child.stamp.task, take child.ask)
  }
}

fn Scheduler.give_lock(edit self, seat: Seat) {
  :blocked(index) = @tasks.items[seat] else panic("a lock went to a task that wasn't waiting")
  edit blocked = @blocked.items[index]
  blocked.locks_missing -= 1
  if blocked.locks_missing > 0 { return }

  grant = blocked.grant.take() else panic("a step was granted twice")
  @ready_work += grant.ask.work
  @ready.push_back(grant)
  @blocked.free(index)
  @tasks.items[seat] = :busy
}

// Runs every step on this worker, one at a time and in the order of their stamps. That needs no
// lines, and each value is used where it is.
pub fn Scheduler.run_alone(
  edit self,
  first_value: pure fn(Int) -> V,
  run_step: pure fn(take T, edit Step<T, V>) -> Request<T>?,
) {
  require @batches_out == 0, @ready.is_empty()

  var step = Step<T, V>.blank()
  swap(edit step.table, edit @locks)
  while @timeline.first() is some(first) {
    @timeline.remove_first()
    if @timeline.upcoming(8) is some(later) { @tasks.items.prefetch(later.seat) }
    seat = first.seat
    :asking(ask) = replace(edit @tasks.items[seat], :finished) else {
      @tasks.free(seat)
      continue
    }

    (stamp, work) = (@count_step(first), ask.work)
    if step.run_in_place(@step_count, stamp, ask, first_value, run_step) is some(next) {
      @tasks.items[seat] = :asking(next)
      @timeline.add(work, first)
    } else {
      @tasks.free(seat)
    }

    while step.children.pop() is some(child) { @add_task(work, child.stamp.task, take child.ask) }
  }

  swap(edit step.table, edit @locks)
}

// Call this once no batch is out and `fill` has returned false.
pub fn Scheduler.into_outcome(take self) -> Outcome<V> {
  if not @is_finished() { panic("the runtime stalled with work left") }
  _ = take @tasks  // The outcome can use its memory.
  Outcome { values: (take @locks).into_values(), task_count: @task_count, step_count: @step_count }
}
