// Decides which steps may run. It only computes, and one worker at a time calls it.
//
// Every task is in one timeline, by its stamp. A request is *admitted* when its task is first
// there, and the task's clock then moves on by the work that it declared. So requests are admitted
// in the order of their stamps, however the workers are timed.
//
// A step is then run in one of two ways, with the same outcome. A *shared* step gets in line for
// its locks, and goes to any worker once it has them all. Or a worker that's *alone* takes the
// whole scheduler, and runs each step as it's admitted.
//
// This file has the state, and the rules that both ways keep. Each part says what it adds.

part scheduler/admission
part scheduler/alone
part scheduler/batches
part scheduler/prefetching
part scheduler/seating
part scheduler/waits

import ./backlog { backlog_of }
import ./entries { Entry, is_elder, is_eldest_first }
import ./families { Families, Wait }
import ./far_future { Timed }
import ./locks { Loan, LockTable, Ticket }
import ./pace { Progress, Slice }
import ./seats { Seat }
import ./slots { Slots }
import ./stamps { LogicalTime, Stamp, TaskId }
import ./steps { Ask, Batch, Child, Grant, Request, Step }
import ./timeline { Timeline }

type Status =
  | idle          // It's asking for a step, or has finished.
  | held_back     // It's waiting for its descendants, and has no entry in the timeline.
  | blocked(u32)  // It's waiting for locks, at this index of `blocked`.
  | busy(u32)     // Its step has this many locks, and is waiting for a worker or running.

// `stamp` is that of its next request, whether or not it has made that yet.
data Task<T: Owned> {
  ask: Ask<T>,
  status: Status = :idle,
  stamp: ProofOnly<Stamp>,
  last_step: ProofOnly<Int> = proof_only(0),
}

data Blocked<T: Owned> { grant: Grant<T>?, locks_missing: Size }

// What a run leaves behind.
pub data Outcome<V: Owned> {
  // The last value of each lock that was asked for, in the order that they were first asked for. A
  // lock that has been dropped only counts from the next step that asked for it.
  values: Map<Int, V>,
  task_count: Int,
  step_count: Int,
}

pub type Scheduler<T: Owned, V: Owned> {
  workers: Int where it >= 1,
  tasks: Slots<Task<T>> = Slots.new(),
  timeline: Timeline = Timeline.new(),
  locks: LockTable<V> = LockTable.new(),
  blocked: Slots<Blocked<T>> = Slots.new(),
  // What it has cost to set those steps aside.
  pub readonly backlog: Int = 0,
  families: Families<T> = Families.new(),
  held_back_count: Size = 0,
  finished_count: Size = 0,  // The tasks that have finished, but are still in the timeline.

  // The steps that have all their locks and only need a worker, and the work that they've declared.
  ready: Deque<Grant<T>> = Deque(),
  ready_work: i128 = 0,
  pub readonly batches_out: Size = 0,
  pub readonly steps_out: Size = 0,
  work_out: i128 = 0,
  last_admitted: Stamp = Stamp { clock: 0, task: TaskId { spawned_by: 0, birth_order: 0 } },
  task_count: Int = 0,
  step_count: Int = 0,
  work_count: i128 = 0,
  lent_count: Int = 0,

  // The entries that have been taken from the timeline, and have yet to be dealt with. A worker
  // that's alone takes many at a time, and admission takes one.
  pub readonly taken: ProofOnly<List<Entry>> = proof_only([]),
}
  // Each task that isn't held back has exactly one entry, at the stamp of its next request, and
  // there are no others.
  claim every entry: Timed {
    @timeline.count(entry)
        + (if entry.clock == @timeline.now { @taken.count_of(entry.entry) } else { 0 })
      == Int(is_booked(@tasks, entry))
  }
  // The next step's children will be younger than every other task.
  claim @step_count >= 0
  claim every task in @tasks.items { task.stamp.task.spawned_by <= @step_count }
  // A seat is only free if its task has finished, and an index of `blocked` if its step has gone.
  claim @tasks.items.size <= 1 << 32 and @tasks.is_tidy() and @blocked.is_tidy()
  claim every seat, task in @tasks.items { @tasks.is_taken(seat) or has_finished(task) }
  claim every index, blocked in @blocked.items { @blocked.is_taken(index) or blocked.grant is none }
  // A step is set aside for just as long as it lacks a lock, and a task that's idle has none.
  claim every seat: Seat { has_right_status(@tasks, @blocked, @locks, seat) }
  // A step that has all its locks is ready for a worker, or has gone to one.
  claim @tasks.items.count(task => task.status is :busy(_)) == @ready.size + @steps_out
  claim @tasks.items.count(task => task.status is :held_back) == @held_back_count
  // A task's tickets are all for its latest step.
  claim every line in @locks.lines {
    every ticket in line {
      ticket.seat < @tasks.items.size and @tasks.items[ticket.seat].last_step == ticket.step
    }
  }
  // So the next step goes behind all that are in a lock's line.
  claim every line in @locks.lines {
    every ticket in line { 0 < ticket.step <= @step_count }
  }

spec fn is_booked<T: Owned>(tasks: Slots<Task<T>>, timed: Timed) -> Bool {
  has_entry(tasks, timed.entry.seat) and tasks.items[timed.entry.seat].stamp == stamp_of(timed)
}

spec fn has_entry<T: Owned>(tasks: Slots<Task<T>>, seat: Int) -> Bool {
  tasks.is_taken(seat) and tasks.items[seat].status is not :held_back
}

spec fn has_right_status<T: Owned, V: Owned>(
  tasks: Slots<Task<T>>,
  blocked: Slots<Blocked<T>>,
  table: LockTable<V>,
  seat: Seat,
) -> Bool {
  (held, awaited) = (table.held_by(seat), table.awaited_by(seat))
  match if seat < tasks.items.size { tasks.items[seat].status } else { Status.idle } {
    :idle | :held_back => held == 0 and awaited == 0
    :busy(count) => held == count and awaited == 0
    :blocked(index) => blocked.is_taken(index)
      and blocked.items[index].grant is some(grant)
      and grant.seat == seat
      and grant.number == tasks.items[seat].last_step
      and held + awaited == grant.ask.locks.list().size
      and blocked.items[index].locks_missing == awaited
      and awaited > 0
  }
}

// Says that no task is asking for a step, waiting for a lock or running.
pub spec fn Scheduler.has_no_work(self) -> Bool {
  every task in @tasks.items { has_finished(task) }
}

spec fn stamp_of(timed: Timed) -> Stamp { Stamp { clock: timed.clock, task: timed.entry.task() } }

spec fn has_finished<T: Owned>(task: Task<T>) -> Bool {
  task.status is :idle and task.ask.state is none
}

// Says that this is the entry of a task that's due now, and has no step under way.
spec fn Scheduler.is_due(self, entry: Entry) -> Bool {
  is_booked(@tasks, Timed { clock: @timeline.now, entry })
    and @tasks.items[entry.seat].status is :idle
}

// Says that this is the first of the entries that have been taken, and that its task is due.
spec fn Scheduler.is_next(self, entry: Entry) -> Bool {
  @taken.size > 0 and @taken[0] == entry and @is_due(entry)
}

// Says that a task has the same id, and that its clock has gone on by the work that it declared.
spec fn has_moved_on<T: Owned>(before: Task<T>, after: Task<T>) -> Bool {
  after.stamp.clock == before.stamp.clock + before.ask.work
    and after.stamp.task == before.stamp.task
}

// Says that no task can make an earlier request, even one that's running, unless it's held back.
spec fn is_earliest<T: Owned>(tasks: Slots<Task<T>>, stamp: Stamp) -> Bool {
  every seat, other in tasks.items {
    if has_entry(tasks, seat) { not other.stamp.is_before(stamp) }
  }
}

pub fn Scheduler.new(take roots: List<Request<T>>, workers: Int) -> Scheduler<T, V> {
  require workers >= 1
  claim result.taken.size == 0 and result.task_count == old roots.size

  // Each root starts at time 0, and they rank in the order that they were given.
  claim every index, root in old roots { has_root(result.tasks, index, root) }

  var scheduler = Scheduler<T, V> { workers }
  for index, root in take roots {
    task = TaskId { spawned_by: 0, birth_order: u32(index) }
    seat = scheduler.add_task(Stamp { clock: 0, task }, Ask.of(root))
    scheduler.families.add_root(seat)
  }

  scheduler
}

spec fn has_root<T: Owned>(tasks: Slots<Task<T>>, index: Int, root: Request<T>) -> Bool {
  any seat, task in tasks.items {
    tasks.is_taken(seat)
      and task.ask.asks_for(root)
      and task.stamp.clock == 0
      and task.stamp.task.spawned_by == 0
      and task.stamp.task.birth_order == index
  }
}

inline fn book(edit timeline: Timeline, stamp: Stamp, seat: Seat) {
  claim timeline.now == old timeline.now
  claim every timed: Timed {
    timeline.count(timed)
      == (old timeline).count(timed) + Int(timed.entry.seat == seat and stamp_of(timed) == stamp)
  }

  timeline.add(Size(stamp.clock - timeline.now), Entry.of(stamp.task, seat))
}

// Every step comes through here, whether it's shared or run in place.
inline fn Scheduler.check_order(edit self, stamp: Stamp) {
  proved require is_earliest(@tasks, stamp)

  if stamp.is_before(@last_admitted) { panic("a request was admitted after a later one") }
  @last_admitted = stamp
}

pub fn Scheduler.ready_count(self) -> Size { @ready.size }

pub fn Scheduler.progress(self) -> Progress {
  steps = @step_count - @blocked.count() - @ready.size
  Progress { steps, work: @work_count, locks: @lent_count }
}

pub fn Scheduler.is_finished(self) -> Bool {
  claim if result and @taken.size == 0 { @has_no_work() }
  claim if not result and @timeline.is_in_range() {
    any seat, _ in @tasks.items { @tasks.is_taken(seat) }
  }

  proof @every_task_is_booked()
  if not @timeline.is_empty() { return false }
  @check_none_held_back()
  true
}

// For when the timeline is empty, so that nothing could end a wait.
fn Scheduler.check_none_held_back(self) {
  claim every task in @tasks.items { task.status is not :held_back }

  if @held_back_count > 0 { panic("a task was held back with no descendants left") }
}

proof fn Scheduler.every_task_is_booked(self) {
  claim every seat, task in @tasks.items {
    if has_entry(@tasks, seat) and @taken.size == 0 {
      @timeline.count(Timed {
        clock: task.stamp.clock,
        entry: Entry.of(task.stamp.task, Seat(seat)),
      }) > 0
    }
  }
}

pub fn Scheduler.take_first_results(edit self) -> List<T?> {
  claim @taken == old @taken

  @families.take_first_results()
}

// Call this once no batch is out and `fill` has returned false.
pub fn Scheduler.into_outcome(take self) -> Outcome<V> {
  claim if (old self).taken.size == 0 { (old self).has_no_work() }
  claim locks.has_last_values(result.values, (old @locks).locks)
  claim locks.has_right_order(result.values, (old @locks).locks)

  if not @is_finished() { panic("the runtime stalled with work left") }
  _ = (take @tasks, take @families)  // The outcome can use their memory.
  Outcome { values: (take @locks).into_values(), task_count: @task_count, step_count: @step_count }
}
