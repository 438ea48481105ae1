// Decides which steps may run. It only computes, and one worker at a time calls it.
//
// Every task is in one timeline, by its stamp. If the first has a request, then no task can make an
// earlier one, so that request is *admitted*: it joins the line for each of its locks, and the
// task's clock moves on by the work that it declared. If the first task is still busy with a step,
// its next request might be the earliest, so admission waits for it.
//
// Requests are therefore admitted in the order of their stamps, however the workers are timed, and
// every line is in that order. This also rules out a deadlock, since the earliest step that hasn't
// ended is at the front of all its lines.

import ./entries { Entry }
import ./locks { LockTable, Seat }
import ./stamps { Stamp, TaskId }
import ./steps { Ask, Batch, Grant, Request }
import ./timeline { Timeline }

// The most steps that a worker takes at once. It's enough to make a handoff cheap for each step.
const max_batch_size = 64

type Status =
  | asking  // Its request hasn't been admitted.
  | busy    // Its step is waiting for locks, waiting for a worker, or running.
  | finished

type Task<T: Owned> {
  status: Status,
  request: Ask<T>?,

  // These are set when the request is admitted.
  stamp: Stamp,
  step_number: Int = 0,
  locks_missing: Size = 0,
}

// What a run leaves behind.
pub data Outcome<V: Owned> {
  // The last value of each lock that was asked for, in the order that they were first asked for.
  values: Map<Int, V>,
  task_count: Int,
  step_count: Int,
}

pub type Scheduler<T: Owned, V: Owned> {
  workers: Int,
  tasks: List<Task<T>> = [],
  free_seats: List<Seat> = [],
  timeline: Timeline = Timeline.new(),
  locks: LockTable<V> = LockTable.new(),

  // The tasks that have all their locks and only need a worker, and the work that they've declared.
  ready: Deque<Seat> = Deque(),
  ready_work: i128 = 0,
  spare_batches: List<Batch<T, V>> = [],
  last_admitted: Stamp = Stamp { clock: 0, task: TaskId { spawned_by: 0, birth_order: 0 } },
  task_count: Int = 0,
  step_count: Int = 0,
} where workers >= 1

pub fn Scheduler.new(take roots: List<Request<T>>, workers: Int) -> Scheduler<T, V> {
  require workers >= 1

  var scheduler = Scheduler<T, V> { workers }
  for index, root in take roots {
    task = TaskId { spawned_by: 0, birth_order: u32(index) }
    scheduler.add_task(Stamp { clock: 0, task }, Ask.of(root))
  }

  scheduler
}

fn Scheduler.add_task(edit self, stamp: Stamp, take request: Ask<T>) {
  task = Task { status: :asking, request, stamp }
  var seat = Seat(@tasks.size)
  if @free_seats.pop() is some(free) {
    seat = free
    @tasks[seat] = task
  } else {
    @tasks.push(task)
  }

  @timeline.add(Size(stamp.clock - @timeline.now), Entry.of(stamp.task, seat))
  @task_count += 1
}

// Returns a worker's share of the steps that can run, or none if there are none for now.
pub fn Scheduler.next_batch(edit self) -> Batch<T, V>? {
  @admit_requests()
  if @ready.is_empty() { return none }

  // Sharing by declared work keeps a long step from taking short ones with it.
  var batch = @spare_batches.pop() else Batch {}
  work_to_leave = @ready_work - @ready_work / i128(@workers)
  while @ready.pop_front() is some(seat) {
    @grant(seat, edit batch)
    if batch.grants.size == max_batch_size or @ready_work <= work_to_leave { break }
  }

  batch
}

pub fn Scheduler.has_ready_steps(self) -> Bool { not @ready.is_empty() }

// It stops once every worker could have a full batch, so that tasks run while they're in the cache.
fn Scheduler.admit_requests(edit self) {
  while @ready.size / max_batch_size < @workers and @timeline.first() is some(first) {
    (stamp, seat) = (Stamp { clock: @timeline.now, task: first.task() }, first.seat)
    match @tasks[seat].status {
      :asking => @admit(stamp, seat)
      :busy => break
      :finished => {
        @timeline.remove_first()
        @free_seats.push(seat)
      }
    }
  }
}

fn Scheduler.admit(edit self, stamp: Stamp, seat: Seat) {
  if stamp.is_before(@last_admitted) { panic("a request was admitted after a later one") }
  @last_admitted = stamp
  @step_count += 1

  edit task = @tasks[seat]
  edit request = task.request else panic("a task is asking for nothing")
  task.status = :busy
  task.stamp = stamp
  task.step_number = @step_count
  for name in request.locks.items() {
    if not @locks.join(@locks.place_of(name), seat) { task.locks_missing += 1 }
  }

  @timeline.remove_first()
  @timeline.add(request.work, Entry.of(stamp.task, seat))
  @queue_if_ready(seat)
}

fn Scheduler.queue_if_ready(edit self, seat: Seat) {
  task = @tasks[seat]
  if task.locks_missing == 0 and task.request is some(request) {
    @ready_work += request.work
    @ready.push_back(seat)
  }
}

fn Scheduler.grant(edit self, seat: Seat, edit batch: Batch<T, V>) {
  edit task = @tasks[seat]
  Ask { state, locks, work } = task.request.take() else panic("a step was granted twice")
  for name in locks.items() {
    batch.step.held.push(@locks.lend(@locks.place_of(name), seat))
  }

  @ready_work -= work
  batch.grants.push_back(Grant {
    seat,
    number: task.step_number,
    stamp: task.stamp,
    work,
    lock_count: locks.items().size,
    state,
  })
}

// Takes back a batch that has been run.
pub fn Scheduler.finish(edit self, take done: Batch<T, V>) {
  var batch = take done
  while batch.step.held.pop() is some(held) {
    if @locks.release(held) is some(next_holder) {
      @tasks[next_holder].locks_missing -= 1
      @queue_if_ready(next_holder)
    }
  }

  while batch.endings.pop() is some(ending) {
    edit task = @tasks[ending.seat]
    task.status = if ending.next is none { :finished } else { :asking }
    task.request = take ending.next
  }

  while batch.step.children.pop() is some(child) { @add_task(child.stamp, take child.ask) }
  @spare_batches.push(batch)
}

// Call this once no batch is out and `next_batch` has returned none.
pub fn Scheduler.into_outcome(take self) -> Outcome<V> {
  if not @timeline.is_empty() { panic("the runtime stalled with work left") }
  Outcome { values: (take @locks).into_values(), task_count: @task_count, step_count: @step_count }
}
