// What happens on a worker. It's given a batch of steps with the values of their locks, runs them
// without touching anything that's shared, and hands the whole batch back.

import ./locks { LockTable, Seat }
import ./names { LockNames }
import ./stamps { LogicalTime, Stamp, TaskId }

// Asks for one step of a task.
pub data Request<T: Owned> {
  // What the step is given.
  state: T,
  // Any Int names a lock. They're granted together, and neither order nor repeats matter.
  locks: List<Int> = [],
  // How far the step advances the task's clock.
  work: Size = 1,
}

// A request as the runtime keeps it.
internal data Ask<T: Owned> { state: T, locks: LockNames, work: Size }

internal inline fn Ask.of(take request: Request<T>) -> Ask<T> {
  Request { state, locks, work } = take request
  Ask { state, locks: LockNames.of(locks), work }
}

// A request that has been admitted.
internal data Grant<T: Owned> { seat: Seat, number: Int, stamp: Stamp, ask: Ask<T> }

// What a task asked for at the end of its step, which is none if it has finished.
internal data Ending<T: Owned> { seat: Seat, next: Ask<T>? }

internal data Child<T: Owned> { stamp: Stamp, ask: Ask<T> }

// A running step's view of the runtime. It can't be copied, so a task can't keep one and reach a
// value after it has let go of the lock.
pub unique type Step<T: Owned, V: Owned> {
  // Its place among all of the run's steps, counting from 1. It's the same in every run.
  pub readonly number: Int = 0,
  stamp: Stamp = Stamp { clock: 0, task: TaskId { spawned_by: 0, birth_order: 0 } },
  work: Size = 0,
  child_count: u32 = 0,

  // Each of `names` has the same item of `places`, which is where that lock is in `table`.
  names: LockNames = LockNames.of([]),
  places: List<Int> = [],

  // These serve a whole batch, whose table has just the locks that it was lent.
  internal table: LockTable<V> = LockTable.new(),
  internal children: List<Child<T>> = [],
}

internal fn Step.blank() -> Step<T, V> { Step {} }

// The task that this step belongs to.
pub fn Step.task(self) -> TaskId { @stamp.task }

// The task's clock when it asked for this step.
pub fn Step.clock(self) -> LogicalTime { @stamp.clock }

pub fn Step.holds(self, lock: Int) -> Bool { @names.find(lock) is not none }

// Returns the value that a lock guards, to read or to change. It panics unless this step asked for
// that lock.
pub inline fn Step.value(self, lock: Int) -> edit V {
  at = @names.find(lock) else panic("a step used a lock that it didn't ask for")
  @table.locks[@places[at]].value else panic("a step was started before its locks had values")
}

// Starts a new task once this step has ended. Its clock begins at what this task's will be then.
pub inline fn Step.spawn(edit self, take request: Request<T>) {
  stamp = @stamp.after(@work).of_child(@number, @child_count)
  @children.push(Child { stamp, ask: Ask.of(request) })
  @child_count += 1
}

// A worker has one batch, which the scheduler fills and empties, so its lists seldom have to grow.
pub data Batch<T: Owned, V: Owned> {
  grants: Deque<Grant<T>> = Deque(),
  work: i128 = 0,  // All that they declared.
  endings: List<Ending<T>> = [],
  step: Step<T, V> = Step {},
}

pub fn Batch.run(
  edit self,
  first_value: pure fn(Int) -> V,
  run_step: pure fn(take T, edit Step<T, V>) -> Request<T>?,
) {
  for edit lock in @step.table.locks {
    if lock.value is none { lock.value = first_value(lock.name) }
  }

  var lent = 0
  while @grants.pop_front() is some(grant) {
    Grant { seat, number, stamp, ask } = take grant
    @step.places.clear()
    for _ in ask.locks.items() {
      @step.places.push(lent)
      lent += 1
    }

    @endings.push(Ending { seat, next: @step.run(number, stamp, ask, run_step) })
  }
}

// Runs a step when `table` is the whole run's, and no other step is under way.
internal inline fn Step.run_in_place(
  edit self,
  number: Int,
  stamp: Stamp,
  take ask: Ask<T>,
  first_value: pure fn(Int) -> V,
  run_step: pure fn(take T, edit Step<T, V>) -> Request<T>?,
) -> Ask<T>? {
  @places.clear()
  for name in ask.locks.items() { @places.push(@table.place_with_value(name, first_value)) }
  @run(number, stamp, ask, run_step)
}

inline fn Step.run(
  edit self,
  number: Int,
  stamp: Stamp,
  take ask: Ask<T>,
  run_step: pure fn(take T, edit Step<T, V>) -> Request<T>?,
) -> Ask<T>? {
  Ask { state, locks, work } = take ask
  @number = number
  @stamp = stamp
  @work = work
  @child_count = 0
  @names = locks
  Ask.of(try run_step(state, edit self))
}
