// What happens on a worker. It's given a batch of steps with the values of their locks, runs them
// without touching anything that's shared, and hands the whole batch back.

import ./locks { LockTable, Seat }
import ./names { LockNames, Places }
import ./stamps { LogicalTime, Stamp, TaskId }

// Asks for one step of a task.
pub data Request<T: Owned> {
  // What the step is given.
  state: T,
  // Any Int names a lock. They're granted together, and neither order nor repeats matter.
  locks: List<Int> = [],
  // How far the step advances the task's clock.
  work: Size = 1,
}

// A request as the runtime keeps it. `state` is none if the task isn't asking for anything.
internal data Ask<T: Owned> {
  state: T? = none,
  locks: LockNames = LockNames.of([]),
  work: Size = 0,
}

internal inline fn Ask.of(take request: Request<T>) -> Ask<T> {
  Request { state, locks, work } = take request
  Ask { state, locks: LockNames.of(locks), work }
}

internal inline fn Ask.set(edit self, take request: Request<T>) {
  @state = take request.state
  @work = request.work
  @locks.set(take request.locks)
}

// A request that has been admitted. Once its step has run, `ask` is the task's next one.
internal data Grant<T: Owned> { seat: Seat, number: Int, stamp: Stamp, ask: Ask<T> }

internal data Child<T: Owned> { stamp: Stamp, ask: Ask<T> }

// A running step's view of the runtime. It can't be copied, so a task can't keep one and reach a
// value after it has let go of the lock.
pub unique type Step<T: Owned, V: Owned> {
  // Its place among all of the run's steps, counting from 1. It's the same in every run.
  pub readonly number: Int = 0,
  stamp: Stamp = Stamp { clock: 0, task: TaskId { spawned_by: 0, birth_order: 0 } },
  work: Size = 0,
  child_count: u32 = 0,
  places: Places = Places.new(),  // Where its locks are in `table`.

  // These serve a whole batch, whose table has just the locks that it was lent.
  internal table: LockTable<V> = LockTable.new(),
  internal children: List<Child<T>> = [],
}

internal fn Step.blank() -> Step<T, V> { Step {} }

// The task that this step belongs to.
pub fn Step.task(self) -> TaskId { @stamp.task }

// The task's clock when it asked for this step.
pub fn Step.clock(self) -> LogicalTime { @stamp.clock }

pub fn Step.holds(self, lock: Int) -> Bool { @places.get(lock) is not none }

// Returns the value that a lock guards, to read or to change. It panics unless this step asked for
// that lock.
pub inline fn Step.value(self, lock: Int) -> edit V {
  place = @places.get(lock) else panic("a step used a lock that it didn't ask for")
  @table.locks[place].value else panic("a step was started before its locks had values")
}

// Starts a new task once this step has ended. Its clock begins at what this task's will be then.
pub inline fn Step.spawn(edit self, take request: Request<T>) {
  stamp = @stamp.after(@work).of_child(@number, @child_count)
  @children.push(Child { stamp, ask: Ask.of(request) })
  @child_count += 1
}

internal data Claim { place: Int, seat: Seat }

// A worker has one batch, which the scheduler fills and empties, so its lists seldom have to grow.
pub data Batch<T: Owned, V: Owned> {
  grants: List<Grant<T>> = [],
  work: i128 = 0,            // All that they declared.
  claims: List<Claim> = [],  // Each step's locks, in order.
  step: Step<T, V> = Step {},
}

pub fn Batch.run(
  edit self,
  first_value: pure fn(Int) -> V,
  run_step: pure fn(take T, edit Step<T, V>) -> Request<T>?,
) {
  for edit lock in @step.table.locks {
    if lock.value is none { lock.value = first_value(lock.name) }
  }

  var lent = 0
  for edit grant in @grants {
    state = grant.ask.state.take() else panic("a step was run twice")
    @step.places.set(grant.ask.locks, _ => replace(edit lent, lent + 1))
    @step.begin(grant.number, grant.stamp, grant.ask.work)
    if take run_step(state, edit @step) is some(request) { grant.ask.set(request) }
  }
}

internal inline fn Step.begin(edit self, number: Int, stamp: Stamp, work: Size) {
  @number = number
  @stamp = stamp
  @work = work
  @child_count = 0
}

// Use this when `table` is the whole run's, and no other step is under way.
internal inline fn Step.hold_in_place(edit self, locks: LockNames, first_value: pure fn(Int) -> V) {
  @places.set(locks, name => @table.place_with_value(name, first_value))
}
