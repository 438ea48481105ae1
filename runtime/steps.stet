// What happens on a worker. It's given a batch of steps with the values of their locks, runs them
// without touching anything that's shared, and hands the whole batch back.

import ./locks { Lock, Seat }
import ./names { LockNames }
import ./stamps { LogicalTime, Stamp, TaskId }

// Asks for one step of a task.
pub data Request<T: Owned> {
  // What the step is given.
  state: T,
  // Any Int names a lock. They're granted together, and neither order nor repeats matter.
  locks: List<Int> = [],
  // How far the step advances the task's clock.
  work: Size = 1,
}

// A request as the runtime keeps it.
internal data Ask<T: Owned> { state: T, locks: LockNames, work: Size }

internal inline fn Ask.of(take request: Request<T>) -> Ask<T> {
  Request { state, locks, work } = take request
  Ask { state, locks: LockNames.of(locks), work }
}

// A request that has been admitted.
internal data Grant<T: Owned> { seat: Seat, number: Int, stamp: Stamp, ask: Ask<T> }

// What a task asked for at the end of its step, which is none if it has finished.
internal data Ending<T: Owned> { seat: Seat, next: Ask<T>? }

internal data Child<T: Owned> { stamp: Stamp, ask: Ask<T> }

// A running step's view of the runtime. It can't be copied, so a task can't keep one and reach a
// value after it has let go of the lock.
pub unique type Step<T: Owned, V: Owned> {
  // Its place among all of the run's steps, counting from 1. It's the same in every run.
  pub readonly number: Int = 0,
  stamp: Stamp = Stamp { clock: 0, task: TaskId { spawned_by: 0, birth_order: 0 } },
  work: Size = 0,
  child_count: u32 = 0,

  // These two lists serve a whole batch. This step's part of `held` is sorted by name.
  held_from: Size = 0,
  held_to: Size = 0,
  internal held: List<Lock<V>> = [],
  internal children: List<Child<T>> = [],
}

// The task that this step belongs to.
pub fn Step.task(self) -> TaskId { @stamp.task }

// The task's clock when it asked for this step.
pub fn Step.clock(self) -> LogicalTime { @stamp.clock }

pub fn Step.holds(self, lock: Int) -> Bool { @find(lock) is not none }

// Returns the value that a lock guards, to read or to change. It panics unless this step asked for
// that lock.
pub fn Step.value(self, lock: Int) -> edit V {
  at = @find(lock) else panic("a step used a lock that it didn't ask for")
  @held[at].value else panic("a step was started before its locks had values")
}

fn Step.find(self, lock: Int) -> Int? {
  at = @held_from + @held[@held_from..@held_to].partition_point(held => held.name < lock)
  if at < @held_to and @held[at].name == lock { at } else { none }
}

// Starts a new task once this step has ended. Its clock begins at what this task's will be then.
pub fn Step.spawn(edit self, take request: Request<T>) {
  stamp = @stamp.after(@work).of_child(@number, @child_count)
  @children.push(Child { stamp, ask: Ask.of(request) })
  @child_count += 1
}

// The scheduler empties a batch and uses it again, so its lists seldom have to grow.
pub data Batch<T: Owned, V: Owned> {
  grants: Deque<Grant<T>> = Deque(),
  work: i128 = 0,  // All that they declared.
  endings: List<Ending<T>> = [],
  step: Step<T, V> = Step {},
}

pub fn Batch.run(
  edit self,
  first_value: pure fn(Int) -> V,
  run_step: pure fn(take T, edit Step<T, V>) -> Request<T>?,
) {
  for edit held in @step.held {
    if held.value is none { held.value = first_value(held.name) }
  }

  @step.held_to = 0
  while @grants.pop_front() is some(grant) {
    @step.begin(grant)
    reply = run_step(take grant.ask.state, edit @step)
    next = if take reply is some(request) { some(Ask.of(request)) } else { none }
    @endings.push(Ending { seat: grant.seat, next })
  }
}

fn Step.begin(edit self, grant: Grant<T>) {
  @number = grant.number
  @stamp = grant.stamp
  @work = grant.ask.work
  @child_count = 0
  @held_from = @held_to
  @held_to += grant.ask.locks.items().size
}
