// What happens on a worker. It's given a batch of steps with the values of their locks, runs them
// without touching anything that's shared, and hands the whole batch back.

import ./locks { Lent, Loan, LockTable }
import ./names { Holdings, LockNames }
import ./seats { Seat }
import ./stamps { LogicalTime, Stamp, TaskId }

// Asks for one step of a task.
pub data Request<T: Owned> {
  // What the step is given.
  state: T,
  // Any Int names a lock. They're granted together, and neither order nor repeats matter.
  locks: List<Int> = [],
  // How far the step advances the task's clock.
  work: Size = 1,
  // Holds the request back until all of the task's descendants have ended. Only then does it get in
  // line for its locks, and its step has the children's results.
  waits: Bool = false,
}

// A request as the runtime keeps it. `state` is none if the task isn't asking for anything.
internal type Ask<T: Owned> {
  pub readonly state: T? = none,
  pub readonly locks: LockNames = LockNames.of([]),
  pub readonly work: Size = 0,
  pub readonly waits: Bool = false,
}
  // A task's seat may outlive it by the whole run, so a request that's used up owns no memory.
  claim @state is not none or @locks.is_off_heap()

internal inline fn Ask.blank() -> Ask<T> { Ask {} }

internal spec fn Ask.asks_for(self, request: Request<T>) -> Bool {
  @state is some(state)
    and identical(state, request.state)
    and @work == request.work
    and @waits == request.waits
    and every name: Int { @locks.list().has(name) == request.locks.has(name) }
}

internal inline fn Ask.of(take request: Request<T>) -> Ask<T> {
  claim result.asks_for(old request)

  Request { state, locks, work, waits } = take request
  Ask { state, locks: LockNames.of(locks), work, waits }
}

internal inline fn Ask.set(edit self, take request: Request<T>) {
  claim @asks_for(old request)

  @state = take request.state
  @work = request.work
  @waits = request.waits
  @locks.set(take request.locks)
}

// Uses the request up, once its step has been given its locks.
internal inline fn Ask.take_state(edit self) -> T {
  claim identical(some(result), old @state) and @state is none
  claim @work == old @work and @waits == old @waits

  @locks = LockNames.of([])
  @state.take() else panic("a step was run twice")
}

// A request that has been admitted. Once its step has run, `ask` is the task's next one.
internal data Grant<T: Owned> { seat: Seat, number: Int, stamp: Stamp, ask: Ask<T> }

internal data Child<T: Owned> { parent: Seat, stamp: Stamp, ask: Ask<T> }

// A running step's view of the runtime. It can't be copied, so a task can't keep one and reach a
// value after it has let go of the lock.
pub unique type Step<T: Owned, V: Owned> {
  // Steps are numbered from 1 as they're admitted, so this is the same in every run.
  pub readonly number: Int = 0,
  // If it waited, there's an entry for each child since the task's last wait, in the order of
  // spawning. That's the child's result, or none if it gave none. The step may take them.
  pub results: List<T?> = [],
  seat: Seat = 0,
  stamp: Stamp = Stamp { clock: 0, task: TaskId { spawned_by: 0, birth_order: 0 } },
  work: Size = 0,
  child_count: u32 = 0,
  has_result: Bool = false,
  holdings: Holdings = Holdings.new(),  // An index for each lock, of `lent` or else of `table`.
  dropped: Set<Size> = Set(),           // The indexes of those that it has dropped.

  // These serve a whole batch.
  internal lent: List<Lent<V>> = [],
  internal children: List<Child<T>> = [],
  internal given: List<(Seat, T)> = [],  // The results that tasks have ended with.

  // A worker that's alone has the whole run's table here, and is lent nothing.
  table: LockTable<V> = LockTable.new(),
}
  // So a step that uses a value in place can't be sharing it, or going ahead of another.
  claim @table.in_use == 0

internal fn Step.blank() -> Step<T, V> { Step {} }

// The task that this step belongs to.
pub fn Step.task(self) -> TaskId { @stamp.task }

// The task's clock when it asked for this step.
pub fn Step.clock(self) -> LogicalTime { @stamp.clock }

pub fn Step.holds(self, lock: Int) -> Bool { @holdings.get(lock) is not none }

// Returns the value that a lock guards, to read or to change. It panics unless this step asked for
// that lock.
pub inline fn Step.value(self, lock: Int) -> edit V {
  index = @holdings.get(lock) else panic("a step used a lock that it didn't ask for")
  if @lent.is_empty() { return @table.value_at(index) }
  @lent[index].value else panic("a step was started before its locks had values")
}

// Throws a lock's value away once this step has ended, and leaves the lock as if nobody had ever
// asked for it. Until then the step still holds it. It panics unless this step asked for that lock.
pub fn Step.drop(edit self, lock: Int) {
  // It only marks that lock, and a second mark changes nothing.
  claim identical(self, Step { ..old self, dropped: @dropped })
  claim any held in @holdings.all {
    held.name == lock and every index: Size {
      @dropped.has(index) == (index == held.index or (old @dropped).has(index))
    }
  }

  index = @holdings.get(lock) else panic("a step dropped a lock that it didn't ask for")
  @dropped.add(index)
}

// Starts a new task once this step has ended. Its clock begins at what this task's will be then.
pub inline fn Step.spawn(edit self, take request: Request<T>) {
  claim @children.size == old @children.size + 1
    and identical(@children[..old @children.size], old @children)
  claim @children.last() is some(child)
    and child.parent == @seat
    and child.ask.asks_for(old request)
    and child.stamp.clock == @stamp.clock + @work
    and child.stamp.task == TaskId { spawned_by: @number, birth_order: old @child_count }
  claim @child_count == old @child_count + 1

  stamp = @stamp.after(@work).of_child(@number, @child_count)
  @children.push(Child { parent: @seat, stamp, ask: Ask.of(request) })
  @child_count += 1
}

// Ends the task with a result, as in `return step.end_with(total)`. It's a panic if the step gives
// another, or returns a request after all.
pub fn Step.end_with(edit self, take value: T) -> Request<T>? {
  if replace(edit @has_result, true) { panic("a step gave two results") }
  @given.push((@seat, value))
  none
}

// A worker has one batch, which the scheduler fills and empties, so its lists seldom have to grow.
pub data Batch<T: Owned, V: Owned> {
  grants: List<Grant<T>> = [],
  work: i128 = 0,                      // All that they declared.
  loans: List<Loan> = [],              // Each step's locks, in order.
  results: Deque<List<T?>> = Deque(),  // For each step that waited, in order.
  step: Step<T, V> = Step {},
}

pub fn Batch.run(
  edit self,
  first_value: pure fn(Int) -> V,
  run_step: pure fn(take T, edit Step<T, V>) -> Request<T>?,
) {
  for edit lock in @step.lent {
    if lock.value is none { lock.value = first_value(lock.name) }
  }

  var lent_so_far: Size = 0
  for edit grant in @grants {
    @step.hold_lent(grant.ask.locks, lent_so_far)
    lent_so_far += grant.ask.locks.size()
    @step.begin(grant.seat, grant.number, grant.stamp, grant.ask.work)
    if grant.ask.waits {
      @step.results = @results.pop_front() else panic("a step was started without its results")
    }

    reply = run_step(grant.ask.take_state(), edit @step)
    @step.end(goes_on: reply is not none)
    if take reply is some(request) { grant.ask.set(request) }
  }
}

internal inline fn Step.begin(edit self, seat: Seat, number: Int, stamp: Stamp, work: Size) {
  @seat = seat
  @number = number
  @stamp = stamp
  @work = work
  @child_count = 0
}

internal inline fn Step.end(edit self, goes_on: Bool) {
  claim has_discarded(old self, self, (old @dropped).keys()) and @dropped.size == 0

  if not @results.is_empty() { @results = [] }
  if not @dropped.is_empty() { @discard_dropped() }
  if replace(edit @has_result, false) and goes_on {
    panic("a step gave a result, but didn't end its task")
  }
}

// Says that the values at these indexes are gone, and that the rest are as they were.
spec fn has_discarded<T: Owned, V: Owned>(
  before: Step<T, V>,
  after: Step<T, V>,
  indexes: [Size],
) -> Bool {
  after.lent.size == before.lent.size
    and after.table.locks.size == before.table.locks.size
    and (every index, lent in after.lent {
      if indexes.has(index) { lent.value is none } else { identical(lent, before.lent[index]) }
    })
    and every index, lock in after.table.locks {
      if before.lent.size == 0 and indexes.has(index) {
        lock.is_vacant() and lock.value is none
      } else {
        identical(lock, before.table.locks[index])
      }
    }
}

fn Step.discard_dropped(edit self) {
  claim has_discarded(old self, self, (old @dropped).keys()) and @dropped.size == 0

  for at in 0..@dropped.size {
    invariant has_discarded(old self, self, @dropped.keys()[..at])

    index = copy @dropped.key_at(at)
    if @lent.is_empty() { @table.remove(index) } else { @lent[index].value = none }
  }

  @dropped.clear()
}

// Trades the step's table for the run's, and back. It panics if a lock is held or waited for.
internal fn Step.swap_table(edit self, edit table: LockTable<V>) {
  require table.in_use == 0
  claim table.in_use == 0 and old table.in_use == 0
  claim identical(table, old @table) and identical(@table, old table)

  swap(edit @table, edit table)
}

internal inline fn Step.prefetch(self, later: LockNames, sooner: LockNames) {
  @table.prefetch_places(later)
  @table.prefetch_locks(sooner)
}

internal inline fn Step.lock_count(self) -> Int { @table.locks.size }

// Says that the step can reach each of these locks and no others, and that none is mixed up.
spec fn Step.has_just(self, locks: LockNames) -> Bool {
  @holdings.all.size == locks.list().size and every at, held in @holdings.all {
    held.name == locks.list()[at] and @name_at(held.index) == held.name
  }
}

spec fn Step.name_at(self, index: Size) -> Int? {
  if @lent.size > 0 { return @lent.get(index)?.name }
  lock = try @table.locks.get(index)
  if lock.is_vacant() { none } else { lock.name }
}

// Gives the step the locks that are in `lent` from `first` on. It panics if they aren't these.
inline fn Step.hold_lent(edit self, locks: LockNames, first: Size) {
  claim @has_just(locks)

  @holdings.clear()
  for at in 0..locks.size() {
    name = locks.get(at)
    if @lent[first + at].name != name { panic("a step was lent the wrong lock") }
    @holdings.add(at, name, first + at)
  }
}

// Gives the step its locks where they are in `table`.
internal inline fn Step.hold_in_place(edit self, locks: LockNames, first_value: pure fn(Int) -> V) {
  require @lent.is_empty()
  claim @has_just(locks)

  @holdings.clear()
  for at in 0..locks.size() {
    invariant every i, held in @holdings.all {
      held.name == locks.list()[i]
        and held.index < @table.locks.size
        and @table.locks[held.index].is_among([held.name])
    }

    name = locks.get(at)
    @holdings.add(at, name, @table.place_of(name, @number, lock => some(first_value(lock))))
  }
}
