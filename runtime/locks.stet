// The locks, each with the value that it guards and a line of tasks that are waiting for it.
//
// A value is moved to its holder and moved back. Nothing here can copy one, so two tasks can't have
// it at once.

import ./directory { Directory }
import ./names { LockNames }

// A task's place in the scheduler. Places are reused, and which one a task gets depends on timing,
// so a seat must never decide an order or be shown to a task.
pub type Seat = u32

type Line { holder: Seat? = none, waiting: Deque<Seat> = Deque() }
  // Nobody waits for a lock that's free.
  claim @holder is not none or @waiting.size == 0

// Returns true if the lock was free, and so now belongs to `seat`.
fn Line.join(edit self, seat: Seat) -> Bool {
  claim result == (old @holder is none)
  claim @holder == if result { some(seat) } else { old @holder }
  claim @waiting.items() == (old @waiting).items() + if result { [] } else { [seat] }

  if @holder is none {
    @holder = seat
    return true
  }

  @waiting.push_back(seat)
  false
}

// Hands the lock to whoever has waited longest, and returns them.
fn Line.move_up(edit self) -> Seat? {
  claim result == @holder
  claim if result is some(seat) {
    (old @waiting).items() == [seat] + @waiting.items()
  } else {
    old @waiting.size == 0
  }

  @holder = @waiting.pop_front()
  @holder
}

// A lock only has a Line while tasks compete for it. `contested` has its index in `lines`.
type Use = free | held(Seat) | contested(u32)

// `value` is none while it's lent, or if nobody has held the lock before.
pub type Lock<V: Owned> { pub readonly name: Int, use: Use = :free, pub value: V? = none }

// A lock is made when it's first asked for. It's then known by its place in `locks`.
pub type LockTable<V: Owned> {
  directory: Directory = Directory.new(),
  pub locks: List<Lock<V>> = [],
  lines: List<Line> = [],
  spare_lines: List<u32> = [],
}

pub fn LockTable.new() -> LockTable<V> { LockTable {} }

pub inline fn LockTable.place_of(edit self, name: Int) -> Int {
  place = @directory.place_of(name)
  if place == @locks.size { @locks.push(Lock { name }) }
  place
}

// Returns a lock's place, for a step that uses its value there. No lock may be held or waited for.
pub inline fn LockTable.place_with_value(
  edit self,
  name: Int,
  first_value: pure fn(Int) -> V,
) -> Int {
  place = @directory.place_of(name)
  if place == @locks.size { @locks.push(Lock { name, value: first_value(name) }) }
  place
}

// A lock is fetched in two stages, a few steps apart, since the first tells where it is.
pub inline fn LockTable.prefetch_places(self, names: LockNames) {
  names.each_roughly(name => @directory.prefetch(name))
}

pub inline fn LockTable.prefetch_locks(self, names: LockNames) {
  names.each_roughly(name => @locks.prefetch(@directory.guess(name)))
}

// Puts `seat` at the back of a lock's line. Returns true if it has the lock at once.
pub inline fn LockTable.join(edit self, place: Int, seat: Seat) -> Bool {
  match @locks[place].use {
    :free => {
      @locks[place].use = :held(seat)
      true
    }
    :held(holder) => {
      index = @start_line(holder)
      @locks[place].use = :contested(index)
      @lines[index].join(seat)
    }
    :contested(index) => @lines[index].join(seat)
  }
}

fn LockTable.start_line(edit self, holder: Seat) -> u32 {
  index = @spare_lines.pop() else u32(@lines.size)
  if index == @lines.size { @lines.push(Line {}) }
  if not @lines[index].join(holder) { panic("a spare line was in use") }
  index
}

// Moves a lock's value out, for its holder to take to a worker.
pub inline fn LockTable.lend(edit self, place: Int, seat: Seat) -> Lock<V> {
  edit lock = @locks[place]
  is_holder = match lock.use {
    :free => false
    :held(holder) => holder == seat
    :contested(index) => @lines[index].holder == seat
  }

  if not is_holder { panic("a task was started without one of its locks") }
  Lock { name: lock.name, value: lock.value.take() }
}

// Takes a value back, and returns the lock's next holder.
pub inline fn LockTable.release(edit self, place: Int, take value: V?) -> Seat? {
  edit lock = @locks[place]
  lock.value = value
  if lock.use is :contested(index) {
    if @lines[index].move_up() is some(next_holder) { return next_holder }
    @spare_lines.push(index)
  }

  lock.use = :free
  none
}

// Returns each lock's value by its name, in the order that the locks were first asked for.
pub fn LockTable.into_values(take self) -> Map<Int, V> {
  var values = Map<Int, V>()
  values.reserve(@locks.size)
  for lock in take @locks {
    values[lock.name] = take lock.value else panic("a lock was never given back")
  }

  values
}
