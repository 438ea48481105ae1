// The locks, each with the value that it guards and a line of tasks that are waiting for it.
//
// A value is moved to its holder and moved back. Nothing here can copy one, so two tasks can't have
// it at once.

import ./directory { Directory }

// A task's place in the scheduler. Places are reused, and which one a task gets depends on timing,
// so a seat must never decide an order or be shown to a task.
pub type Seat = u32

// A lock that's out with its holder. `value` is none if nobody has held the lock before.
pub data Held<V: Owned> { place: Int, name: Int, value: V? }

type Line { holder: Seat? = none, waiting: Deque<Seat> = Deque() }
  // Nobody waits for a lock that's free.
  claim @holder is not none or @waiting.size == 0

// Returns true if the lock was free, and so now belongs to `seat`.
fn Line.join(edit self, seat: Seat) -> Bool {
  claim result == (old @holder is none)
  claim @holder == if result { some(seat) } else { old @holder }
  claim @waiting.items() == (old @waiting).items() + if result { [] } else { [seat] }

  if @holder is none {
    @holder = seat
    return true
  }

  @waiting.push_back(seat)
  false
}

// Hands the lock to whoever has waited longest, and returns them.
fn Line.move_up(edit self) -> Seat? {
  claim result == @holder
  claim if result is some(seat) {
    (old @waiting).items() == [seat] + @waiting.items()
  } else {
    old @waiting.size == 0
  }

  @holder = @waiting.pop_front()
  @holder
}

type Lock<V: Owned> { name: Int, line: Line = Line {}, value: V? = none }

// A lock is made when it's first asked for. It's then known by its place in `locks`.
pub type LockTable<V: Owned> { directory: Directory, locks: List<Lock<V>> }

pub fn LockTable.new() -> LockTable<V> { LockTable { directory: Directory.new(), locks: [] } }

pub fn LockTable.place_of(edit self, name: Int) -> Int {
  place = @directory.place_of(name)
  if place == @locks.size { @locks.push(Lock { name }) }
  place
}

// Puts `seat` at the back of a lock's line. Returns true if it has the lock at once.
pub fn LockTable.join(edit self, place: Int, seat: Seat) -> Bool { @locks[place].line.join(seat) }

pub fn LockTable.lend(edit self, place: Int, seat: Seat) -> Held<V> {
  edit lock = @locks[place]
  if lock.line.holder != seat { panic("a task was started without one of its locks") }
  Held { place, name: lock.name, value: lock.value.take() }
}

// Takes a value back, and returns the lock's next holder.
pub fn LockTable.release(edit self, take held: Held<V>) -> Seat? {
  edit lock = @locks[held.place]
  lock.value = take held.value
  lock.line.move_up()
}

// Returns each lock's value by its name, in the order that the locks were first asked for.
pub fn LockTable.into_values(take self) -> Map<Int, V> {
  var values = Map<Int, V>()
  for lock in take @locks {
    values[lock.name] = take lock.value else panic("a lock was never given back")
  }

  values
}
