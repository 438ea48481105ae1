// The locks, each with the value that it guards and a line of tasks that are waiting for it.
//
// A value is moved to its holder and moved back. Nothing here can copy one, so two tasks can't have
// it at once.
//
// A lock is made when it's first asked for, and is removed when a step drops it. If another step is
// in line by then, the lock stays, and is renewed as if that step had just made it.

import ./directory { Directory }
import ./names { LockNames }
import ./seats { Seat }

// A Contest is used again, so a long line gives up its room once it's down to this many tasks.
const short_line = 64

// The line for a lock that more than one task wants.
type Contest { holder: Seat? = none, waiting: Deque<Seat> = Deque() }
  // Nobody waits for a lock that's free.
  claim @holder is not none or @waiting.size == 0

// Returns true if the lock was free, and so now belongs to `seat`.
fn Contest.join(edit self, seat: Seat) -> Bool {
  claim result == (old @holder is none)
  claim @holder == if result { some(seat) } else { old @holder }
  claim @waiting.items() == (old @waiting).items() + if result { [] } else { [seat] }

  if @holder is none {
    @holder = seat
    return true
  }

  @waiting.push_back(seat)
  false
}

// Hands the lock to whoever has waited longest, and returns them.
fn Contest.move_up(edit self) -> Seat? {
  claim result == @holder
  claim if result is some(seat) {
    (old @waiting).items() == [seat] + @waiting.items()
  } else {
    old @waiting.size == 0
  }

  if @waiting.size == short_line { @waiting.shrink_to_fit() }
  @holder = @waiting.pop_front()
  @holder
}

// A lock only has a Contest while tasks compete for it. `contested` has its index in `contests`.
// `vacant` marks the place of one that has been dropped, until a new lock takes it.
type Use = free | held(Seat) | contested(u32) | vacant

pub type Lock<V: Owned> {
  pub readonly name: Int,
  // The number of the first step to ask for it since it was last dropped.
  pub readonly first_step: Int,
  use: Use = :free,
  // It's none in three cases:
  // - It's lent to the lock's holder, and will be given back.
  // - It has yet to be made, which the holder's worker does. The lock is new, or was dropped while
  //   a step was in line for it.
  // - The lock has been dropped and removed, so `use` is `vacant`.
  pub readonly value: V? = none,
}

pub spec fn Lock.is_vacant(self) -> Bool { @use is :vacant }

pub spec fn Lock.is_among(self, names: [Int]) -> Bool { not @is_vacant() and names.has(@name) }

// A lock's value, while it's away with its holder. It goes out as none if it has yet to be made,
// and comes back as none if the holder has dropped the lock.
pub data Lent<V: Owned> { name: Int, value: V? }

// One lock of a step in a batch. It says where the value is lent from and goes back to, and whose
// step has it.
pub data Loan { place: Size, seat: Seat }

// Stands for a step in a lock's line.
pub data Ticket { seat: Seat, step: Int }

// A lock is made when it's first asked for. It's then known by its *place*, which is its index in
// `locks`. Like seats, places are reused in a way that depends on timing, so they must never decide
// an order.
pub type LockTable<V: Owned> {
  directory: Directory = Directory.new(),
  pub readonly locks: List<Lock<V>> = [],
  pub readonly in_use: Size = 0,
  contests: List<Contest> = [],
  spare_contests: List<u32> = [],
  // Says that `locks` is just as the outcome lists them, which it is until a lock is dropped.
  is_sorted: Bool = true,

  // The claims see each lock as a plain line of tickets, with its holder at the front, whatever its
  // Use is.
  pub readonly lines: ProofOnly<List<List<Ticket>>> = proof_only([]),
  // The place of the lock that each Contest is for, or -1 if it's spare.
  contest_places: ProofOnly<List<Int>> = proof_only([]),
}
  claim @locks.size == @directory.names.size and @locks.size == @lines.size
  claim every place, lock in @locks {
    if lock.is_vacant() {
      @directory.names[place] is none and lock.value is none
    } else {
      @directory.names[place] == lock.name
    }
  }
  claim if @is_sorted { are_sorted(@locks) }

  // Every line is in the order of the steps, and no step is in one twice.
  claim every line in @lines { is_in_order(line) }

  // The real fields agree with the lines.
  claim @in_use == @lines.count(line => line.size > 0)
  claim @contest_places.size == @contests.size
  claim every place, lock in @locks {
    match lock.use {
      :free | :vacant => @lines[place].size == 0
      :held(seat) => @lines[place].size == 1 and @lines[place][0].seat == seat
      :contested(index) => index < @contests.size
        and @contest_places[index] == place
        and @contests[index].matches(@lines[place])
    }
  }
  claim every index in @spare_contests { index < @contests.size and @contest_places[index] == -1 }
  claim every j in 0..@spare_contests.size {
    every i in 0..j { @spare_contests[i] != @spare_contests[j] }
  }

pub spec fn is_in_order(line: [Ticket]) -> Bool {
  every j in 0..line.size {
    every i in 0..j { line[i].step < line[j].step }
  }
}

// How many locks a task holds, and how many it's waiting for.
pub spec fn LockTable.held_by(self, seat: Seat) -> Int {
  claim result >= 0

  @lines.count(line => line.size > 0 and line[0].seat == seat)
}

pub spec fn LockTable.awaited_by(self, seat: Seat) -> Int {
  claim result >= 0

  @lines.sum(line => waits_in(line, seat))
}

spec fn waits_in(line: [Ticket], seat: Seat) -> Int {
  claim result >= 0

  if line.size == 0 { 0 } else { line[1..].count(ticket => ticket.seat == seat) }
}

// Says that `seat` holds and awaits this many more locks than before, and that nobody else does.
pub spec fn has_gained<V: Owned>(
  before: LockTable<V>,
  after: LockTable<V>,
  seat: Seat,
  held: Int,
  awaited: Int,
) -> Bool {
  every other: Seat {
    after.held_by(other) == before.held_by(other) + (if other == seat { held } else { 0 })
      and after.awaited_by(other)
        == before.awaited_by(other) + (if other == seat { awaited } else { 0 })
  }
}

pub spec fn has_same_users<V: Owned>(before: LockTable<V>, after: LockTable<V>) -> Bool {
  every seat: Seat {
    after.held_by(seat) == before.held_by(seat)
      and after.awaited_by(seat) == before.awaited_by(seat)
  }
}

spec fn Contest.matches(self, line: [Ticket]) -> Bool {
  line.size == @waiting.size + 1
    and @holder == line[0].seat
    and every at, seat in @waiting.items() { seat == line[at + 1].seat }
}

// Says that every lock from before has the same name, value and rank in the outcome.
pub spec fn keeps_values<V: Owned>(before: [Lock<V>], after: [Lock<V>]) -> Bool {
  keeps_other_values(before, after, -1)
}

pub spec fn keeps_other_values<V: Owned>(
  before: [Lock<V>],
  after: [Lock<V>],
  changed: Int,
) -> Bool {
  before.size <= after.size and every place, lock in before {
    lock.is_vacant()
      or place == changed
      or (is_same_lock(lock, after[place]) and identical(after[place].value, lock.value))
  }
}

pub spec fn is_same_lock<V: Owned>(before: Lock<V>, after: Lock<V>) -> Bool {
  not after.is_vacant() and after.name == before.name and after.first_step == before.first_step
}

// Says that the lock with this name is at this place, and that no other has been made. If it's new,
// it dates from this step, and the table has only grown for it if no place was vacant.
spec fn has_found_or_made<V: Owned>(
  before: [Lock<V>],
  after: [Lock<V>],
  name: Int,
  step: Int,
  place: Size,
) -> Bool {
  place < after.size
    and after[place].is_among([name])
    and (has_lock(before, name) or after[place].first_step == step)
    and (after.size == before.size or every lock in before { not lock.is_vacant() })
    and every other, lock in after {
      other == place or (other < before.size and identical(lock, before[other]))
    }
}

spec fn has_lock<V: Owned>(locks: [Lock<V>], name: Int) -> Bool {
  any lock in locks { not lock.is_vacant() and lock.name == name }
}

pub fn LockTable.new() -> LockTable<V> {
  claim result.locks.size == 0 and result.in_use == 0

  LockTable {}
}

// Returns the place of the lock with this name. If there isn't one, it's made for this step, with
// `new_value`. A shared step leaves that as none, so that its own worker makes the value.
pub inline fn LockTable.place_of(
  edit self,
  name: Int,
  step: Int,
  new_value: pure fn(Int) -> V?,
) -> Size {
  claim has_found_or_made(old @locks, @locks, name, step, result)
  claim has_lock(old @locks, name) or identical(@locks[result].value, new_value(name))
  claim @lines == if result < old @locks.size { old @lines } else { old @lines + [[]] }
  claim @in_use == old @in_use
  claim keeps_values(old @locks, @locks) and has_same_users(old self, self)

  place = @directory.place_of(name)
  if place == @locks.size {
    lock = Lock { name, first_step: step, value: new_value(name) }
    if @locks.last() is some(last) and not is_listed_before(last, lock) { @is_sorted = false }
    @locks.push(lock)
    @lines = proof_only(@lines + [[]])
  } else if not @is_sorted and @locks[place].use is :vacant {
    @locks[place] = Lock { name, first_step: step, value: new_value(name) }
  }

  place
}

pub inline fn LockTable.value_at(self, place: Int) -> edit V {
  @locks[place].value else panic("a lock's value wasn't given back")
}

// A lock is fetched in two stages, a few steps apart, since the first tells where it is.
pub inline fn LockTable.prefetch_places(self, names: LockNames) {
  names.each_roughly(name => @directory.prefetch(name))
}

pub inline fn LockTable.prefetch_locks(self, names: LockNames) {
  names.each_roughly(name => @locks.prefetch(@directory.guess(name)))
}

// Puts a step at the back of the line for each of its locks, and lists those in `loans`. Returns
// how many it has to wait for.
pub inline fn LockTable.join_all(
  edit self,
  names: LockNames,
  seat: Seat,
  step: Int,
  edit loans: List<Loan>,
) -> Size {
  proved require every line in @lines {
    every ticket in line { ticket.step < step }
  }

  claim has_joined(old self, self, names.list(), Ticket { seat, step })
  claim keeps_values(old @locks, @locks)
  claim lists_locks(old loans, loans, @locks, names.list(), seat)
  claim result == loans[old loans.size..].count(each => was_in_use(old self, each.place))
  claim (result == 0) == (old self).are_free(names.list())
  claim has_gained(old self, self, seat, names.list().size - result, result)

  var missing: Size = 0
  for at in 0..names.size() {
    invariant has_joined(old self, self, names.list()[..at], Ticket { seat, step })
    invariant keeps_values(old @locks, @locks)
    invariant lists_locks(old loans, loans, @locks, names.list()[..at], seat)
    invariant missing == loans[old loans.size..].count(each => was_in_use(old self, each.place))
    invariant (missing == 0) == (old self).are_free(names.list()[..at])
    invariant has_gained(old self, self, seat, at - missing, missing)

    place = @place_of(names.get(at), step, _ => none)
    if not @join(place, seat, step) { missing += 1 }
    loans.push(Loan { place, seat })
  }

  missing
}

// Says that the ticket is now at the back for the locks with these names, and that's the only
// change.
pub spec fn has_joined<V: Owned>(
  before: LockTable<V>,
  after: LockTable<V>,
  names: [Int],
  ticket: Ticket,
) -> Bool {
  every place, lock in after.locks {
    after.line_at(place) == before.line_at(place) + if lock.is_among(names) { [ticket] } else { [] }
  }
}

pub spec fn LockTable.line_at(self, place: Int) -> [Ticket] {
  if 0 <= place < @lines.size { @lines[place] } else { [] }
}

pub spec fn was_in_use<V: Owned>(table: LockTable<V>, place: Int) -> Bool {
  table.line_at(place).size > 0
}

// Says that nobody holds or waits for any of the locks with these names.
pub spec fn LockTable.are_free(self, names: [Int]) -> Bool {
  every place, lock in @locks { not (names.has(lock.name) and was_in_use(self, place)) }
}

// Says that a loan has been added for each of the names, in order.
pub spec fn lists_locks<V: Owned>(
  before: [Loan],
  after: [Loan],
  locks: [Lock<V>],
  names: [Int],
  seat: Seat,
) -> Bool {
  after.size == before.size + names.size
    and after[..before.size] == before
    and every at, name in names {
      added = after[before.size + at]
      added.seat == seat and added.place < locks.size and locks[added.place].is_among([name])
    }
}

// Puts `seat` at the back of a lock's line. Returns true if it has the lock at once.
inline fn LockTable.join(edit self, place: Int, seat: Seat, step: Int) -> Bool {
  proved require 0 <= place < @lines.size, every ticket in @lines[place] { ticket.step < step }
  claim result == ((old @lines)[place].size == 0)
  claim @lines == (old @lines).with_item_at(place, (old @lines)[place] + [Ticket { seat, step }])
  claim keeps_values(old @locks, @locks)
  claim has_gained(old self, self, seat, Int(result), Int(not result))

  @lines = proof_only(@lines.with_item_at(place, @lines[place] + [Ticket { seat, step }]))
  match @locks[place].use {
    :free => {
      @locks[place].use = :held(seat)
      @in_use += 1
      true
    }
    :held(holder) => {
      index = start_contest(edit @contests, edit @spare_contests, holder)
      @contest_places = proof_only(
        if index < @contest_places.size {
          @contest_places.with_item_at(index, place)
        } else {
          @contest_places + [place]
        }
      )
      @locks[place].use = :contested(index)
      @contests[index].join(seat)
    }
    :contested(index) => @contests[index].join(seat)
    :vacant => panic("a step got in line at a vacant place")
  }
}

fn start_contest(
  edit contests: List<Contest>,
  edit spare_contests: List<u32>,
  holder: Seat,
) -> u32 {
  index = spare_contests.pop() else u32(contests.size)
  if index == contests.size { contests.push(Contest {}) }
  if not contests[index].join(holder) { panic("a spare contest was in use") }
  index
}

inline fn LockTable.is_holder(self, place: Int, seat: Seat) -> Bool {
  claim 0 <= place < @lines.size
    and result == (@lines[place].size > 0 and @lines[place][0].seat == seat)

  match @locks[place].use {
    :free | :vacant => false
    :held(holder) => holder == seat
    :contested(index) => @contests[index].holder == seat
  }
}

// Moves a lock's value out, for its holder to take to a worker. It panics for anyone else.
pub inline fn LockTable.lend(edit self, place: Int, seat: Seat) -> Lent<V> {
  claim 0 <= place < @lines.size and @lines[place].size > 0 and @lines[place][0].seat == seat
  claim result.name == @locks[place].name and identical(result.value, (old @locks)[place].value)
  claim @locks[place].value is none and is_same_lock((old @locks)[place], @locks[place])
  claim has_same_users(old self, self)
  claim @lines == old @lines and keeps_other_values(old @locks, @locks, place)

  if not @is_holder(place, seat) { panic("a task was started without one of its locks") }
  edit lock = @locks[place]
  Lent { name: lock.name, value: lock.value.take() }
}

// Takes a value back from its holder, and returns the lock's next holder. With no value, the lock
// has been dropped, so it's removed unless there is one.
pub inline fn LockTable.release(edit self, place: Int, seat: Seat, take value: V?) -> Seat? {
  claim 0 <= place < @lines.size
    and (old @lines)[place].size > 0
    and (old @lines)[place][0].seat == seat
  claim @lines == (old @lines).with_item_at(place, (old @lines)[place][1..])
  claim result == if @lines[place].size > 0 { some(@lines[place][0].seat) } else { none }
  claim identical(@locks[place].value, old value)
  claim if old value is none and result is none {
    @locks[place].is_vacant()
  } else {
    is_same_lock((old @locks)[place], @locks[place])
  }

  claim keeps_other_values(old @locks, @locks, place)
  claim every other: Seat {
    @held_by(other) == (old self).held_by(other) - Int(other == seat) + Int(result == other)
      and @awaited_by(other) == (old self).awaited_by(other) - Int(result == other)
  }

  if not @is_holder(place, seat) { panic("a task gave back a lock that it didn't hold") }
  edit lock = @locks[place]
  lock.value = value
  @lines = proof_only(@lines.with_item_at(place, @lines[place][1..]))
  if lock.use is :contested(index) {
    if @contests[index].move_up() is some(next_holder) { return next_holder }
    @spare_contests.push(index)
    @contest_places = proof_only(@contest_places.with_item_at(index, -1))
  }

  lock.use = :free
  @in_use -= 1
  if @locks[place].value is none { @remove(place) }
  none
}

// For a lock that was dropped while a step was in line, which now counts as the first to ask for
// it.
pub fn LockTable.renew(edit self, place: Int, step: Int) {
  proved require 0 <= place < @lines.size, @lines[place].size > 0, @lines[place][0].step == step
  claim @locks[place].first_step == step and keeps_other_values(old @locks, @locks, place)

  @locks[place].first_step = step
  @is_sorted = false
}

// Throws away a lock and its value. It panics if the lock is held or waited for.
pub fn LockTable.remove(edit self, place: Size) {
  claim place < @locks.size and @locks[place].is_vacant() and @locks.size == old @locks.size
  claim @locks[place].value is none and not has_lock(@locks, (old @locks)[place].name)
  claim every other, lock in @locks { other == place or identical(lock, (old @locks)[other]) }
  claim @lines == old @lines and @in_use == old @in_use

  edit lock = @locks[place]
  if lock.use is not :free { panic("a lock was removed twice, or while it was in use") }
  @directory.remove(lock.name, place)
  lock.use = :vacant
  lock.value = none
  @is_sorted = false
}

// Returns each lock's value by its name, in the order that the locks were first asked for.
pub fn LockTable.into_values(take self) -> Map<Int, V> {
  claim has_last_values(result, old @locks) and has_right_order(result, old @locks)

  _ = take @directory  // The outcome can use its memory.
  var locks = take @locks
  if not @is_sorted {
    locks.retain(lock => lock.use is not :vacant)
    locks.sort_with(is_listed_before)
  }

  values_of(locks)
}

fn values_of<V: Owned>(take locks: List<Lock<V>>) -> Map<Int, V> {
  proved require every j in 0..locks.size {
    every i in 0..j { locks[i].name != locks[j].name }
  }

  claim result.size == old locks.size and every place, lock in old locks {
    entry = result.entry_list()[place]
    entry.key == lock.name and lock.value is some(value) and identical(entry.value, value)
  }

  var values = Map<Int, V>()
  values.reserve(locks.size)
  for done, lock in take locks {
    invariant values.size == done and every place, listed in (old locks)[..done] {
      entry = values.entry_list()[place]
      entry.key == listed.name and listed.value is some(value) and identical(entry.value, value)
    }

    values[lock.name] = take lock.value else panic("a lock was never given back")
  }

  values
}

// A step asks for its locks in the order of their names.
fn is_listed_before<V: Owned>(a: Lock<V>, b: Lock<V>) -> Bool {
  (a.first_step, a.name) < (b.first_step, b.name)
}

// Says that there's an entry for each lock, with its value, and that there are no others.
pub spec fn has_last_values<V: Owned>(values: Map<Int, V>, locks: [Lock<V>]) -> Bool {
  (every lock in locks {
    lock.is_vacant() or (values.has(lock.name) and identical(some(values[lock.name]), lock.value))
  }) and every name, _ in values { has_lock(locks, name) }
}

// Says that the entries are in the order of the steps that first asked for them, and then by name.
pub spec fn has_right_order<V: Owned>(values: Map<Int, V>, locks: [Lock<V>]) -> Bool {
  every a in locks {
    every b in locks {
      if not a.is_vacant() and not b.is_vacant() and ranks_before(a, b) {
        values.position(a.name) is some(i) and values.position(b.name) is some(j) and i < j
      }
    }
  }
}

spec fn are_sorted<V: Owned>(locks: [Lock<V>]) -> Bool {
  every j, lock in locks {
    not lock.is_vacant() and every i in 0..j { ranks_before(locks[i], lock) }
  }
}

spec fn ranks_before<V: Owned>(a: Lock<V>, b: Lock<V>) -> Bool {
  (a.first_step, a.name) < (b.first_step, b.name)
}

// Two names never share a lock, and one name never has two.
pub proof fn each_name_has_one_lock<V: Owned>(table: LockTable<V>, a: Int, b: Int) {
  require 0 <= a < table.locks.size, 0 <= b < table.locks.size
  require not table.locks[a].is_vacant(), not table.locks[b].is_vacant()
  claim (table.locks[a].name == table.locks[b].name) == (a == b)
}

pub proof fn nobody_holds_an_idle_table<V: Owned>(table: LockTable<V>) {
  claim (table.in_use == 0) == every line in table.lines { line.size == 0 }
  claim if table.in_use == 0 {
    every seat: Seat { table.held_by(seat) == 0 and table.awaited_by(seat) == 0 }
  }
}

pub proof fn each_ticket_is_counted<V: Owned>(table: LockTable<V>) {
  claim every line in table.lines {
    every at, ticket in line {
      if at == 0 { table.held_by(ticket.seat) > 0 } else { table.awaited_by(ticket.seat) > 0 }
    }
  }
}

// Returns a ticket that's ahead of one of this task's.
pub spec fn LockTable.ahead_of(self, seat: Seat) -> Ticket {
  require @awaited_by(seat) > 0
  claim any line in @lines {
    line.size > 0
      and line[0] == result
      and any ticket in line { ticket.seat == seat and result.step < ticket.step }
  }

  line = @lines.first_where(each => waits_in(each, seat) > 0) else return Ticket { seat, step: 0 }
  line[0]
}
