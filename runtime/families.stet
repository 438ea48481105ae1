// Knows when all of a task's descendants have ended, and keeps its children's results.
//
// A task's *guardian* is its nearest ancestor that hasn't ended, or else the run itself, and it's
// one of that guardian's *wards*. So a task has descendants left for just as long as it has wards.
//
// Wards are only counted. Each is in a family, and when a parent ends, its family is left pointing
// to the one that it was in itself. That passes on any number of wards in one step. Now and then
// they're all moved to their guardians' families, so that nothing is kept for the tasks that have
// ended.

import ./entries { Entry }
import ./far_future { Timed }
import ./locks { Seat }
import ./slots { Slots }
import ./stamps { LogicalTime }

type FamilyId = u32

// The first tasks are the run's children.
const the_run: FamilyId = 0

// Tidying visits every seat, so it's done once there's a family to free for this many of them.
const seats_per_freed_family = 4

// `place` is where a task's result goes among its family's. It has none in any but its parent's.
data Member { family: FamilyId = the_run, place: Size? = none, own_family: FamilyId? = none }

// It's kept small, since a program that never waits has these too.
data Family {
  child_count: Size = 0,        // Since the parent's last wait.
  latest_end: LogicalTime = 0,  // Of the wards' steps, even for wards that have ended.
  passed_to: FamilyId? = none,  // It's none until the parent has ended.
}

// A ward is *running* from when its step is admitted until that step has ended, and otherwise it's
// *asking*. One that's asking is sure to have another step.
data Wards {
  asking: u32 = 0,
  running: u32 = 0,
  held_back: Entry? = none,  // Their guardian, while it's out of the timeline.
}

pub type Families<T: Owned> {
  members: List<Member> = [],
  all: Slots<Family>,
  orphaned: List<FamilyId> = [],  // The families whose parents have ended.

  // These are by family too, and only grow as they're needed. A child that gave no result takes up
  // no room.
  results: List<List<(Size, T)>> = [],
  wards: List<Wards> = [],

  // Wards aren't counted until a task waits. That would double the cost of a light step in some
  // programs that never do.
  pub readonly is_counting: Bool = false,
}

// What's known of a wait, once its task is first in the timeline.
pub type Wait =
  | over
  | held_back           // A ward has another step to come. `start_step` will give the task back.
  | until(LogicalTime)  // It can't be over before this time.
  | undecided           // It's over now if the steps that are running all end their tasks.

pub fn Families.new() -> Families<T> {
  var all = Slots<Family>.new()
  _ = all.add(Family {})
  Families { all }
}

pub inline fn Families.add_root(edit self, seat: Seat) { @add_entitled(seat, the_run) }

// Add a step's children in order, before its `end_step` or `end_task`.
pub inline fn Families.add_child(edit self, seat: Seat, parent: Seat, is_parent_ending: Bool) {
  if is_parent_ending { return @add(seat, @members[parent].family, none) }

  family = @members[parent].own_family else @all.add(Family {})
  if @is_counting { @wards.grow_to(@all.items.size, Wards {}) }
  @members[parent].own_family = family
  @add_entitled(seat, family)
}

inline fn Families.add_entitled(edit self, seat: Seat, family: FamilyId) {
  place = copy @all.items[family].child_count
  @all.items[family].child_count += 1
  @add(seat, family, place)
}

inline fn Families.add(edit self, seat: Seat, family: FamilyId, place: Size?) {
  while seat >= @members.size { @members.push(Member {}) }
  @members[seat] = Member { family, place }
  if @is_counting { @count(seat) }
}

// Call this before the first `check_wait`. Then call `count` for each task that hasn't ended, and
// `start_step` again for each step that's running.
pub fn Families.start_counting(edit self) {
  @tidy()
  @wards.grow_to(@all.items.size, Wards {})
  @is_counting = true
}

pub fn Families.count(edit self, seat: Seat) {
  guardians = @guardians_family(@members[seat].family)
  @wards[guardians].asking += 1
}

// Call this as a step is admitted. If it leaves a guardian that's held back with no ward that's
// sure to go on, it returns that guardian, with the earliest time that its wait could be over.
pub inline fn Families.start_step(edit self, seat: Seat, end: LogicalTime) -> Timed? {
  if not @is_counting { return none }

  guardians = @guardians_family(@members[seat].family)
  @all.items[guardians].last_until(end)
  edit wards = @wards[guardians]
  wards.asking -= 1
  wards.running += 1
  if wards.asking > 0 { return none }
  Timed { clock: @all.items[guardians].latest_end, entry: try wards.held_back.take() }
}

inline fn Family.last_until(edit self, end: LogicalTime) { @latest_end = max(@latest_end, end) }

// For a step that made another request.
pub inline fn Families.end_step(edit self, seat: Seat) {
  if not @is_counting { return }

  guardians = @guardians_family(@members[seat].family)
  @wards[guardians].running -= 1
  @wards[guardians].asking += 1
}

// Call this before `end_task`. The result is dropped if the parent has ended.
pub fn Families.give_result(edit self, seat: Seat, take result: T) {
  Member { family, place, .. } = copy @members[seat]
  if place is some(at) and @all.items[family].passed_to is none {
    while family >= @results.size { @results.push([]) }
    @results[family].push((at, result))
  }
}

// For a task's last step.
pub inline fn Families.end_task(edit self, seat: Seat, end: LogicalTime) {
  var family = copy @members[seat].family
  if @is_counting {
    family = @guardians_family(family)
    @wards[family].running -= 1
  }

  @all.items[family].last_until(end)
  own = @members[seat].own_family else return
  @all.items[own].passed_to = family
  if own < @results.size { @results[own] = [] }
  if @is_counting { @pass_on_wards(own, family) }
  @orphaned.push(own)
  if @orphaned.size * seats_per_freed_family >= @members.size { @tidy() }
}

fn Families.pass_on_wards(edit self, from: FamilyId, to: FamilyId) {
  passed = replace(edit @wards[from], Wards {})
  @wards[to].asking += passed.asking
  @wards[to].running += passed.running
  @all.items[to].last_until(@all.items[from].latest_end)
}

// Moves every task to its guardian's family, and frees the families whose parents have ended.
fn Families.tidy(edit self) {
  var heirs = List.filled_by(@all.items.size, family => FamilyId(family))
  for index in reverse 0..@orphaned.size {
    family = copy @orphaned[index]
    heirs[family] = @guardians_family(family)
    @all.items[heirs[family]].last_until(@all.items[family].latest_end)
  }

  for edit member in @members {
    heir = heirs[member.family]
    member.place = if heir != member.family { none } else { member.place }
    member.family = heir
  }

  while @orphaned.pop() is some(family) { @all.free(family) }
}

// It halves the path as it goes, so that a long one isn't walked again.
fn Families.guardians_family(edit self, family: FamilyId) -> FamilyId {
  var at = family
  while @all.items[at].passed_to is some(next) {
    after = @all.items[next].passed_to else return next
    @all.items[at].passed_to = after
    at = after
  }

  at
}

// A task's families are fetched in two stages, since the first tells where they are.
pub inline fn Families.prefetch_member(self, seat: Seat) { @members.prefetch(seat) }

pub inline fn Families.prefetch_families(self, seat: Seat) {
  @all.items.prefetch(@members[seat].family)
  @all.items.prefetch(@members[seat].own_family else the_run)
}

// Call this when a task whose request waits is first in the timeline.
pub fn Families.check_wait(edit self, task: Timed) -> Wait {
  require @is_counting

  own = @members[task.entry.seat].own_family else return :over
  edit wards = @wards[own]
  if wards.asking > 0 {
    wards.held_back = task.entry
    return :held_back
  }

  latest_end = @all.items[own].latest_end
  if latest_end > task.clock { return :until(latest_end) }
  if wards.running > 0 { :undecided } else { :over }
}

// Returns an entry for each child since the task's last wait, once this one is over.
pub fn Families.take_results(edit self, seat: Seat) -> List<T?> {
  own = @members[seat].own_family else return []
  @collect(own)
}

pub fn Families.take_first_results(edit self) -> List<T?> { @collect(the_run) }

fn Families.collect(edit self, family: FamilyId) -> List<T?> {
  var entries = List<T?>.filled_by(replace(edit @all.items[family].child_count, 0), _ => none)
  if family < @results.size {
    for (place, result) in take @results[family].take() { entries[place] = result }
  }

  entries
}
