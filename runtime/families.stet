// Knows when all of a task's descendants have ended, and keeps its children's results.
//
// A task's *guardian* is its nearest ancestor that hasn't ended, or else the run itself, and it's
// one of that guardian's *wards*. So a task has descendants left for just as long as it has wards.
// When a task ends, its wards pass to its guardian, and nothing has to be kept for the task itself.
//
// The wards are only counted. Each points to a family, and families are merged as in a union-find,
// so that passing on any number of wards takes one step.

import ./entries { Entry }
import ./far_future { Timed }
import ./locks { Seat }
import ./slots { Slots }
import ./stamps { LogicalTime }

type FamilyId = u32

// The first tasks are the run's children.
const the_run: FamilyId = 0

// `place` is where a task's result goes among its family's. It has none if its parent ended in the
// step that spawned it, and it then joins the family that its parent was in.
data Member { family: FamilyId = the_run, place: Size? = none, own_family: FamilyId? = none }

// A ward is *running* from when its step is admitted until that step has ended, and otherwise it's
// *asking*. One that's asking is sure to have another step.
data Wards {
  asking: u32 = 0,
  running: u32 = 0,
  latest_end: LogicalTime = 0,  // Of the steps that have been admitted, even for wards that ended.
  held_back: Entry? = none,     // The guardian, if it's out of the timeline.
}

data Family<T: Owned> {
  // The children since the parent's last wait. Only those that gave a result take up room.
  child_count: Size = 0,
  results: List<(Size, T)> = [],
  has_parent: Bool = true,

  // `wards` is only used in a *head*, which is a family that hasn't been merged into another.
  wards: Wards = Wards {},
  merged_into: FamilyId? = none,
  height: u8 = 0,
  users: u32 = 1,  // The parent, the members, and the families that were merged into this.
}

pub type Families<T: Owned> { members: List<Member> = [], all: Slots<Family<T>> }

// What's known of a wait, once its task is first in the timeline.
pub type Wait =
  | over
  | held_back           // A ward has another step to come. `start_step` will give the task back.
  | until(LogicalTime)  // It can't be over before this time.
  | undecided           // It's over now if the steps that are running all end their tasks.

pub fn Families.new() -> Families<T> {
  var all = Slots<Family<T>>.new()
  _ = all.add(Family {})
  Families { all }
}

pub inline fn Families.add_root(edit self, seat: Seat) { @add_entitled(seat, the_run) }

// Add a step's children in order, before its `end_step` or `end_task`.
pub inline fn Families.add_child(edit self, seat: Seat, parent: Seat, is_parent_ending: Bool) {
  if is_parent_ending { return @add(seat, @members[parent].family, none) }

  family = @members[parent].own_family else @all.add(Family {})
  @members[parent].own_family = family
  @add_entitled(seat, family)
}

inline fn Families.add_entitled(edit self, seat: Seat, family: FamilyId) {
  place = copy @all.items[family].child_count
  @all.items[family].child_count += 1
  @add(seat, family, place)
}

inline fn Families.add(edit self, seat: Seat, family: FamilyId, place: Size?) {
  if seat >= @members.size { @members.grow_to(Int(seat) + 1, Member {}) }
  @members[seat] = Member { family, place }
  @all.items[family].users += 1
  @all.items[@head_of(family)].wards.asking += 1
}

// Call this as a step is admitted. If it leaves a guardian that's held back with no ward that's
// sure to go on, it returns that guardian, with the earliest time that its wait could be over.
pub inline fn Families.start_step(edit self, seat: Seat, end: LogicalTime) -> Timed? {
  edit wards = @all.items[@head_of(@members[seat].family)].wards
  wards.asking -= 1
  wards.running += 1
  wards.latest_end = max(wards.latest_end, end)
  if wards.asking > 0 { return none }
  Timed { clock: wards.latest_end, entry: try wards.held_back.take() }
}

// For a step that made another request.
pub inline fn Families.end_step(edit self, seat: Seat) {
  edit wards = @all.items[@head_of(@members[seat].family)].wards
  wards.running -= 1
  wards.asking += 1
}

// Call this before `end_task`. The result is dropped if the parent has ended.
pub fn Families.give_result(edit self, seat: Seat, take result: T) {
  Member { family, place, .. } = copy @members[seat]
  if place is some(at) and @all.items[family].has_parent {
    @all.items[family].results.push((at, result))
  }
}

// For a task's last step.
pub inline fn Families.end_task(edit self, seat: Seat) {
  Member { family, own_family, .. } = copy @members[seat]
  head = @head_of(family)
  @all.items[head].wards.running -= 1
  if own_family is some(own) { @pass_on_wards(own, head) }
  @let_go(family)
}

fn Families.pass_on_wards(edit self, own: FamilyId, guardians: FamilyId) {
  @all.items[own].has_parent = false
  @all.items[own].results = []
  head = @head_of(own)
  passed = copy @all.items[head].wards
  edit wards = @all.items[guardians].wards
  wards.asking += passed.asking
  wards.running += passed.running
  wards.latest_end = max(wards.latest_end, passed.latest_end)
  if passed.asking > 0 or passed.running > 0 { @merge(head, guardians) }
  @let_go(own)
}

// The lower goes under the higher, so a head is never more than a few dozen links away.
fn Families.merge(edit self, head: FamilyId, guardians: FamilyId) {
  is_higher = @all.items[head].height > @all.items[guardians].height
  (low, high) = if is_higher { (guardians, head) } else { (head, guardians) }
  @all.items[high].wards = @all.items[guardians].wards
  @all.items[high].height = max(@all.items[high].height, @all.items[low].height + 1)
  @all.items[high].users += 1
  @all.items[low].merged_into = high
}

inline fn Families.let_go(edit self, family: FamilyId) {
  var at = family
  loop {
    @all.items[at].users -= 1
    if @all.items[at].users > 0 { return }
    @all.free(at)
    at = @all.items[at].merged_into else return
  }
}

inline fn Families.head_of(self, family: FamilyId) -> FamilyId {
  var at = family
  while @all.items[at].merged_into is some(next) { at = next }
  at
}

// Call this when a task whose request waits is first in the timeline.
pub fn Families.check_wait(edit self, task: Timed) -> Wait {
  own = @members[task.entry.seat].own_family else return :over
  edit wards = @all.items[@head_of(own)].wards
  if wards.asking > 0 {
    wards.held_back = task.entry
    return :held_back
  }

  if wards.latest_end > task.clock { return :until(wards.latest_end) }
  if wards.running > 0 { :undecided } else { :over }
}

// Returns an entry for each child since the task's last wait, once this one is over.
pub fn Families.take_results(edit self, seat: Seat) -> List<T?> {
  own = @members[seat].own_family else return []
  @all.items[own].take_results()
}

pub fn Families.take_first_results(edit self) -> List<T?> { @all.items[the_run].take_results() }

fn Family.take_results(edit self) -> List<T?> {
  var entries = List<T?>.filled_by(replace(edit @child_count, 0), _ => none)
  for (place, result) in take @results.take() { entries[place] = result }
  entries
}
