// Knows when all of a task's descendants have ended, and keeps its children's results.
//
// A task's *guardian* is its nearest ancestor that hasn't ended, or else the run itself, and it's
// one of that guardian's *wards*. So a task has descendants left for just as long as it has wards.
//
// Wards are only counted. Each is in a family, and when a parent ends, its family is left pointing
// to the one that it was in itself. That passes on any number of wards in one step. Now and then
// they're all moved to their guardians' families, so that nothing is kept for the tasks that have
// ended.

import ./entries { Entry }
import ./far_future { Timed }
import ./seats { Seat }
import ./slots { Slots }
import ./stamps { LogicalTime }

type FamilyId = u32

// The first tasks are the run's children.
const the_run: FamilyId = 0

// Tidying visits every seat, so it's done once there's a family to free for this many of them.
const seats_per_freed_family = 4

// For the claims, tasks are numbered as they're added, and each lists its ancestors' numbers.
spec data Birth { number: Int = 0, ancestors: List<Int> = [] }

// `result_index` is where a task's result goes among its family's. It has none in any but its
// parent's.
data Member {
  is_alive: Bool = false,
  family: FamilyId = the_run,
  result_index: Size? = none,
  own_family: FamilyId? = none,
  birth: ProofOnly<Birth> = proof_only(Birth {}),
}

// It's kept small, since a program that never waits has these too.
data Family {
  child_count: Size = 0,        // Since the parent's last wait.
  latest_end: LogicalTime = 0,  // Of the wards' steps, even for wards that have ended.
  passed_to: FamilyId? = none,  // It's none until the parent has ended.
  parent: ProofOnly<Seat> = proof_only(0),
}

// A ward is *running* from when its step is admitted until that step has ended, and otherwise it's
// *asking*. One that's asking is sure to have another step.
data Wards {
  asking: u32 = 0,
  running: u32 = 0,
  held_back: Entry? = none,  // Their guardian, while it's out of the timeline.
}

pub type Families<T: Owned> {
  members: List<Member> = [],
  all: Slots<Family>,
  orphaned: List<FamilyId> = [],  // The families whose parents have ended.

  // These are by family too, and only grow as they're needed. A child that gave no result takes up
  // no room.
  results: List<List<(Size, T)>> = [],
  wards: List<Wards> = [],

  // Wards aren't counted until a task waits. That would double the cost of a light step in some
  // programs that never do.
  pub readonly is_counting: Bool = false,

  // For each family, the one whose parent is its members' guardian.
  heirs: ProofOnly<List<FamilyId>> = proof_only([the_run]),
  last_birth: ProofOnly<Birth> = proof_only(Birth {}),
}
  claim @all.is_tidy() and @heirs.size == @all.items.size and has_parent(@all, the_run)
  claim every member in @members { @all.is_taken(member.family) }
  // Following `passed_to` leads to the heir.
  claim every id, family in @all.items {
    if @all.is_taken(id) {
      has_parent(@all, @heirs[id])
        and if family.passed_to is some(next) {
          @all.is_taken(next)
            and @heirs[id] == @heirs[next]
            and any each in @orphaned { each == id }
        } else {
          @heirs[id] == id
        }
    }
  }
  claim every j, id in @orphaned {
    @all.is_taken(id) and not has_parent(@all, id) and every i in 0..j { @orphaned[i] != id }
  }
  // A parent and its family know each other.
  claim every seat, member in @members {
    if member.is_alive and member.own_family is some(own) {
      own != the_run and has_parent(@all, own) and @all.items[own].parent == seat
    }
  }
  claim every id, family in @all.items {
    if id != the_run and has_parent(@all, id) {
      @members.get(family.parent) is some(parent)
        and parent.is_alive
        and parent.own_family is some(own)
        and own == id
    }
  }
  claim every j, member in @members {
    if member.is_alive {
      member.birth.number <= @last_birth.number
        and (every ancestor in member.birth.ancestors { ancestor < member.birth.number })
        and every i, other in @members {
          i == j or not other.is_alive or other.birth.number != member.birth.number
        }
    }
  }
  // A task's guardian is elder, and each other ancestor that's alive is also the guardian's.
  claim every member in @members {
    if member.is_alive and @heirs[member.family] != the_run {
      @members[@all.items[@heirs[member.family]].parent].birth.number < member.birth.number
    }
  }
  claim every member in @members {
    every ancestor in @members {
      if descends(member, ancestor) {
        heir = @heirs[member.family]
        guardian = @members.get(@all.items[heir].parent) else Member {}
        heir != the_run and (ancestor.own_family == heir or descends(guardian, ancestor))
      }
    }
  }
  // A task's result can only go to its own parent, or to the run if it has none.
  claim every member in @members {
    if member.is_alive and member.result_index is not none and has_parent(@all, member.family) {
      is_child_in(@members, @all, member.family, member.birth)
    }
  }
  // The counts are right.
  claim @wards.size == if @is_counting { @all.items.size } else { 0 }
  claim every id, wards in @wards {
    wards.asking + wards.running == count_wards(@members, @heirs, id)
  }

spec fn has_parent(all: Slots<Family>, id: Int) -> Bool {
  all.is_taken(id) and all.items[id].passed_to is none
}

spec fn descends(member: Member, ancestor: Member) -> Bool {
  member.is_alive and ancestor.is_alive and member.birth.ancestors.has(ancestor.birth.number)
}

spec fn is_child_in(members: [Member], all: Slots<Family>, id: FamilyId, birth: Birth) -> Bool {
  if id == the_run { return birth.ancestors.size == 0 }
  id < all.items.size
    and members.get(all.items[id].parent) is some(parent)
    and birth.ancestors.last() == parent.birth.number
}

spec fn count_wards(members: [Member], heirs: [FamilyId], id: Int) -> Int {
  members.count(member => is_ward(member, heirs, id))
}

spec fn is_ward(member: Member, heirs: [FamilyId], id: Int) -> Bool {
  member.is_alive and member.family < heirs.size and heirs[member.family] == id
}

// Says that every descendant of this task has ended.
pub spec fn Families.has_no_descendants(self, seat: Seat) -> Bool {
  opaque
  seat < @members.size and every member in @members { not descends(member, @members[seat]) }
}

// What's known of a wait, once its task is first in the timeline.
pub type Wait =
  | over
  | held_back           // A ward has another step to come. `start_step` will give the task back.
  | until(LogicalTime)  // It can't be over before this time.
  | undecided           // It's over now if the steps that are running all end their tasks.

pub fn Families.new() -> Families<T> {
  var all = Slots<Family>.new()
  _ = all.add(Family {})
  Families { all }
}

pub inline fn Families.add_root(edit self, seat: Seat) {
  @add(seat, the_run, @all.items[the_run].next_result_index(), proof_only(Birth {}))
}

// Add a step's children in order, before its `end_step` or `end_task`. A parent that's ending will
// never wait for them, so they go straight to its guardian.
pub inline fn Families.add_child(edit self, seat: Seat, parent: Seat, is_parent_ending: Bool) {
  require @members[parent].is_alive
  claim @members[seat].birth.ancestors
    == (old @members)[parent].birth.ancestors
      + if is_parent_ending { [] } else { [(old @members)[parent].birth.number] }

  birth = copy @members[parent].birth
  if is_parent_ending { return @add(seat, @members[parent].family, none, birth) }

  family = @members[parent].own_family else @start_family(parent)
  result_index = @all.items[family].next_result_index()
  @add(
    seat,
    family,
    result_index,
    proof_only(Birth { ancestors: birth.ancestors + [birth.number] }),
  )
}

inline fn Family.next_result_index(edit self) -> Size {
  replace(edit @child_count, @child_count + 1)
}

inline fn Families.start_family(edit self, parent: Seat) -> FamilyId {
  proved require parent < @members.size,
    @members[parent].is_alive,
    @members[parent].own_family is none
  claim identical(@members, (old @members).with_item_at(parent, Member {
    ..(old @members)[parent],
    own_family: result,
  }))

  id = @all.add(Family { parent: proof_only(parent) })
  @members[parent].own_family = id
  @heirs = proof_only(if id < @heirs.size { @heirs.with_item_at(id, id) } else { @heirs + [id] })
  if @is_counting and id == @wards.size { @wards.push(Wards {}) }
  proof same_wards(old @members, old @heirs, @members, @heirs)
  id
}

proof fn same_wards(before: [Member], old_heirs: [FamilyId], after: [Member], heirs: [FamilyId]) {
  require before.size == after.size
  require every seat in 0..after.size {
    every id: Int {
      is_ward(after[seat], heirs, id) == is_ward(before[seat], old_heirs, id)
    }
  }

  claim every id: Int {
    count_wards(after, heirs, id) == count_wards(before, old_heirs, id)
  }

  if after.size > 0 {
    same_wards(before[..after.size - 1], old_heirs, after[..after.size - 1], heirs)
  }
}

// Only the ancestors in `birth` are used.
inline fn Families.add(
  edit self,
  seat: Seat,
  family: FamilyId,
  result_index: Size?,
  birth: ProofOnly<Birth>,
) {
  proved require @all.is_taken(family)
  proved require every number in birth.ancestors { number <= @last_birth.number }
  proved require every ancestor in @members {
    if ancestor.is_alive and birth.ancestors.has(ancestor.birth.number) {
      heir = @heirs[family]
      guardian = @members.get(@all.items[heir].parent) else Member {}
      heir != the_run and (ancestor.own_family == heir or descends(guardian, ancestor))
    }
  }

  proved require result_index is none or is_child_in(@members, @all, family, birth)
  claim seat < @members.size and @members[seat].birth.ancestors == birth.ancestors

  if seat == @members.size { @members.push(Member {}) }
  if @members[seat].is_alive { panic("two tasks had one seat") }
  if @is_counting {
    guardians = @guardians_family(family)
    @wards[guardians].asking += 1
  }

  @last_birth = proof_only(Birth { number: @last_birth.number + 1, ancestors: birth.ancestors })
  @members[seat] = Member { is_alive: true, family, result_index, birth: @last_birth }
}

// Call this before the first `check_wait`. Then call `start_step` again for each step that's
// running.
pub fn Families.start_counting(edit self) {
  require not @is_counting
  claim @is_counting

  @tidy()
  var wards = List.filled(@all.items.size, Wards {})
  for member in @members {
    invariant wards.size == @all.items.size

    if member.is_alive { wards[member.family].asking += 1 }
  }

  (@wards, @is_counting) = (wards, true)
}

// Call this as a step is admitted. If it leaves a guardian that's held back with no ward that's
// sure to go on, it returns that guardian, with the earliest time that its wait could be over.
pub inline fn Families.start_step(edit self, seat: Seat, end: LogicalTime) -> Timed? {
  claim if result is some(guardian) { guardian.clock >= end }

  if not @is_counting { return none }

  guardians = @guardians_family(@members[seat].family)
  @all.items[guardians].last_until(end)
  edit wards = @wards[guardians]
  wards.asking -= 1
  wards.running += 1
  if wards.asking > 0 { return none }
  Timed { clock: @all.items[guardians].latest_end, entry: try wards.held_back.take() }
}

inline fn Family.last_until(edit self, end: LogicalTime) { @latest_end = max(@latest_end, end) }

// For a step that made another request.
pub inline fn Families.end_step(edit self, seat: Seat) {
  if not @is_counting { return }

  guardians = @guardians_family(@members[seat].family)
  @wards[guardians].running -= 1
  @wards[guardians].asking += 1
}

// Call this before `end_task`. The result is dropped if the parent has ended.
pub fn Families.give_result(edit self, seat: Seat, take value: T) {
  spec member = (old @members)[seat]
  claim every id: FamilyId {
    identical(
      @given_to(id),
      if id == member.family and has_parent(@all, id) and member.result_index is some(at) {
        (old self).given_to(id) + [(at, old value)]
      } else {
        (old self).given_to(id)
      },
    )
  }

  Member { family, result_index, .. } = copy @members[seat]
  if result_index is some(at) and @all.items[family].passed_to is none {
    while family >= @results.size { @results.push([]) }
    @results[family].push((at, value))
  }
}

spec fn Families.given_to(self, family: FamilyId) -> [(Size, T)] {
  if family < @results.size { @results[family] } else { [] }
}

// For a task's last step.
pub inline fn Families.end_task(edit self, seat: Seat, end: LogicalTime) {
  @leave(seat, end)
  if @orphaned.size * seats_per_freed_family > @members.size { @tidy() }
}

inline fn Families.leave(edit self, seat: Seat, end: LogicalTime) {
  require @members[seat].is_alive

  // No other task is taken to have ended, or gets other ancestors.
  claim identical(@members, (old @members).with_item_at(seat, Member {
    ..(old @members)[seat],
    is_alive: false,
  }))

  var family = copy @members[seat].family
  if @is_counting {
    family = @guardians_family(family)
    @wards[family].running -= 1
  }

  @members[seat].is_alive = false
  @all.items[family].last_until(end)
  own = @members[seat].own_family else return
  @all.items[own].passed_to = family
  @orphaned.push(own)
  if own < @results.size { @results[own] = [] }
  if @is_counting {
    passed = replace(edit @wards[own], Wards {})
    @wards[family].asking += passed.asking
    @wards[family].running += passed.running
    @all.items[family].last_until(@all.items[own].latest_end)
  }

  proof wards_pass_on(@members, @heirs, own, @heirs[family])
  @heirs = proof_only(with_new_heir(@heirs, own, @heirs[family]))
}

spec fn with_new_heir(heirs: [FamilyId], from: FamilyId, to: FamilyId) -> [FamilyId] {
  heirs.map(heir => if heir == from { to } else { heir })
}

proof fn wards_pass_on(members: [Member], heirs: [FamilyId], from: FamilyId, to: FamilyId) {
  require from != to
  claim every id: Int {
    count_wards(members, with_new_heir(heirs, from, to), id)
      == if id == from {
        0
      } else {
        count_wards(members, heirs, id)
          + if id == to { count_wards(members, heirs, from) } else { 0 }
      }
  }

  if members.size > 0 { wards_pass_on(members[..members.size - 1], heirs, from, to) }
}

// Moves every task to its guardian's family, and frees the families whose parents have ended.
fn Families.tidy(edit self) {
  claim @orphaned.size == 0 and @is_counting == old @is_counting
  claim are_moved(old @members, @members, @heirs) and @members.size == old @members.size

  var heirs = List.filled_by(@all.items.size, family => FamilyId(family))
  for index in reverse 0..@orphaned.size {
    invariant @orphaned == old @orphaned
      and @heirs == old @heirs
      and identical(@members, old @members)
    invariant heirs.size == @heirs.size and every id in 0..heirs.size {
      heirs[id] == if @orphaned[index..].has(FamilyId(id)) { @heirs[id] } else { id }
    }

    family = copy @orphaned[index]
    heirs[family] = @guardians_family(family)
    @all.items[heirs[family]].last_until(@all.items[family].latest_end)
  }

  for done, edit member in @members {
    invariant @members.size == old @members.size
      and identical(@members[done..], (old @members)[done..])
    invariant are_moved((old @members)[..done], @members, @heirs)

    heir = heirs[member.family]
    member.result_index = if heir != member.family { none } else { member.result_index }
    member.family = heir
  }

  proof same_wards(old @members, @heirs, @members, @heirs)
  spec before = @all
  for done, family in @orphaned {
    invariant @all.is_tidy() and identical(@all.items, before.items)
    invariant every id: FamilyId {
      @all.is_taken(id) == (before.is_taken(id) and not @orphaned[..done].has(id))
    }

    @all.free(family)
  }

  @orphaned.clear()
}

spec fn are_moved(before: [Member], after: [Member], heirs: [FamilyId]) -> Bool {
  before.size <= after.size and every seat, member in before {
    member.family < heirs.size and identical(after[seat], Member {
      ..member,
      family: heirs[member.family],
      result_index: if heirs[member.family] == member.family { member.result_index } else { none },
    })
  }
}

// It halves the path as it goes, so that a long one isn't walked again.
fn Families.guardians_family(edit self, family: FamilyId) -> FamilyId {
  proved require @all.is_taken(family)
  claim result == @heirs[family] and has_same_parents(old @all, @all)

  var at = family
  while @all.items[at].passed_to is some(next) {
    invariant @all.is_taken(at)
      and @heirs[at] == @heirs[family]
      and has_same_parents(old @all, @all)

    after = @all.items[next].passed_to else return next
    @all.items[at].passed_to = after
    at = after
  }

  at
}

spec fn has_same_parents(before: Slots<Family>, after: Slots<Family>) -> Bool {
  before.items.size == after.items.size and every id, family in before.items {
    after.is_taken(id) == before.is_taken(id)
      and after.items[id].parent == family.parent
      and (after.items[id].passed_to is none) == (family.passed_to is none)
  }
}

// A task's families are fetched in two stages, since the first tells where they are.
pub inline fn Families.prefetch_member(self, seat: Seat) { @members.prefetch(seat) }

pub inline fn Families.prefetch_families(self, seat: Seat) {
  @all.items.prefetch(@members[seat].family)
  @all.items.prefetch(@members[seat].own_family else the_run)
}

// Call this when a task whose request waits is first in the timeline.
pub fn Families.check_wait(edit self, task: Timed) -> Wait {
  require @is_counting, @members[task.entry.seat].is_alive
  claim if result is :over { @has_no_descendants(task.entry.seat) }
  claim if result is :until(clock) { clock > task.clock }

  proof @descendants_are_counted(task.entry.seat)
  own = @members[task.entry.seat].own_family else return :over
  edit wards = @wards[own]
  if wards.asking > 0 {
    wards.held_back = task.entry
    return :held_back
  }

  latest_end = @all.items[own].latest_end
  if latest_end > task.clock { return :until(latest_end) }
  if wards.running > 0 { :undecided } else { :over }
}

proof fn Families.descendants_are_counted(self, seat: Seat) {
  require seat < @members.size
  claim @has_no_descendants(seat)
    or (@members[seat].own_family is some(own) and count_wards(@members, @heirs, own) > 0)

  prove every other in 0..@members.size {
    if descends(@members[other], @members[seat]) {
      @members[seat].own_family is some(own) and count_wards(@members, @heirs, own) > 0
    }
  } by {
    @a_guardian_is_a_ward(other, seat)
  }
}

// Going from guardian to guardian leads from any descendant to a ward.
proof fn Families.a_guardian_is_a_ward(self, descendant: Int, seat: Seat) {
  require 0 <= descendant < @members.size, seat < @members.size
  require descends(@members[descendant], @members[seat])
  decreases @members[descendant].birth.number - @members[seat].birth.number
  claim @members[seat].own_family is some(own) and count_wards(@members, @heirs, own) > 0

  heir = @heirs[@members[descendant].family]
  if @members[seat].own_family != heir { @a_guardian_is_a_ward(@all.items[heir].parent, seat) }
}

// Returns an entry for each child since the task's last wait, once this one is over.
pub fn Families.take_results(edit self, seat: Seat) -> List<T?> {
  own = @members[seat].own_family else return []
  @collect(own)
}

pub fn Families.take_first_results(edit self) -> List<T?> { @collect(the_run) }

fn Families.collect(edit self, family: FamilyId) -> List<T?> {
  // Each result is at the index that it was given for, and none is left to be collected again.
  claim result.size == (old @all).items[family].child_count
  claim has_entries(result, (old self).given_to(family))
  claim @all.items[family].child_count == 0 and @given_to(family).size == 0

  var entries = List<T?>.filled_by(replace(edit @all.items[family].child_count, 0), _ => none)
  if family < @results.size {
    for (result_index, value) in take @results[family].take() {
      if entries[result_index] is not none { panic("two children had one result index") }
      entries[result_index] = value
    }
  }

  entries
}

spec fn has_entries<T: Owned>(entries: [T?], given: [(Size, T)]) -> Bool {
  (every each in given {
    entries.get(each.0) is some(some(value)) and identical(value, each.1)
  })
    and every result_index, entry in entries {
      entry is none or any each in given { each.0 == result_index }
    }
}
