// Gives each new task a seat, and frees the seats of those that have finished.

part of scheduler

// It isn't worth going through the timeline to free fewer seats than this.
const min_sweep = 32

inline fn Scheduler.add_task(edit self, stamp: Stamp, take ask: Ask<T>) -> Seat {
  proved require stamp.task.spawned_by <= @step_count
  claim keeps_elders_first(old @timeline, @timeline, stamp.task.spawned_by)
  claim keeps_tasks(old @tasks, @tasks) and @task_count == old @task_count + 1
  claim @taken == old @taken and @timeline.now == old @timeline.now
  claim not (old @tasks).is_taken(result)
    and @tasks.is_taken(result)
    and @tasks.items[result].stamp == stamp
    and identical(@tasks.items[result].ask, old ask)

  // A seat that's used again has no tickets left from its last task.
  proof @tickets_are_for_taken_seats()
  seat = @tasks.add(Task { ask, stamp: proof_only(stamp) })
  book(edit @timeline, stamp, seat)
  @task_count += 1
  seat
}

proof fn Scheduler.tickets_are_for_taken_seats(self) {
  claim every line in @locks.lines {
    every ticket in line { @tasks.is_taken(ticket.seat) }
  } by {
    locks.each_ticket_is_counted(@locks)
  }
}

// Says that each task from before is still in its seat, just as it was.
spec fn keeps_tasks<T: Owned>(before: Slots<Task<T>>, after: Slots<Task<T>>) -> Bool {
  every seat, task in before.items {
    if before.is_taken(seat) { after.is_taken(seat) and identical(after.items[seat], task) }
  }
}

// Says that nothing has been put ahead of a task that was spawned before this step.
spec fn keeps_elders_first(before: Timeline, after: Timeline, step: Int) -> Bool {
  every entry: Entry {
    if entry.spawned_by < step and before.has_none_before(entry) { after.has_none_before(entry) }
  }
}

// Their parents have to be among the steps from number `since` on.
inline fn Scheduler.add_children(edit self, edit step: Step<T, V>, since: Int) {
  claim keeps_tasks(old @tasks, @tasks)
    and @taken == old @taken
    and @timeline.now == old @timeline.now
  claim step.children.size == 0 and @task_count == old @task_count + old step.children.size
  claim every child in old step.children { has_child(@tasks, child) }
  claim keeps_elders_first(old @timeline, @timeline, since)

  for edit child in step.children {
    if not (since <= child.stamp.task.spawned_by <= @step_count) {
      panic("a child has the wrong parent")
    }

    is_parent_ending = @tasks.items[child.parent].ask.state is none
    seat = @add_task(child.stamp, replace(edit child.ask, Ask.blank()))
    @families.add_child(seat, child.parent, is_parent_ending)
  }

  step.children.clear()
}

spec fn has_child<T: Owned>(tasks: Slots<Task<T>>, child: Child<T>) -> Bool {
  any seat, task in tasks.items {
    tasks.is_taken(seat) and task.stamp == child.stamp and identical(task.ask, child.ask)
  }
}

inline fn give_results<T: Owned, V: Owned>(edit families: Families<T>, edit step: Step<T, V>) {
  while take step.given.pop() is some((seat, value)) { families.give_result(seat, value) }
}

// Records that a task's last step ends at this time. The task keeps its seat until that's freed.
inline fn Scheduler.end_task(edit self, seat: Seat, end: LogicalTime) {
  claim identical(self, Scheduler {
    ..old self,
    families: @families,
    finished_count: @finished_count,
  })

  @families.end_task(seat, end)
  @finished_count += 1
}

inline fn Scheduler.free_seat(edit self, first: Entry) {
  proved require @is_next(first), has_finished(@tasks.items[first.seat])
  claim @taken == (old @taken)[1..] and not @tasks.is_taken(first.seat)
  claim identical(@timeline, old @timeline)
  claim @steps_out == old @steps_out and @ready.size == old @ready.size

  @tasks.free(first.seat)
  @finished_count -= 1
  @taken = proof_only(@taken[1..])
}

// A task that finishes in a shared step keeps its seat until the time that the step ends, which may
// be far off. This frees all such seats now.
pub fn Scheduler.sweep(edit self) {
  proved require @taken.size == 0
  claim @taken.size == 0 and @steps_out == old @steps_out and @ready.size == old @ready.size

  var rest = replace(edit @timeline, Timeline.new(@timeline.now))
  while rest.first() is some(entry) {
    invariant every timed: Timed {
      @timeline.count(timed) + rest.count(timed) == Int(is_booked(@tasks, timed))
    }

    invariant @tasks.is_tidy() and identical(@tasks.items, old @tasks.items)
    invariant every seat, task in @tasks.items { @tasks.is_taken(seat) or has_finished(task) }

    rest.remove_first()
    if @tasks.items[entry.seat].status is :idle and @tasks.items[entry.seat].ask.state is none {
      @tasks.free(entry.seat)
    } else {
      book(edit @timeline, Stamp { clock: rest.now, task: entry.task() }, entry.seat)
    }
  }

  @finished_count = 0
}
