// Logical time. Every request has a stamp, and stamps decide who goes first. Nothing in one depends
// on how fast anything ran.

// Names a task by its ancestry. Steps are numbered from 1 in the order of their stamps, so the one
// number in `spawned_by` ranks the parent's whole ancestry, however long that is.
pub data TaskId {
  spawned_by: Int,   // The step that spawned the task, or 0 if the run began with it.
  birth_order: u32,  // How many tasks that step had spawned before this one.
}

// The work that a task and its ancestors have declared. It's wide so that no run can overflow it.
pub type LogicalTime = i128

pub data Stamp { clock: LogicalTime, task: TaskId }

pub fn Stamp.is_before(self, other: Stamp) -> Bool {
  if @clock != other.clock { return @clock < other.clock }
  if @task.spawned_by != other.task.spawned_by { return @task.spawned_by < other.task.spawned_by }
  @task.birth_order < other.task.birth_order
}

// Returns the stamp of the task's next request, if this one declares `work`.
pub fn Stamp.after(self, work: Size) -> Stamp {
  claim result.task == @task and result.clock == @clock + work
  claim not result.is_before(self)

  Stamp { clock: @clock + work, task: @task }
}

// Returns the first stamp of a child that step number `step` spawns, where `self` is the parent's
// stamp at the end of that step.
pub fn Stamp.of_child(self, step: Int, birth_order: u32) -> Stamp {
  require step > @task.spawned_by

  // So a running task's own stamp is a lower bound for all that it may spawn.
  claim @is_before(result)
  claim result.clock == @clock and result.task == TaskId { spawned_by: step, birth_order }

  Stamp { clock: @clock, task: TaskId { spawned_by: step, birth_order } }
}

pub proof fn less_work_goes_first(a: Stamp, b: Stamp) {
  claim if a.clock < b.clock { a.is_before(b) }
}

pub proof fn no_tie_is_left_open(a: Stamp, b: Stamp) {
  claim if a.task != b.task { a.is_before(b) != b.is_before(a) }
  claim not a.is_before(a)
}

pub proof fn the_order_has_no_cycles(a: Stamp, b: Stamp, c: Stamp) {
  claim if a.is_before(b) and b.is_before(c) { a.is_before(c) }
}
