// Starts fetching what the next steps will need into the cache. None of this changes any state.

part of scheduler

// A worker that runs alone can keep about this many tasks and locks in its own cache.
const cached_items = 2000

// A worker that's alone fetches in stages, since each finds its address in what the one before has
// fetched. These say how many steps ahead each stage is. A fetch from memory takes as long as a few
// light steps, so the stages are at least four apart. A task leads to the places of its locks, and
// those to the locks. Its record as a member, which is fetched with it, leads to its families.
const task_lead = 12
const places_lead = task_lead - 4
const locks_lead = places_lead - 4
const families_lead = task_lead / 2

// A batch is admitted all at once, so each stage is begun for all of its steps before the next.
fn Scheduler.prefetch_batch(self) {
  upcoming = @timeline.upcoming().first_items(max_batch_size)
  for entry in upcoming { @tasks.items.prefetch(entry.seat) }
  for entry in upcoming { @locks.prefetch_places(@tasks.items[entry.seat].ask.locks) }
  for entry in upcoming { @locks.prefetch_locks(@tasks.items[entry.seat].ask.locks) }
}

// Call this before each step that runs in place, once the run has outgrown the cache.
inline fn Scheduler.prefetch_in_place(self, upcoming: [Entry], step: Step<T, V>) {
  if upcoming.size <= task_lead { return }
  @tasks.items.prefetch(upcoming[task_lead].seat)
  step.prefetch(
    @tasks.items[upcoming[places_lead].seat].ask.locks,
    @tasks.items[upcoming[locks_lead].seat].ask.locks,
  )

  if @tasks.items.size <= cached_items { return }
  @families.prefetch_member(upcoming[task_lead].seat)
  @families.prefetch_families(upcoming[families_lead].seat)
}
