// Starts fetching what the next steps will need into the cache. None of this changes any state.

part of scheduler

// A worker that runs alone can keep about this many tasks and locks in its own cache.
const cached_items = 2000

fn Scheduler.prefetch_batch(self) {
  upcoming = @timeline.upcoming().first_items(max_batch_size)
  for entry in upcoming { @tasks.items.prefetch(entry.seat) }
  for entry in upcoming { @locks.prefetch_places(@tasks.items[entry.seat].ask.locks) }
  for entry in upcoming { @locks.prefetch_locks(@tasks.items[entry.seat].ask.locks) }
}

// Starts fetching what the steps that are due next will need.
inline fn Scheduler.prefetch(self, upcoming: [Entry], step: Step<T, V>) {
  if upcoming.size <= 12 { return }
  @tasks.items.prefetch(upcoming[12].seat)
  step.prefetch(@tasks.items[upcoming[8].seat].ask.locks, @tasks.items[upcoming[4].seat].ask.locks)
  if @tasks.items.size <= cached_items { return }
  @families.prefetch_member(upcoming[12].seat)
  @families.prefetch_families(upcoming[6].seat)
}
