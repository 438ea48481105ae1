// Hands shared steps to the workers in batches, and takes the batches back.

part of scheduler

// The most steps that a worker takes at once. It's enough to make a handoff cheap for each step.
const max_batch_size = 32

// Fills an empty batch with a worker's share of the steps that can run. Returns false if there are
// none for now. While any step is under way, it admits no more once `max_backlog` is reached.
pub fn Scheduler.fill(
  edit self,
  edit batch: Batch<T, V>,
  max_backlog: Int = Int.max_value(),
) -> Bool {
  proved require @taken.size == 0
  claim @taken.size == 0
  claim result == (batch.grants.size > 0)
    and @steps_out == old @steps_out + batch.grants.size - old batch.grants.size

  // A worker is only turned away if no step is ready. If none is running either, the run is over.
  claim result or @ready.size == 0
  claim if not result and @steps_out == 0 { @has_no_work() }

  is_full = @tasks.count() == @tasks.items.size
  if is_full and @finished_count >= max(@tasks.count() / 2, min_sweep) { @sweep() }

  // Steps are admitted straight into the batch, whose memory is in this core's cache.
  @prefetch_batch()
  while batch.grants.size < max_batch_size and not @ready.is_empty() {
    invariant @taken.size == 0

    @take_ready(edit batch)
  }

  idle_workers = max(@workers - @batches_out, 1)
  while (batch.grants.size + @ready.size) / max_batch_size < idle_workers {
    invariant @taken.size == 0 and (@ready.size == 0 or batch.grants.size > 0)

    if @backlog >= max_backlog and @steps_out > 0 { break }
    if not @admit_first(edit batch) { break }
  }

  if batch.grants.is_empty() { return false }

  // A batch's tasks can't go on until all of its steps have ended. So only a lone step may be more
  // than the worker's share of the declared work, which keeps a long one from taking short ones.
  share = min(@ready_work / i128(idle_workers), (@ready_work + @work_out) / i128(@workers))
  batch.work = 0
  for grant in batch.grants { batch.work += grant.ask.work }
  while batch.grants.size > 1 and batch.work > share {
    @steps_out -= 1
    spare = batch.grants.remove(batch.grants.size - 1)
    batch.work -= spare.ask.work
    batch.loans.truncate(batch.loans.size - spare.ask.locks.size())
    @ready.push_front(spare)
  }

  @send_off(edit batch)
  true
}

// Moves the first of the steps that are ready to a batch.
inline fn Scheduler.take_ready(edit self, edit batch: Batch<T, V>) {
  claim @taken == old @taken
  claim @steps_out == old @steps_out + 1 and batch.grants.size == old batch.grants.size + 1

  grant = @ready.pop_front() else panic("no step was ready")
  @steps_out += 1
  for at in 0..grant.ask.locks.size() {
    place = @locks.place_of(grant.ask.locks.get(at), grant.number, _ => none)
    batch.loans.push(Loan { place, seat: grant.seat })
  }

  batch.grants.push(grant)
}

// Gives a batch's steps the values of their locks, and their children's results.
inline fn Scheduler.send_off(edit self, edit batch: Batch<T, V>) {
  claim @taken == old @taken
  claim @steps_out == old @steps_out and batch.grants.size == old batch.grants.size

  for Loan { place, seat } in batch.loans { batch.step.lent.push(@locks.lend(place, seat)) }
  for grant in batch.grants {
    if grant.ask.waits { batch.results.push_back(@families.take_results(grant.seat)) }
  }

  @ready_work -= batch.work
  @work_out += batch.work
  @work_count += batch.work
  @lent_count += batch.loans.size
  @batches_out += 1
}

// Takes back a batch that has been run, and leaves it empty.
pub fn Scheduler.finish(edit self, edit batch: Batch<T, V>) {
  claim @taken == old @taken

  // Each task is left with the request that its step made, and each child becomes a task.
  claim every grant in old batch.grants { has_reply(@tasks, grant) }
  claim every child in old batch.step.children { has_child(@tasks, child) }

  @batches_out -= 1
  @work_out -= batch.work
  for Loan { place, .. } in batch.loans { @locks.locks.prefetch(place) }
  for grant in batch.grants { @families.prefetch_member(grant.seat) }
  for index, edit lent in batch.step.lent { @pass_on(batch.loans[index], lent.value.take()) }

  for grant in batch.grants { @families.prefetch_families(grant.seat) }
  for done, edit grant in batch.grants {
    invariant identical(batch.grants[done..], (old batch.grants)[done..])
    invariant every ended in (old batch.grants)[..done] { has_reply(@tasks, ended) }

    edit task = @tasks.items[grant.seat]
    if task.status is not :busy(0) { panic("a step ended twice, or kept a lock") }
    @steps_out -= 1
    swap(edit task.ask, edit grant.ask)
    task.status = :idle
  }

  @add_children(edit batch.step, since: 1)
  give_results(edit @families, edit batch.step)
  for Grant { seat, stamp, .. } in batch.grants {
    // A task that has finished is left with the work of its last step.
    if @tasks.items[seat].ask.state is none {
      @end_task(seat, stamp.clock + @tasks.items[seat].ask.work)
    } else {
      @families.end_step(seat)
    }
  }

  batch.step.lent.clear()
  batch.loans.clear()
  batch.grants.clear()
}

spec fn has_reply<T: Owned>(tasks: Slots<Task<T>>, grant: Grant<T>) -> Bool {
  tasks.is_taken(grant.seat)
    and tasks.items[grant.seat].status is :idle
    and identical(tasks.items[grant.seat].ask, grant.ask)
}
