// Checks on real threads that extra workers help with long steps, and don't get in the way of light
// ones. Other scripts run beside this one, so it mostly goes by who ran the steps.
// runtime/workers.tests has limits on the times, in runs whose time is made up.

import lockstep { Request, Step }
import ./support/harness { Run, Setup, check_some_try }
import ./support/mixing { churn, mix }

const workers = 4
const tries = 15

// Each task has a lock of its own.
table Load        | tasks: Int | steps_each: Int | long_rounds: Int | long_work: Size {
  // Each task's last step takes about 200 ms, though it declares no more than the others.
  long_last_steps | 8          | 50_001          | 80_000_000       | 1
  // One step in 1,000 takes about 0.5 ms, at a different place in each task.
  rare_long_steps | 100        | 20_000          | 200_000          | 5001
}

data Job { lock: Int, done: Int }
data Guarded { hash: u64 = 0, last_worker: Int = 0 }

locked port Jobs = lockstep.Runtime<Job, Guarded>

fn Load.is_long(self, job: Job) -> Bool {
  match self {
    :long_last_steps => job.done == @steps_each - 1
    :rare_long_steps => job.done % 1000 == job.lock * job.lock * 37 % 1000
  }
}

fn Load.request(self, job: Job) -> Request<Job> {
  Request { state: job, locks: [job.lock], work: if @is_long(job) { @long_work } else { 1 } }
}

fn Load.run_step(self, worker: Int, job: Job, edit step: Step<Job, Guarded>) -> Request<Job>? {
  rounds = if @is_long(job) { @long_rounds } else { 0 }
  hash = churn(mix(step.value(job.lock).hash, u64(step.number)), rounds)
  step.value(job.lock) = Guarded { hash, last_worker: worker }
  if job.done + 1 < @steps_each { @request(Job { ..job, done: job.done + 1 }) } else { none }
}

fn Load.run(self, count: Int) -> Run<Job, Guarded> {
  roots = List.filled_by(@tasks, lock => @request(Job { lock, done: 0 }))
  launch = Setup { workers: count }.launch(@name)
  with Jobs = launch.runtime<Job, Guarded>(roots) {
    launch.run(Jobs, _ => Guarded {}, (worker, job, step) => @run_step(worker, job, edit step))
  }
}

fn hashes(run: Run<Job, Guarded>) -> List<u64> { run.outcome.values.map((_, lock) => lock.hash) }

fn Load.used_workers_well(self, run: Run<Job, Guarded>, one_worker: Run<Job, Guarded>) -> Bool {
  locks = run.outcome.values.values()
  match self {
    // One worker runs the first by itself, and then up to two more.
    :long_last_steps => locks.all(lock => {
      locks.count(other => other.last_worker == lock.last_worker) <= 3
    })
    // It should be left to one worker, unless this is a machine where sharing it is as fast.
    :rare_long_steps =>
      run.usage.steps_alone >= one_worker.usage.steps_alone * 3 / 4 or run.time <= one_worker.time
  }
}

fn Load.check(self) {
  one_worker = @run(1)
  check_some_try(@name, tries, () => {
    run = @run(workers)
    run.check(hashes(run) == hashes(one_worker), "the outcome differs from one worker's")
    @used_workers_well(run, one_worker)
  })
}

fn main() {
  for load in Load.all { load.check() }
}
