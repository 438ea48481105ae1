// Checks on real threads that extra workers help with long steps, and don't get in the way of light
// ones. Other scripts run beside this one, so it mostly goes by who ran the steps. lockstep.tests
// has limits on the times, in runs whose time is made up.

import cores
import lockstep { Request, Step }

const workers = 4

// A busy machine can mislead a run, so a load only fails if this many in a row do.
const tries = 15

// Each task has a lock of its own. A round of arithmetic takes about 2.5 ns.
table Load        | tasks: Int | steps_each: Int | long_rounds: Int | long_work: Size {
  // Each task's last step takes about 200 ms, though it declares no more than the others.
  long_last_steps | 8          | 50_001          | 80_000_000       | 1
  // One step in 1,000 takes about 0.5 ms, at a different place in each task.
  rare_long_steps | 100        | 20_000          | 200_000          | 5001
}

data Job { lock: Int, done: Int }
data Guarded { hash: u64 = 0, last_worker: Int = 0 }
data Failed { load: Text, problem: Text }

locked port Jobs = lockstep.Runtime<Job, Guarded>

fn mix(a: u64, b: u64) -> u64 {
  mixed = (a ^ b.rotate_left(23) ^ 1) *% 0x9e37_79b9_7f4a_7c15
  mixed ^ (mixed >> 29)
}

fn Load.is_long(self, job: Job) -> Bool {
  match self {
    :long_last_steps => job.done == @steps_each - 1
    :rare_long_steps => job.done % 1000 == job.lock * job.lock * 37 % 1000
  }
}

fn Load.request(self, job: Job) -> Request<Job> {
  Request { state: job, locks: [job.lock], work: if @is_long(job) { @long_work } else { 1 } }
}

fn Load.run_step(self, worker: Int, job: Job, edit step: Step<Job, Guarded>) -> Request<Job>? {
  var hash = mix(step.value(job.lock).hash, u64(step.number))
  if @is_long(job) {
    for _ in 0..@long_rounds { hash = mix(hash, 5) }
  }

  step.value(job.lock) = Guarded { hash, last_worker: worker }
  if job.done + 1 < @steps_each { @request(Job { ..job, done: job.done + 1 }) } else { none }
}

data Run { locks: List<Guarded>, steps_alone: Int, time: Duration }

fn Load.run(self, count: Int) -> Run {
  roots = List.filled_by(@tasks, lock => @request(Job { lock, done: 0 }))
  start = Clock.monotonic()
  with Jobs = lockstep.new<Job, Guarded>(roots, count) {
    cores.each(count, worker => {
      lockstep.work(Jobs, _ => Guarded {}, (job, step) => @run_step(worker, job, edit step))
    })

    time = Clock.monotonic() - start
    Console.print("{@name} on {count}: {time.ms()} ms, {Jobs.usage()}")
    Run { locks: Jobs.take_outcome().values.values(), steps_alone: Jobs.usage().steps_alone, time }
  }
}

fn Load.used_workers_well(self, run: Run, one_worker: Run) -> Bool {
  match self {
    // One worker runs the first by itself, and then up to two more.
    :long_last_steps => run.locks.all(lock => {
      run.locks.count(other => other.last_worker == lock.last_worker) <= 3
    })
    // It should be left to one worker, unless this is a machine where sharing it is as fast.
    :rare_long_steps =>
      run.steps_alone >= one_worker.steps_alone * 3 / 4 or run.time <= one_worker.time
  }
}

fn Load.check(self) {
  one_worker = @run(1)
  expected = one_worker.locks.map(lock => lock.hash)
  for _ in 0..tries {
    run = @run(workers)
    if run.locks.map(lock => lock.hash) != expected {
      fail Failed { load: @name, problem: "the outcome differs from one worker's" }
    }

    if @used_workers_well(run, one_worker) { return }
  }

  fail Failed { load: @name, problem: "the workers weren't of use" }
}

fn main() {
  for load in Load.all { load.check() }
}
