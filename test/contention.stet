// Runs many tasks that want the same few locks on real threads, and checks that more workers don't
// make that slower.
//
// Other scripts run beside this one, so it mostly goes by who ran the steps. Given the argument
// `idle`, it also compares times, which needs four idle cores. slow/idle_machine.sh does that.

import lockstep { Request, Step }
import ./support/harness { Run, Setup, check_some_try }
import ./support/mixing { churn }

const tries = 5

// Each step churns for `rounds`, and adds 1 to two of the locks, or to the only one.
data Bank { tasks: Int, steps_each: Int, locks: Int, rounds: Int = 0 }

data Job { task: Int, done: Int }

locked port Jobs = lockstep.Runtime<Job, Int>

fn Bank.locks_of(self, task: Int, done: Int) -> List<Int> {
  if @locks == 1 {
    [0]
  } else {
    [(task + done) % @locks, (7 * task + 13 * done + 1) % @locks]
  }
}

fn Bank.request(self, task: Int, done: Int) -> Request<Job> {
  Request { state: Job { task, done }, locks: @locks_of(task, done) }
}

fn Bank.run_step(self, job: Job, edit step: Step<Job, Int>) -> Request<Job>? {
  Job { task, done } = job
  hash = churn(u64(step.number), @rounds)

  // The hash is never 0, but that keeps the arithmetic from being left out.
  for lock in @locks_of(task, done) { step.value(lock) += Int(hash != 0) }
  if done + 1 < @steps_each { @request(task, done + 1) } else { none }
}

fn Bank.run(self, workers: Int, each_lock: Int) -> Run<Job, Int> {
  roots = List.filled_by(@tasks, task => @request(task, 0))
  launch = Setup { workers }.launch("{self}")
  run = with Jobs = launch.runtime<Job, Int>(roots) {
    launch.run(Jobs, _ => 0, (_, job, step) => @run_step(job, edit step))
  }

  run.check(run.outcome.step_count == @tasks * @steps_each, "a step was lost or repeated")
  run.check(run.outcome.values.values() == List.filled(@locks, each_lock), "the outcome was wrong")
  run
}

// `is_good` is given a run, and the time that one worker took.
fn Bank.check(self, teams: [Int], each_lock: Int, is_good: fn(Run<Job, Int>, Duration) -> Bool) {
  one_worker = @run(1, each_lock).time
  for workers in teams {
    check_some_try(
      "{self} on {workers}",
      tries,
      () => is_good(@run(workers, each_lock), one_worker),
    )
  }
}

fn percent_alone(run: Run<Job, Int>) -> Int { 100 * run.usage.steps_alone / run.outcome.step_count }

fn main() {
  is_idle = Env.args() is ["idle"]
  for (bank, each_lock) in [
    (Bank { tasks: 100_000, steps_each: 30, locks: 50 }, 120_000),
    (Bank { tasks: 3_000_000, steps_each: 1, locks: 1 }, 3_000_000),
  ] {
    bank.check([2, 4], each_lock, (run, one_worker) => {
      run.time <= one_worker * 2 or (not is_idle and percent_alone(run) >= 75)
    })
  }

  // Where the cores are busy, one worker may really be the faster.
  heavy = Bank { tasks: 10_000, steps_each: 30, locks: 50, rounds: 6300 }
  heavy.check([4], 12_000, (run, one_worker) => not is_idle or run.time * 3 <= one_worker)
}
