// Checks at full size that tasks leave no memory behind, even if they end in a step with many
// locks, or come and go in waves.

import lockstep { Outcome, Request, Step }
import ./support/harness { Setup, setups }
import ./support/memory { check_growth, peak_kb }

const locks_each = 1000

// A run with four workers varies by a few MB. A hundred bytes more for each task would exceed this.
const spare_kb = 25_000

// What a task does in the step that has its locks.
type Ending =
  | at_once     // It adds 1 to lock 0, and ends.
  | step_later  // It adds 1 to lock 0, and then takes a step with no locks.
  | dropping    // Its locks are its own, and it drops them all and ends.

// A task's state, which says what its step does.
type Job = ask(task: Int) | hold(task: Int) | spawn_all | spawn_wave(wave: Int) | end

data Load { ending: Ending, tasks: Int, has_parent: Bool = false }

locked port Jobs = lockstep.Runtime<Job, Int>

// It declares no work, so the tasks run one after another.
fn first_request(task: Int) -> Request<Job> { Request { state: :ask(task), work: 0 } }

fn Load.locks(self, task: Int) -> List<Int> {
  first = if @ending is :dropping { locks_each * task } else { 0 }
  List.filled_by(locks_each, at => first + at)
}

fn Load.run_step(self, job: Job, edit step: Step<Job, Int>) -> Request<Job>? {
  match job {
    :ask(task) => return Request { state: :hold(task), locks: @locks(task) }
    :hold(task) if @ending is :dropping => for lock in @locks(task) { step.drop(lock) }
    :hold(_) => {
      step.value(0) += 1
      if @ending is :step_later { return Request { state: :end } }
    }
    :spawn_all => {
      for task in 0..@tasks { step.spawn(first_request(task)) }
      return Request { state: :end, waits: true }
    }
    :spawn_wave(_) | :end => {}
  }

  none
}

fn Load.roots(self) -> List<Request<Job>> {
  if @has_parent { [Request { state: :spawn_all }] } else { List.filled_by(@tasks, first_request) }
}

fn Load.is_right(self, outcome: Outcome<Int>) -> Bool {
  step_count = @tasks * (2 + Int(@ending is :step_later)) + 2 * Int(@has_parent)
  lock_count = if @ending is :dropping { 0 } else { locks_each }
  values = List.filled_by(lock_count, lock => (lock, if lock == 0 { @tasks } else { 0 }))
  (outcome.task_count, outcome.step_count) == (@tasks + Int(@has_parent), step_count)
    and outcome.values.into_list() == values
}

fn Load.check(self, max_kb: Int? = none) {
  for setup in setups([1, 4], [:timed]) {
    launch = setup.launch("{self}")
    run = with Jobs = launch.runtime<Job, Int>(@roots()) {
      launch.run(Jobs, _ => 0, (_, job, step) => @run_step(job, edit step))
    }

    run.check(@is_right(run.outcome), "the outcome was wrong")
    peak = peak_kb() else continue
    Console.print("the peak is {peak} KB")
    if max_kb is some(most) { run.check(peak <= most, "it took over {most} KB") }
  }
}

// Each wave has a short line for every lock, and a long one for a different lock each time.
fn run_wave(job: Job, waves: Int, edit step: Step<Job, Int>) -> Request<Job>? {
  :spawn_wave(wave) = job else return none
  if wave == waves { return none }
  for _ in 0..2 {
    step.spawn(Request { state: :end, locks: List.filled_by(locks_each, at => at) })
  }

  for _ in 0..30_000 {
    step.spawn(Request { state: :end, locks: [7 * wave % locks_each] })
  }

  Request { state: :spawn_wave(wave + 1), waits: true }
}

// The steps run in place if one worker is promised, and get in line if two are. Either way one
// thread runs them, which keeps the peak steady.
fn run_waves(waves: Int, promised: Int) {
  launch = Setup { workers: promised, sharing: :always, threads: 1 }.launch("{waves} waves")
  _ = with Jobs = launch.runtime<Job, Int>([Request { state: :spawn_wave(0) }]) {
    launch.run(Jobs, _ => 0, (_, job, step) => run_wave(job, waves, edit step))
  }
}

// The peak never falls, so the smaller runs come first.
fn main() {
  for promised in [1, 2] {
    check_growth(
      "waves for {promised}",
      () => run_waves(5, promised),
      () => run_waves(150, promised),
    )
  }

  Load { ending: :dropping, tasks: 30_000 }.check(max_kb: 30_000)
  Load { ending: :at_once, tasks: 30_000, has_parent: true }.check(max_kb: 30_000 + spare_kb)
  Load { ending: :step_later, tasks: 300_000 }.check()
  Load { ending: :at_once, tasks: 300_000 }.check(max_kb: peak_kb().map(peak => peak + spare_kb))
}
