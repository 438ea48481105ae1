// Checks at full size that tasks leave no memory behind, even if they end in a step with many
// locks, or come in crowds.

import cores
import lockstep { Request, Step }
import ./support/memory { peak_kb }

const locks_each = 1000

// A run with four workers varies by a few MB. A hundred bytes more for each task would exceed this.
const spare_kb = 25_000

// What a task does in the step that has its locks.
type Ending =
  | at_once     // It adds 1 to lock 0, and ends.
  | step_later  // It adds 1 to lock 0, and then takes a step with no locks.
  | dropping    // Its locks are its own, and it drops them all and ends.

// A task's state, which says what its step does.
type Job = ask(task: Int) | hold(task: Int) | spawn_all | spawn_crowd(round: Int) | end

data Load { ending: Ending, tasks: Int, has_parent: Bool = false }
data Failed { run: Text, problem: Text }

locked port Jobs = lockstep.Runtime<Job, Int>

// It declares no work, so the tasks run one after another.
fn first_request(task: Int) -> Request<Job> { Request { state: :ask(task), work: 0 } }

fn Load.locks(self, task: Int) -> List<Int> {
  first = if @ending is :dropping { locks_each * task } else { 0 }
  List.filled_by(locks_each, at => first + at)
}

fn Load.run_step(self, job: Job, edit step: Step<Job, Int>) -> Request<Job>? {
  match job {
    :ask(task) => return Request { state: :hold(task), locks: @locks(task) }
    :hold(task) if @ending is :dropping => for lock in @locks(task) { step.drop(lock) }
    :hold(_) => {
      step.value(0) += 1
      if @ending is :step_later { return Request { state: :end } }
    }
    :spawn_all => {
      for task in 0..@tasks { step.spawn(first_request(task)) }
      return Request { state: :end, waits: true }
    }
    :spawn_crowd(_) | :end => {}
  }

  none
}

fn Load.check_outcome(self, workers: Int) {
  roots: List<Request<Job>> = if @has_parent {
    [Request { state: :spawn_all }]
  } else {
    List.filled_by(@tasks, first_request)
  }

  outcome = with Jobs = lockstep.new<Job, Int>(roots, workers) {
    cores.each(workers, _ => lockstep.work(Jobs, _ => 0, (job, step) => @run_step(job, edit step)))
    Jobs.take_outcome()
  }

  step_count = @tasks * (2 + Int(@ending is :step_later)) + 2 * Int(@has_parent)
  lock_count = if @ending is :dropping { 0 } else { locks_each }
  values = List.filled_by(lock_count, lock => (lock, if lock == 0 { @tasks } else { 0 }))
  if (outcome.task_count, outcome.step_count) != (@tasks + Int(@has_parent), step_count)
      or outcome.values.into_list() != values {
    fail Failed { run: "{self} on {workers}", problem: "the outcome was wrong" }
  }
}

fn Load.check(self, max_kb: Int? = none) {
  for workers in [1, 4] {
    @check_outcome(workers)
    peak = peak_kb() else continue
    Console.print("{self} on {workers}: the peak is {peak} KB")
    if max_kb is some(most) and peak > most {
      fail Failed { run: "{self} on {workers}", problem: "it took over {most} KB" }
    }
  }
}

// Each round has a short line for every lock, and a long one for a different lock each time.
fn run_round(job: Job, rounds: Int, edit step: Step<Job, Int>) -> Request<Job>? {
  :spawn_crowd(round) = job else return none
  if round == rounds { return none }
  for _ in 0..2 {
    step.spawn(Request { state: :end, locks: List.filled_by(locks_each, at => at) })
  }

  for _ in 0..30_000 {
    step.spawn(Request { state: :end, locks: [7 * round % locks_each] })
  }

  Request { state: :spawn_crowd(round + 1), waits: true }
}

// The steps run in place if one worker is promised, and get in line if two are. Either way one
// thread runs them, which keeps the peak steady.
fn peak_after(rounds: Int, promised: Int) -> Int? {
  with Jobs = lockstep.new<Job, Int>([Request { state: :spawn_crowd(0) }], promised, :always) {
    lockstep.work(Jobs, _ => 0, (job, step) => run_round(job, rounds, edit step))
  }

  peak_kb()
}

fn check_crowds() {
  for promised in [1, 2] {
    if peak_after(5, promised) is some(low) and peak_after(150, promised) is some(high) {
      run = "crowds for {promised}"
      Console.print("{run}: the peak went from {low} KB to {high}")
      if high > low + 5000 { fail Failed { run, problem: "memory grew" } }
    }
  }
}

// The peak never falls, so the smaller runs come first.
fn main() {
  check_crowds()
  Load { ending: :dropping, tasks: 30_000 }.check(max_kb: 30_000)
  Load { ending: :at_once, tasks: 30_000, has_parent: true }.check(max_kb: 30_000 + spare_kb)
  Load { ending: :step_later, tasks: 300_000 }.check()
  Load { ending: :at_once, tasks: 300_000 }.check(max_kb: peak_kb().map(peak => peak + spare_kb))
}
