// Runs tasks in parallel, and grants their locks in order of work counted and not in order of
// arrival. So every lock has the same holders in the same order, on any number of workers.
//
// A package can't start threads, so the program does, and each of them calls `work`.
//
//     locked port Letters = lockstep.Runtime<Text, Text>
//
//     outcome = with Letters = lockstep.new(roots, workers: 4) {
//       cores.each(4, _ => lockstep.work(Letters, _ => "", (letter, step) => {
//         step.value(7).add(letter)
//         none
//       }))
//
//       Letters.take_outcome()
//     }
//
// This file has the public calls, and runtime/workers.stet has what happens inside `work`.

pub module

part runtime/workers

import tasks { Notify, UnitId }
import ./runtime/backlog { BacklogLimit }
import ./runtime/pace { Pace, Progress, Reading }
import ./runtime/scheduler { Scheduler }
import ./runtime/sleepers { Sleepers }
import ./runtime/stamps
import ./runtime/steps { Batch }
import ./runtime/stopwatch { Stopwatch, ms_to_deadline }

pub type TurnSize = pace.TurnSize

pub type Request<T: Owned> = steps.Request<T>
pub type Step<T: Owned, V: Owned> = steps.Step<T, V>
pub type Outcome<V: Owned> = scheduler.Outcome<V>
pub type TaskId = stamps.TaskId
pub type Workers = Int where it >= 1
pub type Sharing = pace.Sharing

// How often the steps were left to one worker. Unlike an Outcome, this depends on timing.
pub data Usage { turns_alone: Int = 0, steps_alone: Int = 0 }

// What the workers share. A task's state is a T, and each lock guards a V.
pub port type Runtime<T: Owned, V: Owned> {
  scheduler: Scheduler<T, V>?,  // It's none while one worker has it, to run steps alone.
  pace: Pace,
  backlog_limit: BacklogLimit,
  usage_so_far: Usage = Usage {},
  latest_time: Int = 0,
  sleepers: Sleepers = Sleepers.new(),
  units: Map<Notify, UnitId> = Map(),  // Where each worker runs, by its bell.
  is_outcome_taken: Bool = false,
}
  claim if @scheduler is some(scheduler) { scheduler.taken.size == 0 }

// Returns a runtime with a task for each of `roots`. `workers` is how many will call `work`. It's
// only used to share out the steps, so a wrong number costs time and changes nothing else. Nor does
// `sharing`.
pub fn new<T: Owned, V: Owned>(
  take roots: List<Request<T>>,
  workers: Workers,
  sharing: Sharing = :timed,
) -> Runtime<T, V> {
  Runtime {
    scheduler: Scheduler.new(roots, workers),
    pace: Pace.new(sharing, workers),
    backlog_limit: BacklogLimit.new(is_enforced: sharing is :timed),
  }
}

// Runs steps until every task has finished. Give each worker the same two functions.
//
// `run_step` is given the state from a request, while that request's locks are held. It returns the
// task's next request, or none or `step.end_with(…)` if the task has finished. `first_value` makes
// the value for a lock, from its name, when it's first granted, and afresh if it has been dropped.
// Both may read what they capture, but can't change it.
//
// The outcome is that of running one step at a time, always choosing the task with the lowest
// clock, and the elder on a tie, among those that aren't waiting for their descendants. Steps can
// overlap if they share no lock and their spans of logical time do.
//
// If a panic or a limit stops a worker that's isolated, the others panic once they're left waiting.
pub fn work<T: Owned, V: Owned>(
  runtime: port Runtime<T, V>,
  first_value: pure fn(Int) -> V,
  run_step: pure fn(take T, edit Step<T, V>) -> Request<T>?,
) uses tasks {
  tasks.limit_waits(stopwatch.far_off, () => run_worker(runtime, first_value, run_step))
}

// Call this once, after every call of `work` has returned. It panics if any task is unfinished, or
// if it has been called before.
pub fn Runtime.take_outcome(edit self) -> Outcome<V> { @take_scheduler().into_outcome() }

// Call this in place of `take_outcome`, to also get an entry for each of the first tasks, in the
// order that they were given. That's the task's result, or none if it gave none.
pub fn Runtime.take_outcome_and_results(edit self) -> (Outcome<V>, List<T?>) {
  var scheduler = @take_scheduler()
  results = scheduler.take_first_results()
  (scheduler.into_outcome(), results)
}

fn Runtime.take_scheduler(edit self) -> Scheduler<T, V> {
  if replace(edit @is_outcome_taken, true) { panic("the outcome has already been taken") }
  replace(edit @scheduler, Scheduler.new([], 1)) else panic("a worker is still running")
}

pub fn Runtime.usage(self) -> Usage { @usage_so_far }
