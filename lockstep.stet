// Runs tasks in parallel, and grants their locks in order of work counted and not in order of
// arrival. So every lock has the same holders in the same order, on any number of workers.
//
// A package can't start threads, so the program does, and each of them calls `work`.
//
//     locked port Letters = lockstep.Runtime<Text, Text>
//
//     outcome = with Letters = lockstep.new(roots, workers: 4) {
//       cores.each(4, _ => lockstep.work(Letters, _ => "", (letter, step) => {
//         step.value(7).add(letter)
//         none
//       }))
//
//       Letters.take_outcome()
//     }

pub module

import tasks { Notify }
import ./runtime/scheduler { Scheduler }
import ./runtime/stamps
import ./runtime/steps { Batch }

pub type Request<T: Owned> = steps.Request<T>
pub type Step<T: Owned, V: Owned> = steps.Step<T, V>
pub type Outcome<V: Owned> = scheduler.Outcome<V>
pub type TaskId = stamps.TaskId
pub type Workers = Int where it >= 1

// What the workers share. A task's state is a T, and each lock guards a V.
pub port type Runtime<T: Owned, V: Owned> {
  scheduler: Scheduler<T, V>?,  // It's none while one worker has it, to run steps alone.
  has_sleepers: Bool = false,
  wake_up: Notify,
}

// Returns a runtime with a task for each of `roots`. `workers` is how many will call `work`. It's
// only used to share out the steps, so a wrong number costs time and changes nothing else.
pub fn new<T: Owned, V: Owned>(take roots: List<Request<T>>, workers: Workers) -> Runtime<T, V>
    uses tasks {
  Runtime { scheduler: Scheduler.new(roots, workers), wake_up: Notify.new() }
}

// Runs steps until every task has finished. Give each worker the same two functions.
//
// `run_step` is given the state from a request, while that request's locks are held. It returns the
// task's next request, or none if the task has finished. `first_value` makes the value for a lock,
// from its name, when it's first granted. Both may read what they capture, but can't change it.
//
// The outcome is that of running one step at a time, always choosing the task with the lowest
// clock, and the elder on a tie. Steps can overlap if they share no lock and their spans of logical
// time do.
pub fn work<T: Owned, V: Owned>(
  runtime: port Runtime<T, V>,
  first_value: pure fn(Int) -> V,
  run_step: pure fn(take T, edit Step<T, V>) -> Request<T>?,
) uses tasks {
  var batch = Batch<T, V> {}, has_run = false
  loop {
    offer = runtime.exchange(edit batch, has_run)
    has_run = offer is :run
    match take offer {
      :run => batch.run(first_value, run_step)
      :run_alone(taken) => {
        var scheduler = take taken
        scheduler.run_alone(first_value, run_step)
        runtime.put_back(scheduler)
      }
      // A canceled worker can't wait, so it leaves the rest to those that have batches.
      :wait(wake_up) => if wake_up.wait() is not :woke { return }
      :stop => return
    }
  }
}

// Call this once, after every call of `work` has returned. It panics if any task is unfinished.
pub fn Runtime.take_outcome(edit self) -> Outcome<V> {
  scheduler = replace(edit @scheduler, Scheduler.new([], 1)) else panic("a worker is still running")
  scheduler.into_outcome()
}

type Offer<T: Owned, V: Owned> = run | run_alone(Scheduler<T, V>) | wait(Notify) | stop

// Handing back one batch and getting the next is one call, so it takes the runtime's lock once.
internal fn Runtime.exchange(edit self, edit batch: Batch<T, V>, has_run: Bool) -> Offer<T, V>
    uses tasks {
  edit scheduler = @scheduler else return @sleep()
  if has_run { scheduler.finish(edit batch) }
  if scheduler.workers == 1 and not scheduler.is_finished() {
    return :run_alone(@scheduler.take() else panic("it was just there"))
  }

  if not scheduler.fill(edit batch) {
    if scheduler.batches_out > 0 { return @sleep() }
    @wake_sleepers()
    return :stop
  }

  if scheduler.has_ready_steps() { @wake_sleepers() }
  :run
}

internal fn Runtime.put_back(edit self, take scheduler: Scheduler<T, V>) { @scheduler = scheduler }

fn Runtime.sleep(edit self) -> Offer<T, V> {
  @has_sleepers = true
  :wait(@wake_up)
}

fn Runtime.wake_sleepers(edit self) {
  if replace(edit @has_sleepers, false) { @wake_up.wake_all() }
}
