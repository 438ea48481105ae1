// Runs tasks in parallel, and grants their locks in order of work counted and not in order of
// arrival. So every lock has the same holders in the same order, on any number of workers.
//
//     outcome = lockstep.run(
//       [Request { state: "a", locks: [7] }, Request { state: "b", locks: [7] }],
//       workers: 4,
//       first_value: _ => Text(""),
//       run_step: (letter, step) => {
//         step.value(7).add(letter)
//         none
//       },
//     )

pub module

import parallel
import ./runtime/scheduler { Scheduler }
import ./runtime/stamps
import ./runtime/steps

pub type Request<T: Owned> = steps.Request<T>
pub type Step<T: Owned, V: Owned> = steps.Step<T, V>
pub type Outcome<V: Owned> = scheduler.Outcome<V>
pub type TaskId = stamps.TaskId
pub type Workers = Int where it >= 1

// Runs a task for each of `roots`, and all that they spawn, and returns when they've all finished.
// A task's state is a T, and each lock guards a V.
//
// `run_step` is given the state from a request, while that request's locks are held. It returns the
// task's next request, or none if the task has finished. `first_value` makes the value for a lock,
// from its name, when it's first granted. Both may read what they capture, but can't change it.
//
// The outcome is that of running one step at a time, always choosing the task with the lowest
// clock, and the elder on a tie. Steps can overlap if they share no lock and their spans of logical
// time do.
pub fn run<T: Owned, V: Owned>(
  take roots: List<Request<T>>,
  workers: Workers,
  first_value: pure fn(Int) -> V,
  run_step: pure fn(take T, edit Step<T, V>) -> Request<T>?,
) -> Outcome<V> uses parallel.AgendaSlots {
  parallel
    .work_through(
      Scheduler<T, V>.new(roots, workers),
      at_once: workers,
      next: agenda => agenda.next_batch(),
      run: granted => {
        var batch = take granted
        batch.run(first_value, run_step)
        batch
      },
      finish: (agenda, batch) => agenda.finish(batch),
    )
    .into_outcome()
}
