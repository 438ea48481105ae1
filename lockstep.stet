// Runs tasks in parallel, and grants their locks in order of work counted and not in order of
// arrival. So every lock has the same holders in the same order, on any number of workers.
//
// A package can't start threads, so the program does, and each of them calls `work`.
//
//     locked port Letters = lockstep.Runtime<Text, Text>
//
//     outcome = with Letters = lockstep.new(roots, workers: 4) {
//       cores.each(4, _ => lockstep.work(Letters, _ => "", (letter, step) => {
//         step.value(7).add(letter)
//         none
//       }))
//
//       Letters.take_outcome()
//     }

pub module

import tasks { Notify, UnitId }
import ./runtime/backlog { BacklogLimit }
import ./runtime/pace { Pace, Reading, Slice }
import ./runtime/scheduler { Scheduler }
import ./runtime/sleepers { Sleepers }
import ./runtime/stamps
import ./runtime/steps { Batch }

pub type TurnSize = pace.TurnSize

pub type Request<T: Owned> = steps.Request<T>
pub type Step<T: Owned, V: Owned> = steps.Step<T, V>
pub type Outcome<V: Owned> = scheduler.Outcome<V>
pub type TaskId = stamps.TaskId
pub type Workers = Int where it >= 1
pub type Sharing = pace.Sharing

// How often the steps were left to one worker. Unlike an Outcome, this depends on timing.
pub data Usage { turns_alone: Int = 0, steps_alone: Int = 0 }

// What the workers share. A task's state is a T, and each lock guards a V.
pub port type Runtime<T: Owned, V: Owned> {
  scheduler: Scheduler<T, V>?,  // It's none while one worker has it, to run steps alone.
  pace: Pace,
  backlog_limit: BacklogLimit,
  usage_so_far: Usage = Usage {},
  latest_time: Int = 0,
  sleepers: Sleepers = Sleepers.new(),
  units: Map<Notify, UnitId> = Map(),  // Where each worker runs, by its bell.
  is_outcome_taken: Bool = false,
}
  claim if @scheduler is some(scheduler) { scheduler.taken.size == 0 }

// Returns a runtime with a task for each of `roots`. `workers` is how many will call `work`. It's
// only used to share out the steps, so a wrong number costs time and changes nothing else. Nor does
// `sharing`.
pub fn new<T: Owned, V: Owned>(
  take roots: List<Request<T>>,
  workers: Workers,
  sharing: Sharing = :timed,
) -> Runtime<T, V> {
  Runtime {
    scheduler: Scheduler.new(roots, workers),
    pace: Pace.new(sharing),
    backlog_limit: BacklogLimit.new(is_enforced: sharing is :timed),
  }
}

// Runs steps until every task has finished. Give each worker the same two functions.
//
// `run_step` is given the state from a request, while that request's locks are held. It returns the
// task's next request, or none or `step.end_with(…)` if the task has finished. `first_value` makes
// the value for a lock, from its name, when it's first granted, and afresh if it has been dropped.
// Both may read what they capture, but can't change it.
//
// The outcome is that of running one step at a time, always choosing the task with the lowest
// clock, and the elder on a tie, among those that aren't waiting for their descendants. Steps can
// overlap if they share no lock and their spans of logical time do.
//
// If a panic or a limit stops a worker that's isolated, the others panic once they're left waiting.
pub fn work<T: Owned, V: Owned>(
  runtime: port Runtime<T, V>,
  first_value: pure fn(Int) -> V,
  run_step: pure fn(take T, edit Step<T, V>) -> Request<T>?,
) uses tasks {
  tasks.limit_waits(far_off, () => {
    var batch = Batch<T, V> {}
    var has_run = false
    bell = Notify.new()
    runtime.join(bell, tasks.current_unit())
    var watch = Stopwatch { zero: ms_to_deadline() }
    loop {
      var time = watch.time(ms_to_deadline())
      offer = runtime.exchange(bell, edit batch, has_run, edit time)
      watch.catch_up(time, ms_to_deadline())
      has_run = offer is :run
      match take offer {
        :run => batch.run(first_value, run_step)
        :run_alone(taken) => {
          var turn = take taken
          turn.run(
            (steps, work) => Reading { time: watch.time(ms_to_deadline()), steps, work },
            first_value,
            run_step,
          )
          runtime.put_back(turn)
        }
        // A canceled worker can't wait, so it leaves the rest to those that have batches.
        :wait(timeout) => if not sleep(runtime, bell, timeout) { return runtime.leave(bell) }
        :stop => return
      }
    }
  })
}

// A worker that's stopped can't wake anyone, so a sleeper looks this often to see if one has been.
const roll_call_interval = 1s

// Returns false if the worker was canceled.
fn sleep<T: Owned, V: Owned>(runtime: port Runtime<T, V>, bell: Notify, timeout: Duration) -> Bool
    uses tasks {
  loop {
    end = bell.wait(min(timeout, roll_call_interval))
    if end is not :timed_out { return end is :woke }
    match runtime.roll_call(bell) {
      :sleep_on => {}
      :get_up => return true
      :worker_lost => panic("another worker was stopped, so the run can't finish")
    }
  }
}

// A package that's only granted `tasks` has no Clock, but it can see how near its deadline is. So
// each worker sets one that is ten years off. A much later one would count as none.
const far_off = 87_600h

fn ms_to_deadline() -> Int uses tasks { tasks.deadline_left().ms() }

// Counts milliseconds. `zero` is how far off the deadline was at time 0, and each `left` is how far
// off it is now.
data Stopwatch { zero: Int }

fn Stopwatch.time(self, left: Int) -> Int { @zero - left }

// A worker that started late is behind the others, and only learns by how much as they tell the
// runtime the time. It stops 1 ms short, or those that tick a little apart would keep pushing each
// other on.
fn Stopwatch.catch_up(edit self, latest_time: Int, left: Int) {
  @zero = max(@zero, latest_time - 1 + left)
}

// What a worker takes with it to run steps alone.
type Turn<T: Owned, V: Owned> { scheduler: Scheduler<T, V>, pace: Pace, steps_before: Int }
  claim @scheduler.taken.size == 0

// `reading_at` adds the time to a count of steps and work.
fn Turn.run(
  edit self,
  reading_at: fn(Int, i128) -> Reading,
  first_value: pure fn(Int) -> V,
  run_step: pure fn(take T, edit Step<T, V>) -> Request<T>?,
) {
  is_only_worker = @scheduler.workers == 1
  @scheduler.run_alone(
    (steps, work) => if is_only_worker {
      Slice { steps: 4096, max_work: Int.max_value() }
    } else {
      @pace.next_slice(reading_at(steps, work))
    },
    first_value,
    run_step,
  )

  Reading { steps, work, locks, .. } = @scheduler.reading(0)
  @pace.stop_alone(Reading { ..reading_at(steps, work), locks })
}

// Call this once, after every call of `work` has returned. It panics if any task is unfinished, or
// if it has been called before.
pub fn Runtime.take_outcome(edit self) -> Outcome<V> { @take_scheduler().into_outcome() }

// Call this in place of `take_outcome`, to also get an entry for each of the first tasks, in the
// order that they were given. That's the task's result, or none if it gave none.
pub fn Runtime.take_outcome_and_results(edit self) -> (Outcome<V>, List<T?>) {
  var scheduler = @take_scheduler()
  results = scheduler.take_first_results()
  (scheduler.into_outcome(), results)
}

fn Runtime.take_scheduler(edit self) -> Scheduler<T, V> {
  if replace(edit @is_outcome_taken, true) { panic("the outcome has already been taken") }
  replace(edit @scheduler, Scheduler.new([], 1)) else panic("a worker is still running")
}

pub fn Runtime.usage(self) -> Usage { @usage_so_far }

internal fn Runtime.join(edit self, bell: Notify, unit: UnitId) { @units[bell] = unit }

type RollCall = sleep_on | get_up | worker_lost

// A worker that's still asleep knows that the run isn't over, so no unit should have ended.
internal fn Runtime.roll_call(self, bell: Notify) -> RollCall uses tasks {
  if not @sleepers.is_left_to_sleep(bell) { return :get_up }
  if @units.any((_, unit) => unit.has_ended()) { :worker_lost } else { :sleep_on }
}

type Offer<T: Owned, V: Owned> = run | run_alone(Box<Turn<T, V>>) | wait(Duration) | stop

// Says that the batches are being called in so that one worker can go on alone, and that a sleeper
// will soon get up to see if that's taking too long.
spec fn Runtime.is_changing_over(self) -> Bool {
  (@pace.mode == :draining or @scheduler?.workers == 1) and @sleepers.lookout is not none
}

// Handing back one batch and getting the next is one call, so it takes the runtime's lock once.
// `bell` is what the worker waits for if it's told to sleep. `time` is moved on to the latest that
// any worker has seen.
internal fn Runtime.exchange(
  edit self,
  bell: Notify,
  edit batch: Batch<T, V>,
  has_run: Bool,
  edit time: Int,
) -> Offer<T, V> uses tasks {
  // A worker only stops once every task has finished, and only sleeps while another has steps to
  // run.
  claim if result is :stop { @scheduler is some(left) and left.has_no_work() }
  claim if result is :wait(_) and @scheduler is some(left) {
    left.steps_out > 0 and (left.ready_count() == 0 or @is_changing_over())
  }

  // Nor is it sent off with nothing to do, or to run alone while another has steps.
  claim if result is :run { batch.grants.size > 0 }
  claim if result is :run_alone(turn) { turn.scheduler.steps_out == 0 and @scheduler is none }

  // Nobody sleeps on once the run is over, or while steps are ready and no worker is on its way,
  // unless they're being kept for one that will go on alone.
  claim if result is :stop { @sleepers.asleep.size == 0 }
  claim if @scheduler is some(left) and left.ready_count() > 0 {
    @sleepers.has_sent_help() or @is_changing_over()
  }

  @latest_time = max(@latest_time, time)
  time = @latest_time
  if not has_run { @sleepers.remove(bell) }
  edit scheduler = @scheduler else return :wait(@sleepers.add(bell, needs_lookout: false))
  if has_run { scheduler.finish(edit batch) }
  now = scheduler.reading(@latest_time)
  @pace.update_shared(now)
  is_draining = @pace.mode == :draining or scheduler.workers == 1
  max_backlog = @backlog_limit.update(now.time, scheduler.backlog)
  has_batch = not is_draining and scheduler.fill(edit batch, max_backlog)

  // A sleeper has to notice if draining takes too long, or once the lines may grow again.
  needs_lookout = is_draining or scheduler.backlog >= max_backlog
  if has_batch {
    lacks_lookout = needs_lookout and @sleepers.lookout is none
    @sleepers.wake_for(max(scheduler.ready_count(), Int(lacks_lookout)))
    return :run
  }

  if scheduler.steps_out > 0 { return :wait(@sleepers.add(bell, needs_lookout)) }

  if not is_draining or scheduler.is_finished() {
    @sleepers.wake_all()
    return :stop
  }

  @pace.go_alone(now)
  :run_alone(Box.of(Turn {
    scheduler: @scheduler.take() else panic("it was just there"),
    pace: @pace,
    steps_before: now.steps,
  }))
}

internal fn Runtime.put_back(edit self, take turn: Box<Turn<T, V>>) {
  Turn { scheduler, pace, steps_before } = take turn.value
  @usage_so_far.turns_alone += 1
  @usage_so_far.steps_alone += scheduler.reading(@latest_time).steps - steps_before
  @scheduler = scheduler
  @pace = pace
}

// For a worker that gives up its sleep and won't be back. Another is woken in its place.
internal fn Runtime.leave(edit self, bell: Notify) uses tasks {
  claim @sleepers.has_sent_help()

  _ = @units.swap_remove(bell)
  @sleepers.remove(bell)
  @sleepers.wake_for(1)
}
