// What each worker does, and the calls that it makes to the runtime.
//
// A worker goes to the runtime again and again. Each time it hands back the batch that it has run,
// and is offered another, a turn alone, some sleep, or leave to stop.
//
// A run *changes over* to one worker when its Pace says to. No more batches are handed out, and the
// worker that brings back the last one takes the scheduler away for a *turn*. The others sleep
// until it has put that back, and the steps are then shared again.

part of lockstep

fn run_worker<T: Owned, V: Owned>(
  runtime: port Runtime<T, V>,
  first_value: pure fn(Int) -> V,
  run_step: pure fn(take T, edit Step<T, V>) -> Request<T>?,
) uses tasks {
  var batch = Batch<T, V> {}
  var has_run = false
  bell = Notify.new()
  runtime.join(bell, tasks.current_unit())
  var watch = Stopwatch.new(ms_to_deadline())
  loop {
    var time = watch.time(ms_to_deadline())
    offer = runtime.exchange(bell, edit batch, has_run, edit time)
    watch.catch_up(time, ms_to_deadline())
    has_run = offer is :run
    match take offer {
      :run => batch.run(first_value, run_step)
      :run_alone(taken) => {
        var turn = take taken
        turn.run(_ => watch.time(ms_to_deadline()), first_value, run_step)
        runtime.put_back(turn)
      }
      // A canceled worker can't wait, so it leaves the rest to those that have batches.
      :wait(timeout) => if not sleep(runtime, bell, timeout) { return runtime.leave(bell) }
      :stop => return
    }
  }
}

// A worker that's stopped can't wake anyone, so a sleeper looks this often to see if one has been.
const roll_call_interval = 1s

// Returns false if the worker was canceled.
fn sleep<T: Owned, V: Owned>(runtime: port Runtime<T, V>, bell: Notify, timeout: Duration) -> Bool
    uses tasks {
  loop {
    end = bell.wait(min(timeout, roll_call_interval))
    if end is not :timed_out { return end is :woke }
    match runtime.roll_call(bell) {
      :sleep_on => {}
      :get_up => return true
      :worker_lost => panic("another worker was stopped, so the run can't finish")
    }
  }
}

internal fn Runtime.join(edit self, bell: Notify, unit: UnitId) { @units[bell] = unit }

type RollCall = sleep_on | get_up | worker_lost

// A worker that's still asleep knows that the run isn't over, so no unit should have ended.
internal fn Runtime.roll_call(self, bell: Notify) -> RollCall uses tasks {
  if not @sleepers.is_left_to_sleep(bell) { return :get_up }
  if @units.any((_, unit) => unit.has_ended()) { :worker_lost } else { :sleep_on }
}

// For a worker that gives up its sleep and won't be back. Another is woken in its place.
internal fn Runtime.leave(edit self, bell: Notify) uses tasks {
  claim @sleepers.has_sent_help()

  _ = @units.swap_remove(bell)
  @sleepers.remove(bell)
  @sleepers.wake_for(1)
}

type Offer<T: Owned, V: Owned> = run | run_alone(Box<Turn<T, V>>) | wait(Duration) | stop

// Says that the run is changing over, and that a sleeper will soon get up to see if that's taking
// too long.
spec fn Runtime.is_watching_changeover(self) -> Bool {
  @pace.mode == :changing_over and @sleepers.lookout is not none
}

// Handing back one batch and getting the next is one call, so it takes the runtime's lock once.
// `bell` is what the worker waits for if it's told to sleep. `time` is moved on to the latest that
// any worker has seen.
internal fn Runtime.exchange(
  edit self,
  bell: Notify,
  edit batch: Batch<T, V>,
  has_run: Bool,
  edit time: Int,
) -> Offer<T, V> uses tasks {
  // A worker only stops once every task has finished, and only sleeps while another has steps to
  // run.
  claim if result is :stop { @scheduler is some(left) and left.has_no_work() }
  claim if result is :wait(_) and @scheduler is some(left) {
    left.steps_out > 0 and (left.ready_count() == 0 or @is_watching_changeover())
  }

  // Nor is it sent off with nothing to do, or to run alone while another has steps.
  claim if result is :run { batch.grants.size > 0 }
  claim if result is :run_alone(turn) { turn.scheduler.steps_out == 0 and @scheduler is none }

  // Nobody sleeps on once the run is over, or while steps are ready and no worker is on its way,
  // unless they're being kept for one that will go on alone.
  claim if result is :stop { @sleepers.asleep.size == 0 }
  claim if @scheduler is some(left) and left.ready_count() > 0 {
    @sleepers.has_sent_help() or @is_watching_changeover()
  }

  @latest_time = max(@latest_time, time)
  time = @latest_time
  if not has_run { @sleepers.remove(bell) }
  edit scheduler = @scheduler else return :wait(@sleepers.add(bell, needs_lookout: false))
  if has_run { scheduler.finish(edit batch) }
  now = Reading { time: @latest_time, progress: scheduler.progress() }
  @pace.update_shared(now)
  is_changing_over = @pace.mode == :changing_over
  max_backlog = @backlog_limit.update(now.time, scheduler.backlog)
  has_batch = not is_changing_over and scheduler.fill(edit batch, max_backlog)

  // A sleeper has to notice if changing over takes too long, or once the lines may grow again.
  needs_lookout = is_changing_over or scheduler.backlog >= max_backlog
  if has_batch {
    lacks_lookout = needs_lookout and @sleepers.lookout is none
    @sleepers.wake_for(max(scheduler.ready_count(), Int(lacks_lookout)))
    return :run
  }

  if scheduler.steps_out > 0 { return :wait(@sleepers.add(bell, needs_lookout)) }

  if not is_changing_over or scheduler.is_finished() {
    @sleepers.wake_all()
    return :stop
  }

  @pace.go_alone(now)
  :run_alone(Box.of(Turn {
    scheduler: @scheduler.take() else panic("it was just there"),
    pace: @pace,
    steps_before: now.progress.steps,
  }))
}

// What a worker takes with it to run steps alone.
type Turn<T: Owned, V: Owned> { scheduler: Scheduler<T, V>, pace: Pace, steps_before: Int }
  claim @scheduler.taken.size == 0

// `time_at` returns the time. It's told the run's progress so that a test can make one up.
fn Turn.run(
  edit self,
  time_at: fn(Progress) -> Int,
  first_value: pure fn(Int) -> V,
  run_step: pure fn(take T, edit Step<T, V>) -> Request<T>?,
) {
  @scheduler.run_alone(
    progress => @pace.next_slice(Reading { time: time_at(progress), progress }),
    first_value,
    run_step,
  )

  progress = @scheduler.progress()
  @pace.stop_alone(Reading { time: time_at(progress), progress })
}

internal fn Runtime.put_back(edit self, take turn: Box<Turn<T, V>>) {
  Turn { scheduler, pace, steps_before } = take turn.value
  @usage_so_far.turns_alone += 1
  @usage_so_far.steps_alone += scheduler.progress().steps - steps_before
  @scheduler = scheduler
  @pace = pace
}
