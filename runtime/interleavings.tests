// Plays several workers at once against the scheduler, and chooses at random which of them acts
// next. That reaches orders that real threads seldom do, and a failure repeats exactly.

import random
import ./names { listed }
import ./pace { Slice }
import ./scheduler { Scheduler }
import ./steps { Batch, Request, Step }
import ./programs { Expected, Holders, Program, Small, State }

type Workers = Int where 1 <= it <= 9

type Out = Batch<State, Holders>

fn run_checked(
  program: Program,
  expected: Expected,
  state: State,
  edit step: Step<State, Holders>,
) -> Request<State>? {
  if step.results != expected.given[step.number - 1] { panic("a step got the wrong results") }
  if state.locks.map(lock => step.value(lock)) != expected.found[step.number - 1] {
    panic("a step found the wrong values")
  }

  program.run_step(state, edit step)
}

fn has_descendant(batch: Out, name: Str) -> Bool {
  batch.grants.any(grant => grant.ask.state is some(other) and other.name.starts_with("{name}."))
}

// A run that's under way, with what's needed to judge it. `out` has the batches that workers have,
// and `in_use` has their locks. `has_run` is by the steps' numbers.
type Trial {
  program: Program,
  expected: Expected,
  scheduler: Scheduler<State, Holders>,
  has_run: List<Bool>,
  out: List<Out> = [],
  in_use: Set<Int> = Set(),
}

// Runs the program, and checks every grant against the rules as it's made. With `may_go_alone`, the
// workers sometimes stop taking batches, and one then runs a few steps by itself.
fn check_interleaving(program: Program, workers: Workers, timing: u32, may_go_alone: Bool) {
  var rng = random.new(timing), trial = Trial.new(program, workers), is_changing_over = false
  loop {
    if may_go_alone and rng.chance(0.2) { is_changing_over = not is_changing_over }
    if rng.chance(0.02) { trial.scheduler.sweep() }
    wants_work = trial.out.is_empty() or (trial.out.size < workers and rng.chance(0.7))
    max_backlog = if rng.chance(0.3) { rng.below(30) } else { Int.max_value() }
    if wants_work and not is_changing_over and trial.start_batch(max_backlog) { continue }

    if not trial.out.is_empty() {
      trial.finish_batch(rng.below(trial.out.size))
    } else if is_changing_over {
      trial.run_turn(edit rng)
    } else {
      break
    }
  }

  trial.check_outcome()
}

fn Trial.new(program: Program, workers: Workers) -> Trial {
  expected = program.run_plainly()
  has_run = List.filled(expected.started.size, false)
  Trial { program, expected, scheduler: Scheduler.new(program.roots(), workers), has_run }
}

// Gives a worker a batch. Returns false if there's none for now.
fn Trial.start_batch(edit self, max_backlog: Int) -> Bool {
  var batch = Out {}
  if not @scheduler.fill(edit batch, max_backlog) { return false }
  for grant in batch.grants {
    state = grant.ask.state else panic("a step has no state")

    // The step is the one that the plain version ran at this point, and it hasn't run before.
    expect @expected.started[grant.number - 1] == (state.name, grant.stamp.clock)
    expect not replace(edit @has_run[grant.number - 1], true)
    if grant.ask.waits {
      expect not @out.any(other => has_descendant(other, state.name))
    }

    for lock in Set.of(state.locks) {
      expect not @in_use.has(lock)
      @in_use.add(lock)
    }
  }

  @out.push(batch)
  true
}

// Runs one of the batches that are out, and hands it back.
fn Trial.finish_batch(edit self, at: Int) {
  var batch = @out.swap_remove(at)
  for grant in batch.grants {
    for lock in listed(grant.ask.locks) { _ = @in_use.swap_remove(lock) }
  }

  batch.run(_ => [], (state, step) => run_checked(@program, @expected, state, edit step))
  @scheduler.finish(edit batch)
}

// Leaves a few steps to one worker.
fn Trial.run_turn(edit self, edit rng: random.Rng) {
  before = scheduler.started(@scheduler)
  var count = @scheduler.progress().steps
  @scheduler.run_alone(
    _ => if rng.chance(0.7) {
      Slice { steps: rng.between(1, 5), max_work: rng.between(0, 12) }
    } else {
      none
    },
    _ => [],
    (state, step) => {
      if @expected.started[step.number - 1] != (state.name, step.clock()) {
        panic("a step ran out of order")
      }

      run_checked(@program, @expected, state, edit step)
    },
  )

  for at, is_started in scheduler.started(@scheduler) {
    if is_started and before.get(at) != true {
      expect not replace(edit @has_run[at], true)
      count += 1
    }
  }

  expect @scheduler.progress().steps == count
}

fn Trial.check_outcome(take self) {
  var ended = take @scheduler
  expect @has_run.all(ran => ran) and ended.backlog == 0
  expect ended.take_first_results() == @expected.results
  outcome = ended.into_outcome()
  expect outcome.values == @expected.holders and outcome.values.keys() == @expected.holders.keys()
  expect outcome.task_count == @expected.task_count and outcome.step_count == @expected.started.size
}

test "however workers are timed, locks have the plain version's holders" (
  small: Small,
  workers: Workers,
  timing: u32,
) {
  check_interleaving(small.program(), workers, timing, each(false, true))
}

test "a run matches the plain version with more ready steps than the workers' batches can take" {
  program = Program {
    seed: 1,
    root_count: 400,
    fuel: 3,
    lock_count: 2000,
    max_work: 2,
    may_wait: each(false, true),
    may_drop: each(false, true),
  }

  check_interleaving(program, each(1, 2, 3), 7, each(false, true))
}

test "a run matches the plain version when nobody declares any work, or everyone wants one lock" {
  (lock_count, max_work) = each((8, 0), (1, 6), (1, 0))
  program = Program {
    seed: 2,
    root_count: 8,
    fuel: 20,
    lock_count,
    max_work,
    may_wait: each(false, true),
    may_drop: each(false, true),
  }

  check_interleaving(program, 4, 7, each(false, true))
}

type LittleWork = Int where 0 <= it <= 2

test "a run matches the plain version in deep families that wait, with ties at every step" (
  seed: u32,
  max_work: LittleWork,
  workers: Workers,
  timing: u32,
) {
  set_time_limit(120s)
  program = Program { seed, root_count: 3, fuel: 60, lock_count: 12, max_work, may_wait: true }
  check_interleaving(program, workers, timing, each(false, true))
}

// Wards aren't counted until then.
test "a run matches the plain version when the first wait comes late" (
  seed: u32,
  workers: Workers,
  timing: u32,
) {
  set_time_limit(120s)
  program = Program {
    seed,
    root_count: 2,
    fuel: 80,
    lock_count: 8,
    max_work: 6,
    is_wild: true,
    wait_chance: 0.04,
    may_wait: true,
  }

  check_interleaving(program, workers, timing, each(false, true))
}

type LockCount = Int where 1 <= it <= 40

test "a run matches the plain version when locks are dropped, with or without a line for them" (
  seed: u32,
  lock_count: LockCount,
  is_wild: Bool,
  may_wait: Bool,
  workers: Workers,
  timing: u32,
) {
  set_time_limit(120s)
  program = Program {
    seed,
    root_count: 12,
    fuel: 12,
    lock_count,
    max_work: 3,
    is_wild,
    may_wait,
    may_drop: true,
  }

  check_interleaving(program, workers, timing, each(false, true))
}
