// Small programs that drop locks, with answers that were worked out by hand.

import cores
import sim
import tasks
import ../lockstep { Request, Sharing, Step }

// A task's state is a number, which says what its step is to do. Each lock's first value is 100.
locked port Tasks = lockstep.Runtime<Int, Int>

data Seen { locks: List<(Int, Int)>, results: List<Int?>, task_count: Int, step_count: Int }

fn ask(state: Int, take locks: List<Int>) -> Request<Int> { Request { state, locks } }

fn run(
  take roots: List<Request<Int>>,
  run_step: pure fn(take Int, edit Step<Int, Int>) -> Request<Int>?,
) -> Seen {
  workers = each(1, 2, 4, 16)
  sharing = each(Sharing.timed, :always, :by_turns(1), :by_turns(2), :by_turns(3))
  (outcome, results) = with Tasks = lockstep.new<Int, Int>(roots, workers, sharing) {
    cores.each(workers, _ => lockstep.work(Tasks, _ => 100, run_step))
    Tasks.take_outcome_and_results()
  }

  lockstep.Outcome { values, task_count, step_count } = outcome
  Seen { locks: values.into_list(), results, task_count, step_count }
}

test "a lock that's dropped isn't in the outcome, and the step's others are" {
  seen = run([ask(1, [1, 2, 3])], (_, step) => {
    for lock in 1..=3 { step.value(lock) += 5 }
    step.drop(2)
    none
  })

  expect seen.locks == [(1, 105), (3, 105)]
}

test "a later step gets a fresh value, and counts as the first to ask for the lock" {
  seen = run([ask(1, [7])], (state, step) => match state {
    1 => {
      step.value(7) += 5
      step.drop(7)
      ask(2, [8])
    }
    2 => {
      step.value(8) += 1
      ask(3, [7])
    }
    else => {
      found = copy step.value(7)
      step.value(7) += 2
      step.end_with(found)
    }
  })

  expect seen.locks == [(8, 101), (7, 102)] and seen.results == [some(100)]
}

test "a step still holds a lock that it has dropped, and may drop it again" {
  seen = run([ask(1, [7])], (_, step) => {
    step.value(7) += 5
    step.drop(7)
    step.drop(7)
    if not step.holds(7) { return none }
    step.value(7) += 1
    step.end_with(step.value(7))
  })

  expect seen.locks.is_empty() and seen.results == [some(106)]
}

test "a step that drops a lock it didn't ask for panics, even if its task has held that before" {
  sim.allow_panics(1)
  (first, promised) = (each(ask(1, [8]), ask(2, [7])), each(1, 2))
  expect tasks.isolated(() => with Tasks = lockstep.new<Int, Int>([first], promised) {
    lockstep.work(
      Tasks,
      _ => 100,
      (state, step) => {
        if state == 1 { return ask(2, [7]) }
        step.drop(8)
        none
      },
    )
  }) fails tasks.StopReport(_)
}

test "a step that waited can drop the locks that its children used" {
  seen = run([ask(0, [])], (state, step) => match state {
    0 => {
      for lock in [1, 2] { step.spawn(ask(lock, [lock])) }
      Request { state: 3, locks: [1, 2], waits: true }
    }
    1 | 2 => {
      step.value(state) += 4 + state
      none
    }
    else => {
      if step.clock() != 2 { return none }
      for lock in [1, 2] { step.drop(lock) }
      step.end_with(step.value(1) + step.value(2))
    }
  })

  expect seen == Seen { locks: [], results: [some(211)], task_count: 3, step_count: 4 }
}

// If the steps are shared, they're all admitted before the first has dropped lock 7.
test "a step that's in line for a lock when it's dropped keeps its own rank in the outcome" {
  roots = [ask(1, [7]), ask(2, [9]), ask(3, [8, 7, 6]), ask(4, [1]), ask(5, [7])]
  seen = run(roots, (state, step) => {
    if step.holds(7) { step.value(7) += state }
    if state == 1 { step.drop(7) }
    none
  })

  expect seen.locks == [(9, 100), (6, 100), (7, 108), (8, 100), (1, 100)]
}
