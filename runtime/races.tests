// Runs whole workers, as a program does, with the simulator choosing the order in which they act.

import cores
import sim
import tasks
import ../lockstep { Sharing, Usage }
import ./programs { Holders, Program, Small, State }

type Workers = Int where 1 <= it <= 9

locked port Tasks = lockstep.Runtime<State, Holders>

fn run(
  program: Program,
  workers: Int,
  promised: Int,
  sharing: Sharing,
) -> (Map<Int, Holders>, Usage) {
  with Tasks = lockstep.new<State, Holders>(program.roots(), promised, sharing) {
    cores.each(workers, _ => {
      lockstep.work(Tasks, _ => [], (state, step) => program.run_step(state, edit step))
    })

    (Tasks.take_outcome().values, Tasks.usage())
  }
}

fn holders_of(program: Program, workers: Int, promised: Int) -> Map<Int, Holders> {
  run(program, workers, promised, :timed).0
}

test "any number of workers give the plain version's holders, whatever number was promised" (
  small: Small,
  workers: Workers,
  promised: lockstep.Workers,
  sharing: Sharing,
) {
  expected = small.program().run_plainly().holders
  expect run(small.program(), workers, promised, each(:timed, sharing)).0 == expected
}

type Call = work | take_outcome

test "whatever is called in whatever order, an outcome that's given is the whole run's" (
  small: Small,
  calls: List<Call>,
) {
  sim.allow_panics(1)
  (program, expected) = (small.program(), small.program().run_plainly())
  outcomes = tasks.isolated(() => with Tasks = lockstep.new<State, Holders>(program.roots(), 2) {
    var given = List<Map<Int, Holders>>()
    for call in calls {
      match call {
        :work => lockstep.work(Tasks, _ => [], (state, step) => program.run_step(state, edit step))
        :take_outcome => given.push(Tasks.take_outcome().values)
      }
    }

    given
  }) catch _ {
    // Only a call that's too early, or a second one, may panic.
    expect calls.first() == :take_outcome or calls.count(call => call == :take_outcome) > 1
    return
  }

  expect outcomes.all(values => values == expected.holders)
}

const sample = Program { seed: 5, root_count: 4, fuel: 5, lock_count: 4, max_work: 3 }

test "workers that race, sleep and wake in any order all stop, with the plain version's holders" {
  expected = sample.run_plainly().holders
  simulate(only: [], () => {
    start = Clock.monotonic()
    expect holders_of(sample, 4, 4) == expected
    expect Clock.monotonic() - start < 1h  // A worker that's forgotten sleeps until its deadline.
  })
}

test "racing workers whose tasks wait for their children all stop, with the plain version's holders" {
  program = Program { ..sample, root_count: 2, fuel: 12, max_work: 1, may_wait: true }
  (expected, sharing) = (program.run_plainly(), each(Sharing.always, :by_turns(2)))
  expect expected.given.any(entries => entries.size > 0)
  simulate(only: [], () => {
    start = Clock.monotonic()
    expect run(program, 4, 4, sharing).0 == expected.holders
    expect Clock.monotonic() - start < 1h
  })
}

test "racing workers whose steps drop locks leave the plain version's locks, in its order" {
  program = Program { ..sample, lock_count: 6, may_drop: true }
  (expected, sharing) = (program.run_plainly().holders, each(Sharing.always, :by_turns(2)))
  expect expected.size > 1
  simulate(only: [], () => {
    expect run(program, 4, 4, sharing).0.into_list() == expected.into_list()
  })
}

test "no sleeper has to wait for a roll call to find that it was woken" {
  sim.set_max_delay(0ms)
  (program, sharing) = (each(sample, longer), each(Sharing.timed, :always, :by_turns(2)))
  simulate(only: [], () => {
    start = Clock.monotonic()
    _ = run(program, 6, 6, sharing)
    expect Clock.monotonic() - start < 1s
  })
}

test "a run whose caller is past its deadline still finishes every task" {
  program = each(sample, longer)
  expected = program.run_plainly().holders
  simulate(only: [], () => {
    _ = tasks.within(1s, () => {
      _ = tasks.sleep(2s)
      expect tasks.is_canceled() and holders_of(program, 4, 4) == expected
    })
  })
}

test "the workers that are left finish the run, if others give up their sleep" {
  (expected, sharing) = (sample.run_plainly().holders, each(Sharing.always, :by_turns(2)))
  simulate(only: [], () => {
    start = Clock.monotonic()
    with Tasks = lockstep.new<State, Holders>(sample.roots(), 6, sharing) {
      cores.each(
        6,
        worker => tasks.limit_waits(if worker < 4 { 1ms * worker } else { forever }, () => {
          lockstep.work(Tasks, _ => [], (state, step) => sample.run_step(state, edit step))
        }),
      )

      expect Tasks.take_outcome().values == expected and Clock.monotonic() - start < 1h
    }
  })
}

// This has enough steps for the workers to leave the rest to one.
const longer = Program { seed: 6, root_count: 12, fuel: 27, lock_count: 20, max_work: 6 }

test "workers that hand the run to one of them all stop, and none is left asleep" {
  expected = longer.run_plainly().holders
  simulate(only: [], () => {
    start = Clock.monotonic()
    expect holders_of(longer, 3, 3) == expected
    expect Clock.monotonic() - start < 1h
  })
}

test "racing workers that go by turns all stop, with the plain version's holders" {
  // The steps stay shared if those under way take over 2 ms to end, as they may when the simulator
  // resumes workers late. So only prompt workers are sure to get their turns alone.
  are_prompt = each(true, false)
  if are_prompt { sim.set_max_delay(0ms) }
  expected = sample.run_plainly()
  simulate(only: [], () => {
    start = Clock.monotonic()
    (holders, usage) = run(sample, 3, 3, :by_turns(2))
    expect holders == expected.holders and Clock.monotonic() - start < 1h
    expect usage.steps_alone < expected.started.size
    if are_prompt { expect usage.turns_alone >= 2 and usage.steps_alone > 0 }
  })
}

test "a run that always shares its steps never leaves them to one worker" {
  expect run(longer, 3, 3, :always).1 == Usage { turns_alone: 0, steps_alone: 0 }
}

// Isolates each worker, as a program has to if it's to outlive a panic on several cores. Returns
// how many of them panicked, when the step with this number does.
fn panics_with(program: Program, bad_step: Int, workers: Int, sharing: Sharing) -> Int {
  with Tasks = lockstep.new<State, Holders>(program.roots(), workers, sharing) {
    with Tally = Panics {} {
      cores.each(workers, _ => {
        tasks.isolated(
          () => lockstep.work(
            Tasks,
            _ => [],
            (state, step) => {
              if step.number == bad_step { panic("a bad step") }
              program.run_step(state, edit step)
            },
          )
        ) catch _ {
          Tally.add()
        }
      })

      Tally.total()
    }
  }
}

locked port Tally = Panics { add, total }

type Panics { count: Int = 0 }

fn Panics.add(edit self) { @count += 1 }

fn Panics.total(self) -> Int { @count }

test "a panic in one worker's step doesn't leave another asleep" {
  sim.allow_panics(2)
  start = Clock.monotonic()
  panics = panics_with(sample, 3, 2, :always)
  expect Clock.monotonic() - start < 1m and panics == 2
}

test "whichever step panics, shared or in place, every worker soon panics too" (
  small: Small,
  choice: u32,
  workers: Workers,
  sharing: Sharing,
) {
  sim.allow_panics(workers)
  step_count = small.program().run_plainly().started.size
  if step_count == 0 { return }
  start = Clock.monotonic()
  panics = panics_with(small.program(), 1 + Int(choice) % step_count, workers, sharing)
  expect Clock.monotonic() - start < 1m and panics == workers
}

test "if a step panics, so does every worker, in whatever order they race, sleep and wake" {
  sim.allow_panics(4)
  simulate(only: [], () => expect panics_with(sample, 7, 4, :by_turns(2)) == 4)
}
