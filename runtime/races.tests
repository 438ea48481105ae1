// Runs whole workers, as a program does, with the simulator choosing the order in which they act.

import cores
import tasks
import ../lockstep
import ./programs { Holders, Program, Small, State }

type Workers = Int where 1 <= it <= 9

locked port Tasks = lockstep.Runtime<State, Holders>

fn holders_of(program: Program, workers: Int, promised: Int) -> Map<Int, Holders> {
  with Tasks = lockstep.new<State, Holders>(program.roots(), promised) {
    cores.each(workers, _ => {
      lockstep.work(Tasks, _ => [], (state, step) => program.run_step(state, edit step))
    })

    Tasks.take_outcome().values
  }
}

test "any number of workers give the plain version's holders, whatever number was promised" (
  small: Small,
  workers: Workers,
  promised: lockstep.Workers,
) {
  expect holders_of(small.program(), workers, promised) == small.program().run_plainly().holders
}

const sample = Program { seed: 5, root_count: 4, fuel: 5, lock_count: 4, max_work: 3 }

test "workers that race, sleep and wake in any order all stop, with the plain version's holders" {
  expected = sample.run_plainly().holders
  simulate(only: [], () => {
    start = Clock.monotonic()
    expect holders_of(sample, 4, 4) == expected
    expect Clock.monotonic() - start < 1h  // A lost wake would last until the worker's deadline.
  })
}

test "a run whose caller is past its deadline still finishes every task" {
  program = each(sample, longer)
  expected = program.run_plainly().holders
  simulate(only: [], () => {
    _ = tasks.within(1s, () => {
      _ = tasks.sleep(2s)
      expect tasks.is_canceled() and holders_of(program, 4, 4) == expected
    })
  })
}

// This has enough steps for the workers to leave the rest to one.
const longer = Program { seed: 6, root_count: 12, fuel: 27, lock_count: 20, max_work: 6 }

test "workers that hand the run to one of them all stop, and none is left asleep" {
  expected = longer.run_plainly().holders
  simulate(only: [], () => {
    start = Clock.monotonic()
    expect holders_of(longer, 3, 3) == expected
    expect Clock.monotonic() - start < 1h
  })
}
