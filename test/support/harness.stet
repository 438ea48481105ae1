// Runs a load on real threads, times it and judges it, for the programs in test/.
//
// A port can't be generic, so each program declares its own, and provides it like this.
//
//     launch = setup.launch("the load's name")
//     run = with Jobs = launch.runtime<Job, Int>(roots) { launch.run(Jobs, first_value, run_step) }

import cores
import lockstep { Outcome, Request, Runtime, Sharing, Step, Usage }

pub data Failed { run: Text, problem: Text }

pub const turn_size = 500
pub const every_way: List<Sharing> = [:timed, :always, :by_turns(turn_size)]

// `workers` is what the runtime is promised, and is how many there are unless `threads` says.
pub data Setup { workers: Int, sharing: Sharing = :timed, threads: Int? = none }

// Returns each of these numbers of workers, in each of these ways of sharing.
pub fn setups(teams: [Int] = [1, 2, 4, 16], ways: [Sharing] = every_way) -> List<Setup> {
  ways.flat_map(sharing => teams.map(workers => Setup { workers, sharing }))
}

// A run that's being timed, from before its runtime is made.
pub type Launch { name: Text, setup: Setup, start: MonotonicTime }

pub fn Setup.launch(self, load: Str) -> Launch {
  Launch { name: "{load} on {@workers}, {@sharing}", setup: self, start: Clock.monotonic() }
}

pub fn Launch.runtime<T: Owned, V: Owned>(self, take roots: List<Request<T>>) -> Runtime<T, V> {
  lockstep.new(roots, @setup.workers, @setup.sharing)
}

// A run that has ended. `results` is empty unless they were asked for.
pub data Run<T: Owned, V: Owned> {
  name: Text,
  outcome: Outcome<V>,
  results: List<T?>,
  usage: Usage,
  time: Duration,
}

// `run_step` is first given the number of the worker that calls it.
pub fn Launch.run<T: Owned, V: Owned>(
  self,
  runtime: port Runtime<T, V>,
  first_value: pure fn(Int) -> V,
  run_step: pure fn(Int, take T, edit Step<T, V>) -> Request<T>?,
  takes_results: Bool = false,
) -> Run<T, V> {
  cores.each(@setup.threads else @setup.workers, worker => {
    lockstep.work(runtime, first_value, (state, step) => run_step(worker, state, edit step))
  })

  (outcome, results) = if takes_results {
    runtime.take_outcome_and_results()
  } else {
    (runtime.take_outcome(), List<T?>())
  }

  (usage, time) = (runtime.usage(), Clock.monotonic() - @start)
  Console.print("{@name}: {time}, {usage}")
  Run { name: @name, outcome, results, usage, time }
}

pub fn Run.check(self, is_right: Bool, problem: Str) {
  if not is_right { fail Failed { run: @name, problem } }
}

// A step may take `per_step` on average, and any run may take `at_least`.
pub fn Run.check_time(self, per_step: Duration, at_least: Duration = 0s) {
  @check(@time <= max(at_least, per_step * @outcome.step_count), "too slow")
}

// A busy machine can mislead a timed run, so this only fails if `tries` in a row go badly.
pub fn check_some_try(load: Str, tries: Int, goes_well: fn() -> Bool fails Failed) {
  for _ in 0..tries {
    if goes_well() { return }
  }

  fail Failed { run: load, problem: "the workers were badly used, {tries} times in a row" }
}
