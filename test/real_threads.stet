// Tests only simulate threads, so this runs the runtime on real ones, at full size. Each load has
// to give the same outcome on any number of workers, and its steps do so little that the times are
// those of scheduling. A timed run soon leaves such steps to one worker, so each load is also run
// with all of its steps shared, and going back and forth between the two ways.

import cores
import lockstep { Request, Sharing, Step, Usage }
import ./support/harness { Failed, Setup, every_way, setups }
import ./support/mixing { mix }

const size = 300_000

// A step may take this long on average. That's far more than it needs even on a busy machine, and
// far less than a scheduler would take that searched its tasks or their ancestors.
const time_per_step = 50us

table Load             | root_count: Int | steps_each: Int | lock_count: Int | locks_each: Int {
  no_locks             | size            | 1               | 1               | 0
  one_lock             | size            | 1               | 1               | 1
  many_locks           | size            | 1               | size            | 3
  long_tasks           | 1000            | size / 1000     | 500             | 2
  eight_tasks          | 8               | size / 8        | 16              | 2
  chain_of_generations | 2               | size / 2        | 4               | 1
  binary_tree          | 1               | size            | 1000            | 2
}

data Job { steps_left: Int, memory: u64 }

// `worker` ran the last holder, and `moves` counts the holders that ran on another worker than the
// one before. Only those two may differ from run to run.
data Guarded { holders: u64 = 0, visits: Int = 0, worker: Int? = none, moves: Int = 0 }

locked port Jobs = lockstep.Runtime<Job, Guarded>

// A job's locks are consecutive, so that they're all different.
fn Load.lock(self, job: Job, index: Int) -> Int { (Int(job.memory >> 32) + index) % @lock_count }

fn Load.request(self, steps_left: Int, memory: u64) -> Request<Job> {
  job = Job { steps_left, memory }
  locks = List.filled_by(@locks_each, index => @lock(job, index))
  Request { state: job, locks, work: 4 + Int(memory % 8) }
}

// What a task asks for next depends on who held its locks before it.
fn Load.run_step(self, worker: Int, job: Job, edit step: Step<Job, Guarded>) -> Request<Job>? {
  var memory = mix(job.memory, mix(u64(step.task().spawned_by), step.task().birth_order))
  for index in 0..@locks_each {
    edit guarded = step.value(@lock(job, index))
    memory = mix(guarded.holders, memory)
    moves = guarded.moves + Int(guarded.worker is some(last) and last != worker)
    guarded = Guarded { holders: memory, visits: guarded.visits + 1, worker, moves }
  }

  left = job.steps_left - 1
  if left == 0 { return none }
  match self {
    :chain_of_generations => step.spawn(@request(left, memory))
    :binary_tree => for share in [left / 2, left - left / 2] {
      if share > 0 { step.spawn(@request(share, mix(memory, u64(share)))) }
    }
    else => return @request(left, memory)
  }

  none
}

// `holders` has each lock's name, and a hash of its holders in order.
data Summary { holders: List<(Int, u64)>, moves: Int }

fn Load.check(self, setup: Setup) -> Summary {
  roots = List.filled_by(@root_count, n => @request(@steps_each, mix(u64(n), 0)))
  launch = setup.launch(@name)
  run = with Jobs = launch.runtime<Job, Guarded>(roots) {
    launch.run(Jobs, _ => Guarded {}, (worker, job, step) => @run_step(worker, job, edit step))
  }

  values = run.outcome.values
  visits = values.values().sum(guarded => guarded.visits)
  run.check(
    run.outcome.step_count == size and visits == size * @locks_each,
    "a step was lost or repeated",
  )
  run.check_time(time_per_step)
  run.check(fits(run.usage, setup.sharing), "it didn't share as it was told")
  Summary {
    holders: values.map((name, guarded) => (name, guarded.holders)),
    moves: values.values().sum(guarded => guarded.moves),
  }
}

fn fits(usage: Usage, sharing: Sharing) -> Bool {
  match sharing {
    :timed => true
    :always => usage.steps_alone == 0
    :by_turns(_) => usage.turns_alone >= 100 and size / 10 <= usage.steps_alone <= size / 2
  }
}

fn main() {
  for load in Load.all {
    alone = load.check(Setup { workers: 1 }).holders
    for sharing in every_way {
      var moves = 0
      for setup in setups([2, 4, 16], [sharing]) {
        summary = load.check(setup)
        moves += summary.moves
        if summary.holders != alone {
          run = "{load.name} on {setup.workers}, {sharing}"
          fail Failed { run, problem: "the outcome differs from one worker's" }
        }
      }

      // Steps can overlap if there are several locks, which should then pass from thread to thread.
      if sharing is not :timed and load.lock_count > 1 and cores.count() > 1 and moves < 1000 {
        fail Failed { run: "{load.name}, {sharing}", problem: "one thread ran nearly every step" }
      }
    }
  }
}
