// Tests only simulate threads, so this runs the runtime on real ones, at full size. Each load has
// to give the same outcome on any number of workers, and its steps do so little that the times are
// those of scheduling. A timed run soon leaves such steps to one worker, so each load is also run
// with all of its steps shared, and going back and forth between the two ways.

import cores
import lockstep { Outcome, Request, Sharing, Step, Usage }

const size = 300_000
const turn_size = 500

// A step may take this long on average. That's far more than it needs even on a busy machine, and
// far less than a scheduler would take that searched its tasks or their ancestors.
const time_per_step = 50us

table Load             | root_count: Int | steps_each: Int | lock_count: Int | locks_each: Int {
  no_locks             | size            | 1               | 1               | 0
  one_lock             | size            | 1               | 1               | 1
  many_locks           | size            | 1               | size            | 3
  long_tasks           | 1000            | size / 1000     | 500             | 2
  eight_tasks          | 8               | size / 8        | 16              | 2
  chain_of_generations | 2               | size / 2        | 4               | 1
  binary_tree          | 1               | size            | 1000            | 2
}

data Job { steps_left: Int, memory: u64 }

// `worker` ran the last holder, and `moves` counts the holders that ran on another worker than the
// one before. Only those two may differ from run to run.
data Guarded { holders: u64 = 0, visits: Int = 0, worker: Int? = none, moves: Int = 0 }

data Failed { run: Text, problem: Text }

locked port Jobs = lockstep.Runtime<Job, Guarded>

fn mix(a: u64, b: u64) -> u64 {
  mixed = (a ^ b.rotate_left(23) ^ 1) *% 0x9e37_79b9_7f4a_7c15
  mixed ^ (mixed >> 29)
}

// A job's locks are consecutive, so that they're all different.
fn Load.lock(self, job: Job, index: Int) -> Int { (Int(job.memory >> 32) + index) % @lock_count }

fn Load.request(self, steps_left: Int, memory: u64) -> Request<Job> {
  job = Job { steps_left, memory }
  locks = List.filled_by(@locks_each, index => @lock(job, index))
  Request { state: job, locks, work: 4 + Int(memory % 8) }
}

// What a task asks for next depends on who held its locks before it.
fn Load.run_step(self, worker: Int, job: Job, edit step: Step<Job, Guarded>) -> Request<Job>? {
  var memory = mix(job.memory, mix(u64(step.task().spawned_by), step.task().birth_order))
  for index in 0..@locks_each {
    edit guarded = step.value(@lock(job, index))
    memory = mix(guarded.holders, memory)
    moves = guarded.moves + Int(guarded.worker is some(last) and last != worker)
    guarded = Guarded { holders: memory, visits: guarded.visits + 1, worker, moves }
  }

  left = job.steps_left - 1
  if left == 0 { return none }
  match self {
    :chain_of_generations => step.spawn(@request(left, memory))
    :binary_tree => for share in [left / 2, left - left / 2] {
      if share > 0 { step.spawn(@request(share, mix(memory, u64(share)))) }
    }
    else => return @request(left, memory)
  }

  none
}

// `holders` has each lock's name, and a hash of its holders in order.
data Summary { holders: List<(Int, u64)>, moves: Int }

fn Load.check(self, workers: Int, sharing: Sharing) -> Summary {
  roots = List.filled_by(@root_count, n => @request(@steps_each, mix(u64(n), 0)))
  start = Clock.monotonic()
  (outcome, usage) = with Jobs = lockstep.new<Job, Guarded>(roots, workers, sharing) {
    cores.each(workers, worker => {
      lockstep.work(Jobs, _ => Guarded {}, (job, step) => @run_step(worker, job, edit step))
    })

    (Jobs.take_outcome(), Jobs.usage())
  }

  time = Clock.monotonic() - start
  run = "{@name} on {workers}, {sharing}"
  moves = outcome.values.values().sum(guarded => guarded.moves)
  Console.print("{run}: {time.micros() * 1000 / size} ns a step, {usage}, {moves} moves")

  visits = outcome.values.values().sum(guarded => guarded.visits)
  if outcome.step_count != size or visits != size * @locks_each {
    fail Failed { run, problem: "a step was lost or repeated" }
  }

  if time > time_per_step * size { fail Failed { run, problem: "too slow" } }
  if not fits(usage, sharing) {
    fail Failed { run, problem: "it didn't share as it was told" }
  }

  Summary { holders: outcome.values.map((name, guarded) => (name, guarded.holders)), moves }
}

fn fits(usage: Usage, sharing: Sharing) -> Bool {
  match sharing {
    :timed => true
    :always => usage.steps_alone == 0
    :by_turns(_) => usage.turns_alone >= 100 and size / 10 <= usage.steps_alone <= size / 2
  }
}

fn main() {
  for load in Load.all {
    alone = load.check(1, :timed).holders
    for sharing in [Sharing.timed, :always, :by_turns(turn_size)] {
      var moves = 0
      for workers in [2, 4, 16] {
        summary = load.check(workers, sharing)
        moves += summary.moves
        if summary.holders != alone {
          run = "{load.name} on {workers}, {sharing}"
          fail Failed { run, problem: "the outcome differs from one worker's" }
        }
      }

      // Steps can overlap if there are several locks, which should then pass from thread to thread.
      if sharing is not :timed and load.lock_count > 1 and cores.count() > 1 and moves < 1000 {
        fail Failed { run: "{load.name}, {sharing}", problem: "one thread ran nearly every step" }
      }
    }
  }
}
