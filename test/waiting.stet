// Runs programs that wait on real threads, at full size, and checks their answers, time and memory.

import lockstep { Request, Step }
import ./support/harness { setups }
import ./support/memory { check_growth }
import ./support/mixing { churn }

// A step may take this long on average. That's far more than it needs even on a busy machine, and
// far less than a scheduler would take that searched a task's relatives.
const time_per_step = 50us

// A task's state. `total` and `seen` are results.
type Job =
  | total(Int)
  | seen(Seen)
  | add_up(Int)  // Ends with this plus its children's results, or a root with `seen`.
  | halve(first: Int, last: Int)  // Adds up these numbers.
  | nest(left: Int)  // Waits for a child that does the same.
  | fan_out(count: Int)  // Waits for this many children, which each wait for one.
  | watch(Chain, length: Int)  // Waits for a chain of descendants, which don't wait.
  | descend(Chain, left: Int)
  | repeat(left: Int)  // Spawns a child and waits, over and over.
  | dawdle             // Takes about 50 ms.
  | watch_dawdler
  | ask_for_lock
  | sign

// What a step saw. `given` counts its entries that have a result, and `total` adds them up.
data Seen { number: Int, clock: i128, entries: Int, given: Int, total: Int }

// What a task in a chain does, besides spawning the next.
type Chain =
  | ends
  | lingers       // It takes another step, and ends with a result after its child has begun.
  | leaves_child  // It spawns a child that stays until the chain has ended, and goes on.

// Lock 7 lists its holders, by their birth order and clock.
type Holders = List<(u32, i128)>

locked port Jobs = lockstep.Runtime<Job, Holders>

fn add_up(extra: Int) -> Request<Job> { Request { state: :add_up(extra), waits: true } }

fn run_step(job: Job, edit step: Step<Job, Holders>) -> Request<Job>? {
  match job {
    :total(_) | :seen(_) => step.end_with(job)
    :add_up(extra) => {
      total = extra + step.results.sum(total_in)
      if step.task().spawned_by > 0 { return step.end_with(:total(total)) }
      (entries, given) = (step.results.size, step.results.count(entry => entry is not none))
      step.end_with(:seen(Seen { number: step.number, clock: step.clock(), entries, given, total }))
    }
    :halve(first, last) if first == last => step.end_with(:total(first))
    :halve(first, last) => {
      step.spawn(Request { state: :halve(first, (first + last) / 2) })
      step.spawn(Request { state: :halve((first + last) / 2 + 1, last) })
      add_up(0)
    }
    :nest(1) => step.end_with(:total(1))
    :nest(left) => {
      step.spawn(Request { state: :nest(left - 1) })
      add_up(1)
    }
    :fan_out(count) => {
      for _ in 0..count { step.spawn(Request { state: :nest(2) }) }
      add_up(0)
    }
    :watch(chain, length) => {
      step.spawn(Request { state: :descend(chain, length) })
      add_up(0)
    }
    :descend(chain, left) => descend(chain, left, edit step)
    :repeat(0) => none
    :repeat(left) => {
      step.spawn(Request { state: :total(left) })
      Request { state: :repeat(left - 1), waits: true }
    }
    :dawdle => step.end_with(:total(Int(churn(u64(step.number), 20_000_000) >> 1)))
    :watch_dawdler => {
      step.spawn(Request { state: :dawdle, work: 9 })
      Request { state: :sign, locks: [7], waits: true }
    }
    :ask_for_lock => Request { state: :sign, locks: [7] }
    :sign => {
      holder = (step.task().birth_order, step.clock())
      step.value(7).push(holder)
      none
    }
  }
}

fn descend(chain: Chain, left: Int, edit step: Step<Job, Holders>) -> Request<Job>? {
  if left > 1 { step.spawn(Request { state: :descend(chain, left - 1) }) }
  match chain {
    :ends => none
    :lingers => Request { state: :total(0), work: 3 }
    :leaves_child => {
      step.spawn(Request { state: :nest(2), work: 1_000_000 })
      Request { state: :total(0) }
    }
  }
}

fn total_in(entry: Job?) -> Int {
  if entry is some(:total(total)) { total } else { 0 }
}

// `seen` is the first task's result.
data Answer { task_count: Int, step_count: Int, seen: Seen? = none, holders: Holders = [] }

fn check(roots: [Request<Job>], expected: Answer) {
  for setup in setups() {
    launch = setup.launch("{roots[0].state}")
    run = with Jobs = launch.runtime<Job, Holders>(copy roots) {
      launch.run(Jobs, _ => [], (_, job, step) => run_step(job, edit step), takes_results: true)
    }

    answer = Answer {
      task_count: run.outcome.task_count,
      step_count: run.outcome.step_count,
      seen: if run.results[0] is some(:seen(seen)) { seen } else { none },
      holders: run.outcome.values.get(7) else [],
    }

    lock_count = Int(not answer.holders.is_empty())
    run.check(
      answer == expected and run.outcome.values.size == lock_count,
      "the answer was {answer}",
    )
    run.check_time(time_per_step, at_least: 2s)
  }
}

// For a run that ends with its only first task's wait.
fn check_wait(job: Job, task_count: Int, last: Seen) {
  check([Request { state: job }], Answer { task_count, step_count: last.number, seen: last })
}

fn check_chains(length: Int) {
  check_wait(:watch(:ends, length), length + 1, Seen {
    number: length + 2,
    clock: length + 1,
    entries: 1,
    given: 0,
    total: 0,
  })

  short = length / 10
  check_wait(:watch(:lingers, short), short + 1, Seen {
    number: 2 * short + 2,
    clock: short + 4,
    entries: 1,
    given: 1,
    total: 0,
  })

  check([Request { state: :repeat(short) }], Answer {
    task_count: short + 1,
    step_count: 2 * short + 1,
  })
}

fn main() {
  check_growth("long chains", () => check_chains(3000), () => check_chains(3_000_000))

  (p, q) = (Request<Job> { state: :watch_dawdler }, Request<Job> { state: :ask_for_lock, work: 10 })
  for roots in [[p, q], [q, p]] {
    check(roots, Answer { task_count: 3, step_count: 5, holders: [(0, 10), (1, 10)] })
  }

  check_wait(:halve(1, 262_144), 524_287, Seen {
    number: 786_430,
    clock: 36,
    entries: 2,
    given: 2,
    total: 34_359_869_440,
  })

  check_wait(:nest(300_000), 300_000, Seen {
    number: 599_999,
    clock: 599_998,
    entries: 1,
    given: 1,
    total: 300_000,
  })

  check_wait(:fan_out(100_000), 200_001, Seen {
    number: 300_002,
    clock: 4,
    entries: 100_000,
    given: 100_000,
    total: 200_000,
  })

  check_wait(:watch(:leaves_child, 60_000), 180_001, Seen {
    number: 300_002,
    clock: 1_060_003,
    entries: 1,
    given: 1,
    total: 0,
  })
}
