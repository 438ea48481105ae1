// Runs programs that drop locks on real threads, at full size, and checks their answers, time and
// memory.

import lockstep { Request, Step }
import ./support/harness { Setup, setups }
import ./support/memory { check_growth }

const size = 300_000

// A step may take this long on average, and any run may take 3 s. That's far more than it needs
// even on a busy machine, and far less than it would take to go through the other locks.
const time_per_step = 20us

// A task's state, which says what its step does.
type Job =
  | litter(lock: Int, last: Int)  // Drops this lock, and goes on to the next.
  | reuse(lock: Int, steps: Int)  // Asks for one lock over and over, and keeps it.
  | keep(lock: Int)               // Keeps each lock up to `size`, and goes on to the odd ones.
  | drop_odd(lock: Int)
  | drop_all_odd
  | count(lock: Int)  // Adds 1 to lock 0, and drops it at 110. It keeps this other lock.

locked port Jobs = lockstep.Runtime<Job, Int>

fn request(job: Job) -> Request<Job> {
  match job {
    :litter(lock, _) | :reuse(lock, _) | :keep(lock) | :drop_odd(lock) => Request {
      state: job,
      locks: [lock],
    }
    :drop_all_odd => Request { state: job, locks: List.filled_by(size, at => at + 1) }
    :count(lock) => Request { state: job, locks: [0, lock] }
  }
}

fn run_step(job: Job, edit step: Step<Job, Int>) -> Request<Job>? {
  match job {
    :litter(lock, last) => {
      step.drop(lock)
      if lock < last { return request(:litter(lock + 1, last)) }
    }
    :reuse(lock, steps) => if steps > 1 { return request(:reuse(lock, steps - 1)) }
    :keep(lock) => return request(if lock < size { :keep(lock + 1) } else { :drop_odd(1) })
    :drop_odd(lock) => {
      step.drop(lock)
      if lock + 2 <= size { return request(:drop_odd(lock + 2)) }
    }
    :drop_all_odd => for lock in 1..=size by 2 { step.drop(lock) }
    :count(_) => {
      step.value(0) += 1
      if step.value(0) == 110 { step.drop(0) }
    }
  }

  none
}

data Answer { step_count: Int, locks: List<(Int, Int)> }

fn check(jobs: [Job], expected: Answer, runs: [Setup] = setups()) {
  for setup in runs {
    launch = setup.launch("{jobs[0]}")
    run = with Jobs = launch.runtime<Job, Int>(jobs.map(request)) {
      launch.run(Jobs, _ => 100, (_, job, step) => run_step(job, edit step))
    }

    answer = Answer {
      step_count: run.outcome.step_count,
      locks: run.outcome.values.map((name, value) => (name, value)),
    }

    run.check(answer == expected, "the outcome was wrong")
    run.check_time(time_per_step, at_least: 3s)
  }
}

fn check_litter(steps_each: Int, runs: [Setup]) {
  jobs = List.filled_by(1000, task => Job.litter(3000 * task, 3000 * task + steps_each - 1))
  check(jobs, Answer { step_count: 1000 * steps_each, locks: [] }, runs)
}

fn check_memory() {
  timed = setups(ways: [:timed])
  check_growth("timed litter", () => check_litter(30, timed), () => check_litter(3000, timed))

  // In a long run of shared steps, each thread's heap comes to keep some of the timeline's old
  // lists, whether or not locks are dropped. So those are compared with runs that are as long. With
  // 16 threads, the peak varies by more than is spare.
  small_teams = setups(teams: [2, 4])
  kept = Answer { step_count: 3_000_000, locks: List.filled_by(1000, lock => (lock, 100)) }
  check_growth(
    "litter in every way",
    () => check(List.filled_by(1000, lock => Job.reuse(lock, 3000)), kept, small_teams),
    () => check_litter(3000, small_teams),
  )
}

fn main() {
  check_memory()
  check_litter(3000, setups(teams: [16]))

  evens = List.filled_by(size / 2, at => (2 * at + 2, 100))
  check([:keep(1)], Answer { step_count: size + size / 2, locks: evens })
  check([:drop_all_odd], Answer { step_count: 1, locks: evens })

  // They're all in line for lock 0. Every tenth drops it, so it dates from the last three.
  count = 50_003
  var locks = List.filled_by(count, at => (count - at, 100))
  locks.insert(count - 3, (0, 103))
  check(List.filled_by(count, at => Job.count(count - at)), Answer { step_count: count, locks })
}
