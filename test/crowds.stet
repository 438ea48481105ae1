// Runs crowds of tasks on real threads, at full size, and checks their answers and time.
//
// Other scripts run beside this one, so it mostly goes by who ran the steps. Given the argument
// `idle`, it also compares times, which needs four idle cores. slow/idle_machine.sh does that.

import cores
import lockstep { Request, Step }

// That's several times what a step needs by turns, even on a busy machine.
const time_per_step = 20us

// Each first task spawns a child in each of its steps. The children have one step, and no locks.
data Brood { parents: Int = 1, steps_each: Int, parent_work: Size = 0, child_work: Size = 1 }

// A busy machine can mislead a timed run, so a load only fails if this many in a row do.
const tries = 5

// Each step adds 1 to two of the locks, or to the only one. A round of arithmetic takes about 2.5
// ns.
data Bank { tasks: Int, steps_each: Int, locks: Int, rounds: Int = 0 }

// A task's state, which says what its step does.
type Job = spawn(steps_left: Int) | add(task: Int, done: Int) | end

data Failed { run: Text, problem: Text }

locked port Jobs = lockstep.Runtime<Job, Int>

fn Brood.request(self, steps_left: Int) -> Request<Job> {
  Request { state: :spawn(steps_left), work: @parent_work }
}

fn Brood.run_step(self, job: Job, edit step: Step<Job, Int>) -> Request<Job>? {
  :spawn(steps_left) = job else return none
  step.spawn(Request { state: :end, work: @child_work })
  if steps_left > 1 { @request(steps_left - 1) } else { none }
}

fn Brood.check(self, turn: Int) {
  roots = List.filled_by(@parents, _ => @request(@steps_each))
  start = Clock.monotonic()
  (outcome, usage) = with Jobs = lockstep.new<Job, Int>(roots, 4, :by_turns(turn)) {
    cores.each(4, _ => lockstep.work(Jobs, _ => 0, (job, step) => @run_step(job, edit step)))
    (Jobs.take_outcome(), Jobs.usage())
  }

  time = Clock.monotonic() - start
  run = "{self}, in turns of {turn}"
  Console.print("{run}: {time}, {usage}")
  children = @parents * @steps_each
  steps = 2 * children
  if (outcome.task_count, outcome.step_count) != (@parents + children, steps)
      or not outcome.values.is_empty() {
    fail Failed { run, problem: "the outcome was wrong" }
  }

  if time > time_per_step * steps { fail Failed { run, problem: "too slow" } }

  // Four workers may have begun 128 steps by the time that a shared turn is over.
  if usage.turns_alone < steps / (2 * turn + 128) / 4 or usage.steps_alone > steps / 2 {
    fail Failed { run, problem: "it didn't go by turns" }
  }
}

// Whoever spawns, whatever they declare and however short the turns are, a step's time shouldn't
// depend on how many tasks are due. A work of 100 is beyond the timeline's wheel.
fn check_every_brood() {
  for parents in [1, 3, 400] {
    for parent_work in [0, 1, 100] {
      for child_work in [0, 1] {
        for turn in [1, 7] {
          Brood { parents, steps_each: 60_000 / parents, parent_work, child_work }.check(turn)
        }
      }
    }
  }
}

fn Bank.locks_of(self, task: Int, done: Int) -> List<Int> {
  if @locks == 1 {
    [0]
  } else {
    [(task + done) % @locks, (7 * task + 13 * done + 1) % @locks]
  }
}

fn Bank.request(self, task: Int, done: Int) -> Request<Job> {
  Request { state: :add(task, done), locks: @locks_of(task, done) }
}

fn Bank.run_step(self, job: Job, edit step: Step<Job, Int>) -> Request<Job>? {
  :add(task, done) = job else panic("it isn't one of the bank's tasks")
  var hash = u64(step.number)
  for _ in 0..@rounds {
    hash = (hash ^ (hash >> 29)).rotate_left(23) *% 0x9e37_79b9_7f4a_7c15
  }

  // The hash is never 0, but that keeps the arithmetic from being left out.
  for lock in @locks_of(task, done) { step.value(lock) += Int(hash != 0) }
  if done + 1 < @steps_each { @request(task, done + 1) } else { none }
}

data Run { time: Duration, percent_alone: Int }

fn Bank.run(self, workers: Int, each_lock: Int) -> Run {
  roots = List.filled_by(@tasks, task => @request(task, 0))
  start = Clock.monotonic()
  (outcome, usage) = with Jobs = lockstep.new<Job, Int>(roots, workers) {
    cores.each(workers, _ => lockstep.work(Jobs, _ => 0, (job, step) => @run_step(job, edit step)))
    (Jobs.take_outcome(), Jobs.usage())
  }

  time = Clock.monotonic() - start
  Console.print("{self} on {workers}: {time}, {usage}")
  if outcome.step_count != @tasks * @steps_each
      or outcome.values.values() != List.filled(@locks, each_lock) {
    fail Failed { run: "{self} on {workers}", problem: "the outcome was wrong" }
  }

  Run { time, percent_alone: 100 * usage.steps_alone / outcome.step_count }
}

// `is_good` is given a run, and the time that one worker took.
fn Bank.check(self, teams: [Int], each_lock: Int, is_good: fn(Run, Duration) -> Bool) {
  one_worker = @run(1, each_lock)
  for workers in teams {
    var failures = 0
    while not is_good(@run(workers, each_lock), one_worker.time) {
      failures += 1
      if failures == tries {
        fail Failed { run: "{self} on {workers}", problem: "the workers were badly used" }
      }
    }
  }
}

fn check_banks(is_idle: Bool) {
  for (bank, each_lock) in [
    (Bank { tasks: 100_000, steps_each: 30, locks: 50 }, 120_000),
    (Bank { tasks: 3_000_000, steps_each: 1, locks: 1 }, 3_000_000),
  ] {
    bank.check([2, 4], each_lock, (run, one_worker) => {
      run.time <= one_worker * 2 or (not is_idle and run.percent_alone >= 75)
    })
  }

  // Where the cores are busy, one worker may really be the faster.
  heavy = Bank { tasks: 10_000, steps_each: 30, locks: 50, rounds: 5200 }
  heavy.check([4], 12_000, (run, one_worker) => not is_idle or run.time * 3 <= one_worker)
}

fn main() {
  check_banks(is_idle: Env.args() is ["idle"])
  check_every_brood()
  Brood { steps_each: 300_000 }.check(turn: 1)
  Brood { steps_each: 3_000_000 }.check(turn: 500)
}
