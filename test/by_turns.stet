// Runs large families by turns on real threads, and checks that a step's time doesn't grow with the
// number of tasks that are due.

import lockstep { Request, Step }
import ./support/harness { Setup }

// That's several times what a step needs by turns, even on a busy machine.
const time_per_step = 20us

// Each first task spawns a child in each of its steps. The children have one step, and no locks.
data Brood { parents: Int = 1, steps_each: Int, parent_work: Size = 0, child_work: Size = 1 }

// A task's state, which says what its step does.
type Job = spawn(steps_left: Int) | end

locked port Jobs = lockstep.Runtime<Job, Int>

fn Brood.request(self, steps_left: Int) -> Request<Job> {
  Request { state: :spawn(steps_left), work: @parent_work }
}

fn Brood.run_step(self, job: Job, edit step: Step<Job, Int>) -> Request<Job>? {
  :spawn(steps_left) = job else return none
  step.spawn(Request { state: :end, work: @child_work })
  if steps_left > 1 { @request(steps_left - 1) } else { none }
}

fn Brood.check(self, turn: Int) {
  roots = List.filled_by(@parents, _ => @request(@steps_each))
  launch = Setup { workers: 4, sharing: :by_turns(turn) }.launch("{self}")
  run = with Jobs = launch.runtime<Job, Int>(roots) {
    launch.run(Jobs, _ => 0, (_, job, step) => @run_step(job, edit step))
  }

  children = @parents * @steps_each
  steps = 2 * children
  counts = (run.outcome.task_count, run.outcome.step_count, run.outcome.values.size)
  run.check(counts == (@parents + children, steps, 0), "the outcome was wrong")
  run.check_time(time_per_step)

  // Four workers may have begun 128 steps by the time that sharing stops for a turn.
  min_turns = steps / (2 * turn + 128) / 4
  run.check(
    run.usage.turns_alone >= min_turns and run.usage.steps_alone <= steps / 2,
    "it didn't go by turns",
  )
}

// Whoever spawns, whatever they declare and however short the turns are, a step's time shouldn't
// depend on how many tasks are due. A work of 100 is beyond the timeline's wheel.
fn check_every_brood() {
  for parents in [1, 3, 400] {
    for parent_work in [0, 1, 100] {
      for child_work in [0, 1] {
        for turn in [1, 7] {
          Brood { parents, steps_each: 60_000 / parents, parent_work, child_work }.check(turn)
        }
      }
    }
  }
}

fn main() {
  check_every_brood()
  Brood { steps_each: 300_000 }.check(turn: 1)
  Brood { steps_each: 3_000_000 }.check(turn: 500)
}
