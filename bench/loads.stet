// Times the runtime on three shapes of run, as an ordinary caller would write them.
//
//     stet build bench/loads.stet -o tmp/loads
//     tmp/loads                  # every shape, with light and heavy steps, on 1 and 4 workers
//     tmp/loads eight heavy 4    # one of them

import cores
import lockstep { Outcome, Request, Step }
import ../test/support/mixing { churn, mix }

const step_count = 300_000
const repeats = 10

table Shape | root_count: Int | lock_count: Int | spawns: Bool {
  thousand  | 1000            | 5000            | false
  eight     | 8               | 64              | false
  families  | 10              | 50_000          | true
}

// A heavy step does about a microsecond of arithmetic.
table Weight | rounds: Int {
  light      | 0
  heavy      | 560
}

data Load { shape: Shape, weight: Weight }

// `steps_left` includes those of the task's descendants.
data Job { steps_left: Int, seed: u64 }

locked port Jobs = lockstep.Runtime<Job, u64>

fn draw(seed: u64, salt: Int, limit: Int) -> Int { Int(mix(seed, u64(salt)).mul_high(u64(limit))) }

fn Load.lock(self, seed: u64, index: Int) -> Int { draw(mix(seed, 7), index, @shape.lock_count) }

fn Load.request(self, steps_left: Int, seed: u64) -> Request<Job> {
  locks = List.filled_by(Int(seed % 4), index => @lock(seed, index))
  Request { state: Job { steps_left, seed }, locks, work: 1 + draw(seed, 3, 10) }
}

fn Load.run_step(self, job: Job, edit step: Step<Job, u64>) -> Request<Job>? {
  var seed = churn(mix(job.seed, u64(step.number)), @weight.rounds)
  for index in 0..Int(job.seed % 4) {
    edit value = step.value(@lock(job.seed, index))
    seed = mix(value, seed)
    value = seed
  }

  var left = job.steps_left - 1
  if @shape.spawns and left > 0 and draw(seed, 4, 4) > 0 {
    share = 1 + draw(seed, 5, left)
    step.spawn(@request(share, mix(seed, 6)))
    left -= share
  }

  if left > 0 { @request(left, seed) } else { none }
}

fn Load.run(self, workers: Int) -> Outcome<u64> {
  count = @shape.root_count
  roots = List.filled_by(count, n => @request(step_count / count, mix(u64(n), 0)))
  with Jobs = lockstep.new<Job, u64>(roots, workers) {
    cores.each(workers, _ => lockstep.work(Jobs, _ => 0, (job, step) => @run_step(job, edit step)))
    Jobs.take_outcome()
  }
}

fn Load.time(self, workers: Int) {
  var fingerprint: u64 = 0, task_count = 0
  start = Clock.monotonic()
  for _ in 0..repeats {
    outcome = @run(workers)
    for name, value in outcome.values { fingerprint = mix(mix(fingerprint, u64(name)), value) }
    task_count = outcome.task_count
  }

  each = (Clock.monotonic() - start).micros() * 1000 / (repeats * step_count)
  title = "{@shape.name} {@weight.name} {workers}"
  Console.print(
    "{title.pad_end(18)} {"{each}".pad_start(5)} ns a step  {fingerprint.hex(16)}  {task_count} tasks"
  )
}

fn main() -> u8 {
  match Env.args() {
    [] => for weight in Weight.all {
      for shape in Shape.all {
        for workers in [1, 4] { Load { shape, weight }.time(workers) }
      }
    }
    [shape, weight, workers] => {
      load = Load {
        shape: Shape.from_name(shape) else return 2,
        weight: Weight.from_name(weight) else return 2,
      }

      load.time(workers.to_int() else return 2)
    }
    else => return 2
  }

  0
}
