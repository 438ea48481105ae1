// Plays whole runs in made-up time, to see that the workers are of use. Real times would be too
// noisy, and test/useful_workers.stet has what can be seen on real threads.

import random
import tasks

// A unit of work takes `unit` nanoseconds.
data Load { tasks: Int, steps_each: Int, unit: Int, shape: Shape = :even, locks: Locks = :own }

type Locks =
  | own           // Each task has a lock of its own.
  | drawn(Int)    // Each step asks for two at random, out of this many.
  | grouped(Int)  // The tasks come in this many groups, one after another, with a lock for each.

type Shape =
  | even
  | long_last   // Each task's last step takes 200 ms, though it declares no more than the others.
  | rare_long   // One step in 1,000 declares 5,001.
  | slow_start  // The run's first step takes a second, though it declares no more than the others.
  | mixed(Mix)

// About one step in `one_in` declares `long_work`, and the seed chooses which.
data Mix { seed: u32, one_in: Int where 2 <= it <= 20, long_work: Int where 2 <= it <= 100_000 }

data Job { lock: Int, done: Int }

fn Shape.work(self, job: Job) -> Size {
  match self {
    :rare_long if job.done % 1000 == job.lock * job.lock * 37 % 1000 => 5001
    :mixed(mix) => {
      var rng = random.new(u64(mix.seed) << 32 | u64(job.lock << 16 | job.done))
      if rng.below(mix.one_in) == 0 { mix.long_work } else { 1 }
    }
    else => 1
  }
}

fn Load.request(self, job: Job) -> Request<Job> {
  locks: List<Int> = match @locks {
    :own => [job.lock]
    :drawn(count) => {
      var rng = random.new(u64(job.lock << 16 | job.done))
      [rng.below(count), rng.below(count)]
    }
    :grouped(count) => [job.lock * count / @tasks]
  }

  Request { state: job, locks, work: @shape.work(job) }
}

fn Load.next(self, job: Job) -> Request<Job>? {
  if job.done + 1 < @steps_each { @request(Job { ..job, done: job.done + 1 }) } else { none }
}

// The nanoseconds that it takes to run the steps after number `from`, up to number `to`.
fn Load.time(self, from: Int, to: Int, work: i128) -> Int {
  light_count = @tasks * (@steps_each - Int(@shape is :long_last))
  first_time = if @shape is :slow_start and from == 0 and to > 0 { 1_000_000_000 } else { 0 }
  first_time + Int(work) * @unit + max(to - max(from, light_count), 0) * 200_000_000
}

// A shared step keeps the runtime locked for this long, and a worker takes this long to wake.
const handoff_time = 700
const wake_time = 50_000

// Each unit by which a scheduler's `backlog` grows takes this long, counting what it costs later.
const backlog_time = 40

// `next_act` is none for a worker that has stopped, or sleeps until it's woken.
type Player {
  bell: tasks.Notify,
  next_act: Int? = 0,
  is_asleep: Bool = false,
  watch: Stopwatch? = none,
  batch: Batch<Job, Int> = Batch {},
  turn: Box<Turn<Job, Int>>? = none,
}

// How far off the workers' deadline is, at a time in nanoseconds.
fn ms_left(now: Int) -> Int { stopwatch.far_off.ms() - now / 1_000_000 }

// `time` is in nanoseconds. `turned_away` counts the times that a worker was sent to sleep.
data Played { time: Int = 0, batches: Int = 0, turned_away: Int = 0 }

// A run that's being played. `so_far.time` is the present.
type Game { load: Load, runtime: Runtime<Job, Int>, so_far: Played = Played {} }

// Does what `run_worker` does, for each worker in order of time. The first few workers begin at
// `starts`, and the rest at 0.
fn Load.play(
  self,
  workers: Int,
  promised: Int? = none,
  sharing: Sharing = :timed,
  starts: [Int] = [],
) -> Played {
  roots = List.filled_by(@tasks, lock => @request(Job { lock, done: 0 }))
  var game = Game { load: self, runtime: new<Job, Int>(roots, promised else workers, sharing) }
  var players = List.filled_by(workers, n => Player {
    bell: tasks.Notify.new(),
    next_act: starts.get(n) else 0,
  })

  while players.find_min_by(each => each.next_act else Int.max_value()) is some(first)
      and players[first].next_act is some(time) {
    game.so_far.time = max(game.so_far.time, time)
    game.act(edit players[first])
    game.wake(edit players)
  }

  expect players.all(player => not player.is_asleep)
  expect game.runtime.take_outcome().step_count == @tasks * @steps_each
  game.so_far
}

// Has a worker go to the runtime and do what it's offered, and notes when it will be back.
fn Game.act(edit self, edit player: Player) {
  if take player.turn.take() is some(turn) { @runtime.put_back(turn) }
  var watch = player.watch else Stopwatch.new(ms_left(@so_far.time))
  offer = @exchange(edit player, edit watch)
  player.watch = watch
  player.is_asleep = offer is :wait(_)
  @so_far.batches += Int(offer is :run)
  @so_far.turned_away += Int(player.is_asleep)

  now = copy @so_far.time
  player.next_act = match take offer {
    :run => now + @load.run_batch(edit player.batch)
    :run_alone(taken) => {
      var turn = take taken
      time = @load.run_turn(edit turn.value, watch, now)
      player.turn = turn
      now + time
    }
    :wait(timeout) => if timeout < 1h { now + timeout.micros() * 1000 } else { none }
    :stop => none
  }
}

// Moves the time on by as long as the runtime would be locked.
fn Game.exchange(edit self, edit player: Player, edit watch: Stopwatch) -> Offer<Job, Int> {
  var ms = watch.time(ms_left(@so_far.time))
  has_run = not player.batch.grants.is_empty()
  backlog = @runtime.scheduler?.backlog else 0
  offer = @runtime.exchange(player.bell, edit player.batch, has_run, edit ms)
  @so_far.time += backlog_time * max((@runtime.scheduler?.backlog else 0) - backlog, 0)
  watch.catch_up(ms, ms_left(@so_far.time))
  @so_far.time += handoff_time * player.batch.grants.size
  offer
}

// Gets up the sleepers that the runtime has woken.
fn Game.wake(self, edit players: [Player]) {
  for edit player in players {
    if player.is_asleep and @runtime.sleepers.on_the_way.has(player.bell) {
      (player.is_asleep, player.next_act) = (false, some(@so_far.time + wake_time))
    }
  }
}

// Returns the nanoseconds that it took.
fn Load.run_batch(self, edit batch: Batch<Job, Int>) -> Int {
  time = batch.grants.sum(grant => @time(grant.number - 1, grant.number, grant.ask.work))
  batch.run(_ => 0, (job, _) => @next(job))
  time
}

// Returns the nanoseconds that it took, from `start` on.
fn Load.run_turn(self, edit turn: Turn<Job, Int>, watch: Stopwatch, start: Int) -> Int {
  before = turn.scheduler.progress()
  var time = 0
  turn.run(
    progress => {
      time = @time(before.steps, progress.steps, progress.work - before.work)
      watch.time(ms_left(start + time))
    },
    _ => 0,
    (job, _) => @next(job),
  )

  time
}

test "four workers take at most this percentage of one worker's time" {
  set_time_limit(120s)
  (load, most) = each(
    (Load { tasks: 8, steps_each: 5001, unit: 100, shape: :long_last }, 40),
    (Load { tasks: 100, steps_each: 4000, unit: 100, shape: :rare_long }, 115),
    (Load { tasks: 100, steps_each: 1000, unit: 100 }, 110),
    (Load { tasks: 100, steps_each: 300, unit: 10_000 }, 30),
  )

  expect 100 * load.play(4).time / load.play(1).time <= most
}

type TeamSize = Int where 2 <= it <= 8
type TaskCount = Int where 1 <= it <= 200

test "long and short steps in any mix take little longer in batches than handed out one by one" (
  mix: Mix,
  count: TaskCount,
  workers: TeamSize,
) {
  set_time_limit(120s)
  load = Load { tasks: count, steps_each: 4000 / count, unit: 100_000, shape: :mixed(mix) }

  // With this many workers promised, each batch has one step.
  one_by_one = load.play(workers, promised: 1 << 40, sharing: :always).time
  expect 100 * load.play(workers, sharing: :always).time / one_by_one <= 150
}

type Contenders = Int where 1 <= it <= 100_000
type LockCount = Int where 1 <= it <= 500

test "light steps take at most twice as long on several workers, however many want the same locks" (
  count: Contenders,
  lock_count: LockCount,
  is_grouped: Bool,
  workers: TeamSize,
) {
  set_time_limit(120s)
  locks: Locks = if is_grouped { :grouped(lock_count) } else { :drawn(lock_count) }
  load = Load { tasks: count, steps_each: 100_000 / count, unit: 100, locks }
  expect load.play(workers).time <= 2 * load.play(1).time
}

test "light steps take at most twice as long even if the first line is too long to time them by" {
  load = Load { tasks: 33_334, steps_each: 2, unit: 100, locks: :drawn(1) }
  expect load.play(2).time <= 2 * load.play(1).time
}

test "heavy steps are still shared, even if a long line has to be passed to reach them" {
  set_time_limit(120s)
  load = each(
    Load { tasks: 10_000, steps_each: 3, unit: 13_000, locks: :drawn(50) },
    Load { tasks: 40_000, steps_each: 1, unit: 13_000, locks: :grouped(4) },
  )

  expect 3 * load.play(4).time <= load.play(1).time
}

test "while a long step holds up a long line, idle workers find the steps that are beyond it" {
  load = Load { tasks: 40_000, steps_each: 1, unit: 80_000, shape: :slow_start, locks: :grouped(2) }

  // The first group takes 2.6 s, and the second can be run meanwhile.
  expect load.play(2).time <= 2_700_000_000
}

type Crowd = Int where 2 <= it <= 256
type Unit = Int where 100 <= it <= 100_000

// On real threads each visit takes the runtime's lock, and may push a busy worker off its core.
test "however many workers there are, few come to the runtime for nothing" (
  mix: Mix,
  count: TaskCount,
  unit: Unit,
  workers: Crowd,
  sharing: Sharing,
) {
  set_time_limit(120s)
  load = Load { tasks: count, steps_each: 600 / count, unit, shape: :mixed(mix) }
  played = load.play(workers, sharing: each(:timed, sharing))
  expect played.turned_away <= workers + 4 * played.batches + played.time / 1_000_000
}

const slow_start = Load { tasks: 100, steps_each: 100, unit: 80_000, shape: :slow_start }

test "workers that join during a long first step are as much use as those that were there" {
  late = slow_start.play(4, starts: List.filled(3, 900_000_000))
  expect late.time - slow_start.play(4).time <= 20_000_000
}

type Start = Int where 0 <= it <= 990_000_000
type Position = Int where 0 <= it <= 3
type HeavyUnit = Int where 20_000 <= it <= 90_000

test "workers that join at any times during a long first step delay the run by at most 20 ms" (
  starts: [Start; 3],
  first: Position,
  unit: HeavyUnit,
) {
  set_time_limit(120s)
  load = Load { ..slow_start, unit, steps_each: 50 }
  var all = List.filled_by(3, n => Int(starts[n]))
  all.insert(first, 0)
  expect load.play(4, starts: all).time - load.play(4).time <= 20_000_000
}
