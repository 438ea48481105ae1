// How many steps a millisecond each way would manage.
data Speeds { alone: Int, shared: Int }

// Plays a run in hundredths of a millisecond. `steps` counts hundredths of a step.
type Run { pace: Pace = Pace.new(:timed, 4), ticks: Int = 0, steps: Int = 0, locks_each: Int = 0 }

fn Run.now(self) -> Reading {
  steps = @steps / 100
  Reading {
    time: @ticks / 100,
    progress: Progress { steps, work: steps * 5, locks: steps * @locks_each },
  }
}

// Returns the percentage of the time that was spent alone.
fn Run.play(edit self, speeds: Speeds, milliseconds: Int) -> Int {
  var ticks_alone = 0
  for _ in 0..100 * milliseconds {
    now = @now()
    match @pace.mode {
      :shared => @pace.update_shared(now)
      :changing_over => @pace.go_alone(now)
      :alone => if @pace.next_slice(now) is none { @pace.stop_alone(now) }
    }

    is_alone = @pace.mode == :alone
    ticks_alone += Int(is_alone)
    @ticks += 1
    @steps += if is_alone { speeds.alone } else { speeds.shared }
  }

  ticks_alone / milliseconds
}

fn reading(time: Int, steps: Int, locks: Int = 0) -> Reading {
  Reading { time, progress: Progress { steps, locks } }
}

const tiny_steps = Speeds { alone: 10_000, shared: 2500 }
const few_tasks = Speeds { alone: 1000, shared: 600 }
const many_tasks = Speeds { alone: 1000, shared: 3000 }
const middling_steps = Speeds { alone: 8, shared: 32 }
const long_steps = Speeds { alone: 1, shared: 4 }

test "most of the time is spent in the faster way" {
  (speeds, least, most) = each(
    (tiny_steps, 99, 100),
    (few_tasks, 88, 100),
    (many_tasks, 0, 2),
    (middling_steps, 0, 2),
    (long_steps, 0, 0),
  )
  var run = Run {}
  expect least <= run.play(speeds, 300) <= most
}

test "when a run's steps change, it moves to the way that's now faster" {
  all = [tiny_steps, few_tasks, many_tasks, long_steps]
  (before, after) = (all[each(0..4)], all[each(0..4)])
  var run = Run {}
  _ = run.play(before, 20)
  _ = run.play(after, max_patience + 30)
  time_alone = run.play(after, 100)
  expect if after.alone > after.shared { time_alone >= 88 } else { time_alone <= 4 }
}

test "steps that become long are shared at once" {
  var run = Run {}
  _ = run.play(tiny_steps, 20)
  expect run.play(long_steps, 10) <= 30
}

test "a worker that's alone doesn't start a step that would outlast a trial of sharing" {
  var run = Run {}
  _ = run.play(tiny_steps, 20)
  expect run.pace.next_slice(run.now())?.max_work == 8 * 5 * tiny_steps.alone
}

test "changing over is given up if a long step holds it up" {
  var pace = Pace.new(:timed, 4)
  pace.update_shared(reading(time: 0, steps: quick_start))
  pace.update_shared(reading(time: Mode.changing_over.patience, steps: quick_start))
  expect pace.mode == :changing_over
  pace.update_shared(reading(time: Mode.changing_over.patience + 1, steps: quick_start))
  expect pace.mode == :shared
}

test "one worker is soon tried if the steps are only slow for having many locks to hand over" {
  (locks, mode) = each((200, Mode.shared), (20_000, Mode.changing_over))
  var pace = Pace.new(:timed, 4)
  pace.update_shared(reading(time: 1, steps: 200, locks))
  expect pace.mode == mode
}

test "steps with thousands of locks are left to one worker too, but only if that's faster" {
  (speeds, least, most) = each((Speeds { alone: 8, shared: 3 }, 88, 100), (long_steps, 0, 3))
  var run = Run { locks_each: 4000 }
  expect least <= run.play(speeds, 300) <= most
}

test "sharing isn't given up because the cores were slow to wake" {
  var run = Run {}
  while run.pace.mode != :alone { _ = run.play(many_tasks, 1) }
  while run.pace.mode == :alone { _ = run.play(many_tasks, 1) }
  expect run.play(Speeds { alone: 1000, shared: 100 }, 5) + run.play(many_tasks, 100) == 0
}

test "one worker isn't given up for a slow stretch, if it's faster on the whole" {
  var run = Run {}, time_alone = 0
  for _ in 0..100 {
    time_alone += run.play(Speeds { alone: 6000, shared: 1200 }, 2)
    time_alone += run.play(Speeds { alone: 200, shared: 700 }, 2)
  }

  expect time_alone / 200 >= 90
}

test "one long step is enough to share the steps again, however slow sharing was before" {
  var pace = Pace.new(:timed, 4)
  pace.go_alone(Reading {})
  expect pace.next_slice(reading(time: 1, steps: 9000)) is not none
  expect pace.next_slice(reading(time: 201, steps: 17_000)) is none
}

test "a worker that was only off its core soon has the steps to itself again" {
  var run = Run {}
  _ = run.play(few_tasks, 16)
  expect run.pace.mode == :alone
  run.ticks += 100 * 50
  expect run.play(few_tasks, 100) >= 88
}

test "the only worker changes over at once, and keeps the steps however slow they are" {
  var pace = Pace.new(each(Sharing.timed, :always, :by_turns(1)), 1)
  pace.update_shared(Reading {})
  expect pace.mode == :changing_over
  pace.go_alone(Reading {})
  expect pace.next_slice(reading(time: 60_000, steps: 2))?.max_work == Int.max_value()
}
