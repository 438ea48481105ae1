import sim
import tasks

type Named = Scheduler<Text, Int>

// With this many workers, each batch has one step.
fn start(take roots: List<Request<Text>>) -> Named { Scheduler.new(roots, 1000) }

fn ask(name: Str, take locks: List<Int>, work: Size) -> Request<Text> {
  Request { state: name, locks, work }
}

fn Scheduler.next_batch(edit self) -> Batch<T, V>? {
  var batch = Batch<T, V> {}
  if @fill(edit batch) { batch } else { none }
}

// Takes every step that can run now.
fn Scheduler.take_all(edit self) -> List<Batch<T, V>> {
  var batches = List<Batch<T, V>>()
  while @next_batch() is some(batch) { batches.push(batch) }
  batches
}

fn names(batches: [Batch<Text, Int>]) -> List<Text> {
  batches.flat_map(batch => batch.grants.map(grant => grant.ask.state else ""))
}

// Runs the step with this name, which spawns `children` and then asks for `next`.
fn end_step(
  edit scheduler: Named,
  edit running: List<Batch<Text, Int>>,
  name: Str,
  next: Request<Text>? = none,
  children: [Request<Text>] = [],
) {
  at = running.find_where(batch => batch.grants[0].ask.state == name) else panic("it isn't running")
  var batch = running.remove(at)
  batch.run(
    _ => 0,
    (_, step) => {
      for child in children { step.spawn(child) }
      next
    },
  )

  scheduler.finish(edit batch)
}

test "a free lock isn't granted while a running task could ask for it earlier" {
  var scheduler = start([ask("slow", [], 3), ask("quick", [], 5)])
  var running = scheduler.take_all()
  end_step(edit scheduler, edit running, "quick", ask("quick at 5", [7], 1))
  expect scheduler.take_all().is_empty()

  end_step(edit scheduler, edit running, "slow", ask("slow at 3", [7], 10))
  expect names(scheduler.take_all()) == ["slow at 3"]
}

test "a request needn't wait for a running step that ends after it" {
  var scheduler = start([ask("long", [], 100), ask("short", [], 5)])
  var running = scheduler.take_all()
  end_step(edit scheduler, edit running, "short", ask("short at 5", [7], 1))
  expect names(scheduler.take_all()) == ["short at 5"]
}

test "on a tie, a task waits for its elder but not for its junior" {
  var scheduler = start([ask("elder", [], 5), ask("middle", [], 5), ask("junior", [], 5)])
  var running = scheduler.take_all()
  end_step(edit scheduler, edit running, "middle", ask("middle at 5", [7], 1))
  expect scheduler.take_all().is_empty()

  end_step(edit scheduler, edit running, "elder")
  expect names(scheduler.take_all()) == ["middle at 5"]
}

test "a task that waits for a lock is set aside, and later tasks run meanwhile" {
  var scheduler = start([ask("a", [1], 1), ask("b", [1, 2], 1), ask("c", [2], 1), ask("d", [3], 1)])
  var running = scheduler.take_all()

  // Lock 2 isn't in use, but c is behind b for it.
  expect names(running) == ["a", "d"]
  end_step(edit scheduler, edit running, "a")
  expect names(scheduler.take_all()) == ["b"]
}

test "no more steps are set aside once the backlog is at its limit" {
  var scheduler = start(List.filled(3, ask("in line", [7], 1)) + [ask("beyond", [], 1)])
  var first = Batch<Text, Int> {}, second = Batch<Text, Int> {}
  expect scheduler.fill(edit first, max_backlog: 5) and scheduler.backlog == 5
  expect not scheduler.fill(edit second, max_backlog: 10)
  expect scheduler.fill(edit second, max_backlog: 11) and names([second]) == ["beyond"]
}

test "workers share the ready steps by their work" {
  short = List.filled_by(9, n => ask("{n}", [], 1))
  var scheduler = Named.new([ask("long", [], 50)] + short, 2)
  expect scheduler.take_all().map(batch => batch.grants.size) == [1, 9]

  var three_workers = Named.new([ask("long", [], 50)] + short, 3)
  expect three_workers.take_all().map(batch => batch.grants.size) == [1, 4, 5]
}

test "short steps aren't sent off with a long one that comes after them" {
  short = List.filled_by(3, n => ask("{n}", [], 1))
  var scheduler = Named.new(short + [ask("long", [], 1000)], 4)
  expect scheduler.take_all().map(batch => batch.grants.size) == [3, 1]
}

test "a long chain of tasks keeps reusing the same few seats" {
  var scheduler = Scheduler<Int, Int>.new([Request { state: 1000 }], 1)
  while scheduler.next_batch() is some(granted) {
    var batch = take granted
    batch.run(
      _ => 0,
      (left, step) => {
        if left > 0 { step.spawn(Request { state: left - 1 }) }
        none
      },
    )

    scheduler.finish(edit batch)
  }

  expect scheduler.tasks.items.size == 2
  expect scheduler.into_outcome().task_count == 1001
}

test "a child isn't started if its id names a step that hasn't run" {
  sim.allow_panics(1)
  parent = each(0, 2)
  expect tasks.isolated(() => {
    var scheduler = start([ask("parent", [], 1)])
    var running = scheduler.take_all()
    for edit batch in running {
      batch.run(
        _ => 0,
        (_, step) => {
          step.spawn(ask("child", [], 1))
          none
        },
      )

      batch.step.children[0].stamp.task.spawned_by = parent
      scheduler.finish(edit batch)
    }
  }) fails tasks.StopReport(_)
}

// Returns the number of steps that had been run at each pause.
fn pauses(take roots: List<Request<Text>>, count: Int) -> List<Int> {
  var scheduler = start(roots), seen = List<Int>()
  scheduler.run_alone(
    progress => {
      seen.push(progress.steps)
      if seen.size < count { Slice { steps: 32, max_work: 1000 } } else { none }
    },
    _ => 0,
    (name, _) => ask(name, [], if name == "together" { 1 } else { 100 + name.size }),
  )

  seen
}

test "a worker that's alone pauses after the first step of a crowded tick, and soon with few tasks" {
  expect pauses(List.filled(4, ask("together", [], 1)), 5) == [0, 1, 5, 9, 13]
  expect pauses(List.filled(100, ask("together", [], 1)), 7) == [0, 1, 33, 65, 97, 101, 133]
  expect pauses(List.filled_by(8, n => ask("-".repeat(n), [], 1)), 5) == [0, 1, 9, 17, 25]
}

test "a worker that's alone runs the steps in line first, and leaves a long one to be shared" {
  roots = [1, 1, 1, 500, 1].map(work => ask("{work}", [7], work))
  var scheduler = start(roots)
  var running = scheduler.take_all()
  end_step(edit scheduler, edit running, "1")
  scheduler.run_alone(_ => Slice { steps: 32, max_work: 100 }, _ => 0, (_, _) => none)
  expect scheduler.progress() == Progress { steps: 3, work: 3, locks: 3 }
  expect names(scheduler.take_all()) == ["500"]
}

// This would run out of time if each turn went through all the tasks that are due.
test "a turn alone is cheap, however many tasks are due together" {
  count = 200_000
  var scheduler = start(List.filled(count, ask("", [], 1)))
  for turn in 0..count {
    scheduler.run_alone(
      progress => if progress.steps == turn { Slice { steps: 1, max_work: 1 } } else { none },
      _ => 0,
      (_, _) => none,
    )
  }

  expect scheduler.into_outcome().step_count == count
}

// The request that a task makes after the step with this name, if it waits. It names lock 7.
fn wait_after(name: Str) -> Request<Text> {
  Request { state: "{name} after its wait", locks: [7], waits: true }
}

test "a task that waits leaves its locks to its descendants, and other tasks go on meanwhile" {
  var scheduler = start([ask("parent", [], 1), ask("other", [], 5)])
  var running = scheduler.take_all()
  end_step(edit scheduler, edit running, "parent", wait_after("parent"), [ask("child", [7], 100)])
  end_step(edit scheduler, edit running, "other", ask("other at 5", [], 200))
  running = scheduler.take_all()
  expect names(running) == ["child", "other at 5"]

  end_step(edit scheduler, edit running, "child")
  expect names(scheduler.take_all()) == ["parent after its wait"]
}

test "a step that may end a wait holds up the waiter's juniors on a tie, but not its elders" {
  var scheduler = start([ask("elder", [], 10), ask("parent", [], 1), ask("junior", [], 10)])
  var running = scheduler.take_all()
  end_step(edit scheduler, edit running, "parent", wait_after("parent"), [ask("child", [], 9)])
  end_step(edit scheduler, edit running, "elder", ask("elder at 10", [], 1))
  end_step(edit scheduler, edit running, "junior", ask("junior at 10", [], 1))
  running = scheduler.take_all()
  expect names(running) == ["child", "elder at 10"]

  if each(false, true) {
    end_step(edit scheduler, edit running, "child", ask("child at 10", [], 1))
    expect names(scheduler.take_all()) == ["junior at 10", "child at 10"]
  } else {
    end_step(edit scheduler, edit running, "child")
    expect names(scheduler.take_all()) == ["parent after its wait", "junior at 10"]
  }
}

test "other tasks go on if the run's first wait is for a long step that's already running" {
  var scheduler = start([ask("parent", [], 1), ask("junior", [], 10)])
  var running = scheduler.take_all()
  end_step(edit scheduler, edit running, "parent", ask("parent at 1", [], 1), [
    ask("child", [], 100),
  ])
  running.append(scheduler.take_all())
  end_step(edit scheduler, edit running, "parent at 1", wait_after("parent at 1"))
  end_step(edit scheduler, edit running, "junior", ask("junior at 10", [], 1))
  expect names(running) == ["child"] and names(scheduler.take_all()) == ["junior at 10"]
}

test "nobody is held up for a wait that's sure to go on" {
  var scheduler = start([ask("parent", [], 1), ask("junior", [], 10)])
  var running = scheduler.take_all()
  end_step(edit scheduler, edit running, "parent", wait_after("parent"), [
    ask("a", [], 9),
    ask("b", [], 9),
  ])
  end_step(edit scheduler, edit running, "junior", ask("junior at 10", [], 1))
  running = scheduler.take_all()
  end_step(edit scheduler, edit running, "a", ask("a at 10", [], 1))
  expect names(scheduler.take_all()) == ["junior at 10", "a at 10"]
}

test "tasks that have ended don't pile up, however far off their last steps end" {
  var scheduler = Scheduler<Int, Int>.new([Request { state: 5000 }], 2)
  while scheduler.next_batch() is some(granted) {
    var batch = take granted
    batch.run(
      _ => 0,
      (left, step) => {
        if left > 0 { step.spawn(Request { state: 0, work: 1_000_000 }) }
        if left > 0 { Request { state: left - 1 } } else { none }
      },
    )

    scheduler.finish(edit batch)
  }

  expect scheduler.tasks.items.size <= 100
  expect scheduler.into_outcome().task_count == 5001
}
