import random

// A task in a plain family tree, which forgets nothing. A task's index there is also its seat.
data Plain {
  parent: Int?,
  stage: Stage = :asking,
  end: LogicalTime = 0,
  result: Int? = none,
  uncollected: List<Int> = [],
}

type Stage = asking | held_back | running | ended

fn descendants(tree: [Plain], task: Int) -> List<Plain> {
  var lineage = Set.of([task]), found = List<Plain>()
  for index, other in tree {
    if other.parent is some(parent) and lineage.has(parent) {
      lineage.add(index)
      found.push(other)
    }
  }

  found
}

fn at_time(clock: LogicalTime, task: Int) -> Timed {
  Timed { clock, entry: Entry { spawned_by: task, birth_order: 0, seat: Seat(task) } }
}

fn check_wait_of(edit families: Families<Int>, edit tree: List<Plain>, task: Int, now: Int) {
  if not families.is_counting {
    families.start_counting()
    for seat, other in tree {
      if other.stage == :running { _ = families.start_step(Seat(seat), other.end) }
    }
  }

  below = descendants(tree, task)
  latest_end = below.map(other => other.end).max() else 0
  has_ended = below.all(other => other.stage == :ended)
  wait = families.check_wait(at_time(now, task))
  expect (wait is :over) == (has_ended and latest_end <= now)
  match wait {
    :over => {
      expected = tree[task].uncollected.take().map(child => tree[child].result)
      expect families.take_results(Seat(task)) == expected
    }
    :held_back => {
      expect below.any(other => other.stage is :asking | :held_back)
      tree[task].stage = :held_back
    }
    :until(clock) => expect now < clock <= latest_end and (clock == latest_end or not has_ended)
    :undecided => expect below.any(other => other.stage == :running)
  }
}

fn end_step_of(
  edit families: Families<Int>,
  edit tree: List<Plain>,
  task: Int,
  edit rng: random.Rng,
) {
  is_ending = rng.chance(0.4)
  while tree.size < 80 and rng.chance(0.5) {
    families.add_child(Seat(tree.size), Seat(task), is_ending)
    tree[task].uncollected.push(tree.size)
    tree.push(Plain { parent: task })
  }

  if is_ending and rng.chance(0.7) {
    families.give_result(Seat(task), task)
    tree[task].result = task
  }

  if is_ending {
    families.end_task(Seat(task), tree[task].end)
  } else {
    families.end_step(Seat(task))
  }

  tree[task].stage = if is_ending { :ended } else { :asking }
}

test "in any order of events, waits and results are those of a plain family tree" (seed: u32) {
  var rng = random.new(seed), families = Families<Int>.new()
  var tree = List.filled(3, Plain { parent: none })
  for root in 0..3 { families.add_root(Seat(root)) }
  first_wait = rng.below(40)
  while tree.any(task => task.stage is :asking | :running) {
    task = rng.below(tree.size)
    match tree[task].stage {
      :asking if tree.size >= first_wait and rng.chance(0.4) =>
        check_wait_of(edit families, edit tree, task, rng.below(120))
      :asking => {
        tree[task].end += rng.below(30)
        tree[task].stage = :running
        if families.start_step(Seat(task), tree[task].end) is some(guardian) {
          seat = guardian.entry.seat
          expect replace(edit tree[seat].stage, :asking) == :held_back
          expect descendants(tree, seat).any(other => other.end == guardian.clock)
        }
      }
      :running => end_step_of(edit families, edit tree, task, edit rng)
      :held_back | :ended => {}
    }
  }

  // Nobody is still held back, and only the run's family is needed.
  expect tree.all(task => task.stage == :ended)
  expect families.take_first_results() == tree[..3].map(root => root.result)
  families.tidy()
  expect families.all.count() == 1
}

test "a chain of parents that each end after their child has begun leaves nothing behind" {
  var families = Families<Int>.new()
  families.add_root(0)
  for generation in 0..1000 {
    (parent, child) = (Seat(generation % 2), Seat(1 - generation % 2))
    _ = families.start_step(parent, 0)
    families.add_child(child, parent, is_parent_ending: false)
    families.end_step(parent)
    _ = families.start_step(parent, 0)
    families.give_result(parent, generation)
    families.end_task(parent, 0)
  }

  expect families.all.items.size == 2
  expect families.results.sum(given => given.size) == 1  // The root's.
}
