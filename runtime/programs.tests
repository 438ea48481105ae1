// Random programs for the runtime, and a plain version of it to compare with.
//
// What a step does next depends on everything that it and its locks' earlier holders have seen, so
// one grant out of order changes the rest of the run.

import random
import ../lockstep { Request, Step }

// A wild one also asks for many locks at once, has names of any size, and declares work far beyond
// the timeline's wheel.
pub data Program {
  seed: u32,
  root_count: Int,
  fuel: Int,
  lock_count: Int,
  max_work: Int,
  is_wild: Bool = false,
  wait_chance: F64 = 0.4,
  may_wait: Bool = false,  // If so, its tasks may also end with results.
  may_drop: Bool = false,
}

// Few locks and little work make for many clashes and ties. Work can be 0.
pub data Small {
  seed: u32,
  root_count: Int where 0 <= it <= 12,
  fuel: Int where 0 <= it <= 24,
  lock_count: Int where 1 <= it <= 8,
  max_work: Int where 0 <= it <= 6,
  is_wild: Bool,
  may_wait: Bool,
  may_drop: Bool,
}

pub fn Small.program(self) -> Program {
  Small { seed, root_count, fuel, lock_count, max_work, is_wild, may_wait, may_drop } = self
  Program { seed, root_count, fuel, lock_count, max_work, is_wild, may_wait, may_drop }
}

// `name` is the task's path from its root. A task shares its fuel with its children.
pub data State { name: Text, memory: u64, fuel: Int, locks: List<Int> }
pub data Holder { name: Text, clock: i128, memory: u64 }
pub type Holders = List<Holder>

pub data Reply {
  memory: u64,
  children: List<Request<State>>,
  next: Request<State>?,
  result: State?,
  drops: List<Int>,
}

fn Program.request(self, edit rng: random.Rng, name: Str, fuel: Int) -> Request<State> {
  locks = List.filled_by(rng.below(if @is_wild { 8 } else { 4 }), _ => {
    lock = rng.below(@lock_count)
    if @is_wild { [lock, -lock, lock << 10, Int.max_value() - lock][lock % 4] } else { lock }
  })

  state = State { name, memory: rng.next(), fuel, locks }
  scale = if @is_wild { [0, 0, 4, 6, 53][rng.below(5)] } else { 0 }
  work = rng.between(0, @max_work) << scale
  Request { state, locks, work, waits: @may_wait and rng.chance(@wait_chance) }
}

pub fn Program.roots(self) -> List<Request<State>> {
  var rng = random.new(@seed)
  List.filled_by(@root_count, n => @request(edit rng, "{n}", @fuel))
}

// `seen` has what the last holder left in each of the step's locks.
fn Program.reply(self, state: State, seen: [u64], results: [State?]) -> Reply {
  var memory = state.memory
  for each in seen { memory = memory *% 31 +% each }
  for entry in results { memory = memory *% 31 +% (entry?.memory else 1) }

  var rng = random.new(memory), fuel = state.fuel, children = List<Request<State>>()
  while fuel > 0 and rng.chance(0.4) {
    share = rng.below(fuel)
    fuel -= share + 1
    children.push(@request(edit rng, "{state.name}.{fuel}", share))
  }

  next = if fuel > 0 { some(@request(edit rng, state.name, fuel - 1)) } else { none }
  has_result = @may_wait and next is none and rng.chance(0.7)
  Reply {
    memory,
    children,
    next,
    result: if has_result { State { ..state, memory } } else { none },
    drops: state.locks.filter(_ => @may_drop and rng.chance(0.3)),
  }
}

fn last_memory(holders: Holders) -> u64 { holders.last()?.memory else 0 }

pub fn Program.run_step(self, state: State, edit step: Step<State, Holders>) -> Request<State>? {
  reply = @reply(state, state.locks.map(lock => last_memory(step.value(lock))), step.results)
  holder = Holder { name: state.name, clock: step.clock(), memory: reply.memory }
  for lock in reply.drops { step.drop(lock) }
  for lock in Set.of(state.locks) { step.value(lock).push(holder) }
  for child in reply.children { step.spawn(child) }
  if reply.result is some(result) { step.end_with(result) } else { reply.next }
}

// `lineage` is a task's whole ancestry, with none of the runtime's numbering: when it was born,
// then its parent's lineage, and then its position among the children of that step. A root was born
// before time
// 0. `steps_done` tells apart a parent's steps that began at the same time.
//
// Tasks are kept in the order of spawning, even once they've ended, and are known by their indexes.
data Plain {
  clock: i128,
  lineage: List<i128>,
  steps_done: Int = 0,
  request: Request<State>?,
  ancestors: List<Int> = [],
  descendants_left: Int = 0,
  descendants_end: i128 = 0,
  uncollected: List<Int> = [],
  result: State? = none,
}

// Returns the clock of the task's next step, or none if it has ended or is held back.
fn Plain.due(self) -> i128? {
  if not (try @request).waits { return @clock }
  if @descendants_left > 0 { none } else { max(@clock, @descendants_end) }
}

// `started` has each step's task and clock, in order, and `given` has its entries. `found` has
// what was in its locks.
pub data Expected {
  holders: Map<Int, Holders> = Map(),
  started: List<(Text, i128)> = [],
  given: List<List<State?>> = [],
  found: List<List<Holders>> = [],
  task_count: Int = 0,
  results: List<State?> = [],
}

// Returns the task with the lowest clock, and the elder on a tie. Without waits, that's also the
// one with the eldest lineage. With them, a step can follow a younger task's at the same time.
fn Program.choose(self, tasks: [Plain]) -> Int? {
  var first: Int? = none
  for index, task in tasks {
    clock = task.due() else continue
    if first is some(other) and tasks[other].due() is some(best) {
      is_elder = not @may_wait and task.lineage[..] < tasks[other].lineage[..]
      if clock > best or (clock == best and not is_elder) { continue }
    }

    first = index
  }

  first
}

// Runs one step at a time.
pub fn Program.run_plainly(self) -> Expected {
  var expected = Expected {}, tasks = List<Plain>()
  for index, request in @roots() {
    tasks.push(Plain { clock: 0, lineage: [-1, index], request })
  }

  while @choose(tasks) is some(first) {
    task = copy tasks[first]
    request = task.request else panic("it has ended")
    (state, start) = (request.state, task.due() else panic("it's held back"))
    collected = if request.waits { tasks[first].uncollected.take() } else { List<Int>() }
    given = collected.map(child => tasks[child].result)
    found: List<Holders> = state.locks.map(lock => expected.holders.get(lock) else [])
    reply = @reply(state, found.map(last_memory), given)
    expected.started.push((state.name, start))
    expected.given.push(given)
    expected.found.push(found)
    for lock in Set.of(state.locks.sorted()) {
      holder = Holder { name: state.name, clock: start, memory: reply.memory }
      expected.holders.get_or_insert(lock, []).push(holder)
    }

    if not reply.drops.is_empty() {
      expected.holders.retain((lock, _) => not reply.drops.has(lock))
    }

    clock = start + request.work
    for index, child in reply.children {
      var lineage: List<i128> = [start]
      lineage.extend(task.lineage)
      lineage.extend([i128(task.steps_done), i128(index)])
      tasks[first].uncollected.push(tasks.size)
      tasks.push(Plain { clock, lineage, request: child, ancestors: task.ancestors + [first] })
    }

    edit stepped = tasks[first]
    (stepped.clock, stepped.request, stepped.result) = (clock, reply.next, reply.result)
    stepped.steps_done += 1
    stepped.descendants_left += reply.children.size
    for ancestor in task.ancestors {
      tasks[ancestor].descendants_left += reply.children.size - Int(reply.next is none)
      tasks[ancestor].descendants_end = max(tasks[ancestor].descendants_end, clock)
    }
  }

  expected.task_count = tasks.count(task => task.request is none)
  expected.results = tasks[..@root_count].map(root => root.result)
  expected
}
