// Random programs for the runtime, and a plain version of it to compare with.
//
// What a step does next depends on everything that it and its locks' earlier holders have seen, so
// one grant out of order changes the rest of the run.

import random
import ../lockstep { Request, Step }

// A wild one also asks for many locks at once, has names of any size, and declares work far beyond
// the timeline's wheel.
pub data Program {
  seed: u32,
  root_count: Int,
  fuel: Int,
  lock_count: Int,
  max_work: Int,
  is_wild: Bool = false,
}

// Few locks and little work make for many clashes and ties. Work can be 0.
pub data Small {
  seed: u32,
  root_count: Int where 0 <= it <= 12,
  fuel: Int where 0 <= it <= 24,
  lock_count: Int where 1 <= it <= 8,
  max_work: Int where 0 <= it <= 6,
  is_wild: Bool,
}

pub fn Small.program(self) -> Program {
  Small { seed, root_count, fuel, lock_count, max_work, is_wild } = self
  Program { seed, root_count, fuel, lock_count, max_work, is_wild }
}

// `name` is the task's path from its root. A task shares its fuel with its children.
pub data State { name: Text, memory: u64, fuel: Int, locks: List<Int> }
pub data Holder { name: Text, clock: i128, memory: u64 }
pub type Holders = List<Holder>
pub data Reply { memory: u64, children: List<Request<State>>, next: Request<State>? }

fn Program.request(self, edit rng: random.Rng, name: Str, fuel: Int) -> Request<State> {
  locks = List.filled_by(rng.below(if @is_wild { 8 } else { 4 }), _ => {
    lock = rng.below(@lock_count)
    if @is_wild { [lock, -lock, lock << 10, Int.max_value() - lock][lock % 4] } else { lock }
  })

  state = State { name, memory: rng.next(), fuel, locks }
  scale = if @is_wild { [0, 0, 4, 6, 53][rng.below(5)] } else { 0 }
  Request { state, locks, work: rng.between(0, @max_work) << scale }
}

pub fn Program.roots(self) -> List<Request<State>> {
  var rng = random.new(@seed)
  List.filled_by(@root_count, n => @request(edit rng, "{n}", @fuel))
}

// `seen` has what the last holder left in each of the step's locks.
fn Program.reply(self, state: State, seen: [u64]) -> Reply {
  var memory = state.memory
  for each in seen { memory = memory *% 31 +% each }

  var rng = random.new(memory), fuel = state.fuel, children = List<Request<State>>()
  while fuel > 0 and rng.chance(0.4) {
    share = rng.below(fuel)
    fuel -= share + 1
    children.push(@request(edit rng, "{state.name}.{fuel}", share))
  }

  next = if fuel > 0 { some(@request(edit rng, state.name, fuel - 1)) } else { none }
  Reply { memory, children, next }
}

fn last_memory(holders: Holders) -> u64 { holders.last()?.memory else 0 }

pub fn Program.run_step(self, state: State, edit step: Step<State, Holders>) -> Request<State>? {
  reply = @reply(state, state.locks.map(lock => last_memory(step.value(lock))))
  holder = Holder { name: state.name, clock: step.clock(), memory: reply.memory }
  for lock in Set.of(state.locks) { step.value(lock).push(holder) }
  for child in reply.children { step.spawn(child) }
  reply.next
}

// A task's whole family line, with none of the runtime's numbering: when it was born, then its
// parent's line, and then its place among the children of that step. A root was born before time 0.
// `steps_done` tells apart a parent's steps that began at the same time.
data Plain { clock: i128, line: List<i128>, steps_done: Int, request: Request<State> }

// `started` has each step's task and clock, in order.
pub data Expected { holders: Map<Int, Holders>, started: List<(Text, i128)>, task_count: Int }

// Runs one step at a time, and always that of the task with the lowest clock and the eldest line.
pub fn Program.run_plainly(self) -> Expected {
  var expected = Expected { holders: Map(), started: [], task_count: 0 }, tasks = List<Plain>()
  for index, request in @roots() {
    tasks.push(Plain { clock: 0, line: [-1, index], steps_done: 0, request })
  }

  while tasks.find_min_by(task => (task.clock, task.line[..])) is some(first) {
    task = tasks.remove(first)
    state = task.request.state
    seen = state.locks.map(lock => last_memory(expected.holders.get(lock) else []))
    reply = @reply(state, seen)
    expected.started.push((state.name, task.clock))
    for lock in Set.of(state.locks) {
      holder = Holder { name: state.name, clock: task.clock, memory: reply.memory }
      expected.holders.get_or_insert(lock, []).push(holder)
    }

    clock = task.clock + task.request.work
    for index, request in reply.children {
      var line: List<i128> = [task.clock]
      line.extend(task.line)
      line.extend([i128(task.steps_done), i128(index)])
      tasks.push(Plain { clock, line, steps_done: 0, request })
    }

    if reply.next is some(request) {
      tasks.push(Plain { clock, line: task.line, steps_done: task.steps_done + 1, request })
    } else {
      expected.task_count += 1
    }
  }

  expected
}
