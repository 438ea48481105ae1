// Small programs that wait, with answers that were worked out by hand.

import cores
import ../lockstep { Request, Sharing, Step }

// One step of a script. `name` is a task's letter and the number of its step, such as "P2".
data Cue {
  name: Text,
  work: Size = 1,
  locks: List<Int> = [],
  waits: Bool = false,
  spawns: List<Text> = [],
  result: Text? = none,
}

// Each step also takes a lock of its own, where it writes what it saw.
const first_diary = 100

locked port Tasks = lockstep.Runtime<Text, List<Text>>

fn request(script: [Cue], name: Str) -> Request<Text>? {
  at = try script.find_where(cue => cue.name == name)
  Cue { work, locks, waits, .. } = script[at]
  Request { state: name, locks: locks + [first_diary + at], work, waits }
}

fn first_request(script: [Cue], task: Str) -> Request<Text> {
  request(script, "{task}1") else panic("the script lacks a task")
}

fn run_step(script: [Cue], name: Str, edit step: Step<Text, List<Text>>) -> Request<Text>? {
  at = script.find_where(cue => cue.name == name) else panic("the script lacks a step")
  entries = step.results.map(entry => " {entry else "-"}").join("")
  step.value(first_diary + at).push("{step.number}: {name} at {step.clock()}{entries}")
  for lock in script[at].locks { step.value(lock).push("{name[..1]} at {step.clock()}") }
  for child in script[at].spawns { step.spawn(first_request(script, child)) }
  if script[at].result is some(result) { return step.end_with(result) }
  request(script, "{name[..1]}{Int(name[1] - '0') + 1}")
}

// `holders` are those of lock 7, and a step's entries are listed after its clock.
data Seen { steps: List<Text>, holders: List<Text>, task_count: Int, results: List<Text?> }

fn run(roots: [Str], script: [Cue]) -> Seen {
  workers = each(1, 2, 4, 16)
  sharing = each(Sharing.timed, :always, :by_turns(1), :by_turns(2), :by_turns(3))
  requests = roots.map(task => first_request(script, task))
  (outcome, results) = with Tasks = lockstep.new<Text, List<Text>>(requests, workers, sharing) {
    cores.each(workers, _ => {
      lockstep.work(Tasks, _ => [], (name, step) => run_step(script, name, edit step))
    })

    Tasks.take_outcome_and_results()
  }

  steps = outcome.values.filter_map((lock, diary) => if lock == 7 { none } else { diary.join("") })
  expect outcome.step_count == steps.size
  Seen { steps, holders: outcome.values.get(7) else [], task_count: outcome.task_count, results }
}

test "a step that waited starts at the latest end, with results in the order of spawning" {
  seen = run(
    ["P"],
    [
      Cue { name: "P1", work: 5, spawns: ["A", "B", "C"] },
      Cue { name: "P2", waits: true, result: "ab" },
      Cue { name: "A1", work: 30, result: "a" },
      Cue { name: "B1", work: 10, result: "b" },
      Cue { name: "C1", work: 20 },
    ],
  )

  expect seen.steps == ["1: P1 at 0", "2: A1 at 5", "3: B1 at 5", "4: C1 at 5", "5: P2 at 35 a b -"]
  expect seen.task_count == 4 and seen.results == [some("ab")]
}

test "a task waits for a grandchild, which can use its lock, and only gets its child's result" {
  seen = run(
    ["P"],
    [
      Cue { name: "P1", spawns: ["C"] },
      Cue { name: "P2", waits: true, locks: [7] },
      Cue { name: "C1", work: 2, spawns: ["G"], result: "c" },
      Cue { name: "G1", work: 50, locks: [7], result: "g" },
    ],
  )

  expect seen.holders == ["G at 3", "P at 53"] and seen.steps.last() == "4: P2 at 53 c"
  expect seen.results == [none]
}

test "a task keeps its age through a wait" {
  (roots, holders) =
    each((["P", "Q"], ["P at 10", "Q at 10"]), (["Q", "P"], ["Q at 10", "P at 10"]))
  seen = run(roots, [
    Cue { name: "P1", spawns: ["C"] },
    Cue { name: "P2", waits: true, locks: [7] },
    Cue { name: "C1", work: 9 },
    Cue { name: "Q1", work: 10 },
    Cue { name: "Q2", locks: [7] },
  ])

  expect seen.holders.map(holder => holder[..]) == holders.map(holder => holder[..])
}

test "with no work, a task goes straight after its last descendant" {
  seen = run(
    ["P", "Q"],
    [
      Cue { name: "P1", work: 0, spawns: ["A"] },
      Cue { name: "P2", work: 0, waits: true, locks: [7] },
      Cue { name: "Q1", work: 0, spawns: ["B"] },
      Cue { name: "A1", work: 0, locks: [7] },
      Cue { name: "B1", work: 0, locks: [7] },
    ],
  )

  expect seen.holders == ["A at 0", "P at 0", "B at 0"]
  expect seen.steps[2..] == ["3: A1 at 0", "4: P2 at 0 -", "5: B1 at 0"]
}

test "each wait gets the children since the last one, and other steps get none" {
  seen = run(
    ["P"],
    [
      Cue { name: "P1", spawns: ["A"] },
      Cue { name: "P2", spawns: ["B"] },
      Cue { name: "P3", work: 100 },
      Cue { name: "P4", waits: true, spawns: ["C"] },
      Cue { name: "P5", waits: true },
      Cue { name: "P6", waits: true },
      Cue { name: "A1", work: 3, result: "a" },
      Cue { name: "B1", work: 2, result: "b" },
      Cue { name: "C1", work: 4, result: "c" },
    ],
  )

  expect seen.steps.filter(step => step.contains("P"))[2..]
    == ["4: P3 at 2", "6: P4 at 102 a b", "8: P5 at 107 c", "9: P6 at 108"]
  expect seen.task_count == 4 and seen.steps.size == 9
}

test "the run's first wait knows the end of a grandchild's step that was run long before" {
  seen = run(
    ["P"],
    [
      Cue { name: "P1", spawns: ["C"] },
      Cue { name: "P2", work: 10 },
      Cue { name: "P3" },
      Cue { name: "P4", waits: true },
      Cue { name: "C1", spawns: ["G"] },
      Cue { name: "C2", work: 3 },
      Cue { name: "C3", result: "c" },
      Cue { name: "G1", work: 100 },
    ],
  )

  expect seen.steps.last() == "8: P4 at 102 c"
}

test "a first request that waits has nothing to wait for" {
  seen = run(
    ["P"],
    [
      Cue { name: "P1", waits: true, spawns: ["A", "B"] },
      Cue { name: "A1", work: 9 },
      Cue { name: "B1", waits: true },
    ],
  )

  expect seen.steps == ["1: P1 at 0", "2: A1 at 1", "3: B1 at 1"]
}

test "the results for a parent that ends without waiting go to nobody else" {
  seen = run(
    ["P"],
    [
      Cue { name: "P1", spawns: ["C"] },
      Cue { name: "P2", waits: true },
      Cue { name: "C1", spawns: ["E", "L"] },
      Cue { name: "C2", work: 5 },
      Cue { name: "E1", result: "early" },
      Cue { name: "L1", work: 20 },
      Cue { name: "L2", result: "late" },
    ],
  )

  expect seen.steps.last() == "7: P2 at 23 -" and seen.results == [none]
}

unique type Token { worth: Int }

locked port Tokens = lockstep.Runtime<Token, Int>

test "results needn't be copyable" {
  roots: List<Request<Token>> = [Request { state: Token { worth: 0 } }]
  (_, results) = with Tokens = lockstep.new<Token, Int>(roots, 1) {
    lockstep.work(
      Tokens,
      _ => 0,
      (token, step) => {
        if token.worth > 0 { return step.end_with(token) }
        if take step.results.pop() is some(some(given)) { return step.end_with(given) }
        step.spawn(Request { state: Token { worth: 5 } })
        Request { state: token, waits: true }
      },
    )

    Tokens.take_outcome_and_results()
  }

  expect results.map(entry => entry?.worth) == [some(5)]
}
