// Small programs whose order of holders was worked out by hand, at the edges of what's allowed.

import cores
import ../lockstep { Outcome, Request, Sharing, Step, Usage }

// A task's state is its letter, and each lock guards a text that's empty at first.
locked port Letters = lockstep.Runtime<Text, Text>

fn run(
  take roots: List<Request<Text>>,
  run_step: pure fn(take Text, edit Step<Text, Text>) -> Request<Text>?,
) -> (Outcome<Text>, List<Text?>) {
  workers = each(1, 2, 4, 16)
  sharing = each(Sharing.timed, :always, :by_turns(1), :by_turns(2), :by_turns(3))
  with Letters = lockstep.new<Text, Text>(roots, workers, sharing) {
    cores.each(workers, _ => lockstep.work(Letters, _ => "", run_step))
    Letters.take_outcome_and_results()
  }
}

test "the outcome lists locks by the first step to ask for them, and then by name" {
  (least, greatest) = (Int.min_value(), Int.max_value())
  roots: List<Request<Text>> = [
    Request { state: "P", locks: [greatest, 0, least, -1, 0, greatest] },
    Request { state: "Q", locks: [5, -1, -2] },
  ]

  (outcome, _) = run(roots, (letter, step) => {
    for lock in [least, -2, -1, 0, 5, greatest] {
      if step.holds(lock) { step.value(lock).add(letter) }
    }

    none
  })

  expect outcome.values.into_list()
    == [(least, "P"), (-1, "PQ"), (0, "P"), (greatest, "P"), (-2, "Q"), (5, "Q")]
}

const polling: List<Request<Text>> = [
  Request { state: "P", locks: [0], work: 3 },
  Request { state: "Q", work: 9 },
]

// P asks for lock 0 until Q has changed it, and then ends with its clock.
fn poll(letter: Text, edit step: Step<Text, Text>) -> Request<Text>? {
  if not step.holds(0) { return Request { state: letter, locks: [0] } }
  if letter == "Q" {
    step.value(0).add(letter)
    return none
  }

  if step.value(0).is_empty() { polling[0] } else { step.end_with("{step.clock()}") }
}

test "a task that polls a lock doesn't see a younger task's change until after their tie" {
  (outcome, results) = run(polling, poll)
  expect outcome.step_count == 7 and results == [some("12"), none]
}

test "the only worker runs every step in one turn, whatever the way of sharing" {
  sharing = each(Sharing.timed, :always, :by_turns(1), :by_turns(500))
  (roots, expected) = each(
    (polling, Usage { turns_alone: 1, steps_alone: 7 }),
    (List<Request<Text>>(), Usage { turns_alone: 0, steps_alone: 0 }),
  )

  with Letters = lockstep.new<Text, Text>(roots, 1, sharing) {
    lockstep.work(Letters, _ => "", poll)
    expect Letters.usage() == expected
  }
}

test "one unit of work decides the order, even with clocks beyond the greatest Int" {
  most = 1 << 56
  roots = ["P", "Q"].map(letter => Request<Text> { state: letter, work: most })
  (outcome, _) = run(roots, (letter, step) => {
    if step.holds(7) {
      step.value(7).add("{letter} in {step.number} at {step.clock()}. ")
      return none
    }

    steps_done = step.clock() / most + 1
    if steps_done == 200 { return Request { state: letter, locks: [7] } }
    Request { state: letter, work: most - Int(letter == "Q" and steps_done == 199) }
  })

  expect outcome.values.get(7)
    == "Q in 401 at 14411518807585587199. P in 402 at 14411518807585587200. "
}

test "a lock that a child drops is listed last, once the parent that waited has asked for it" {
  (outcome, results) = run([Request { state: "P", locks: [7, 8] }], (letter, step) => {
    for lock in 7..=9 {
      if step.holds(lock) { step.value(lock).add(letter) }
    }

    if letter == "W" { return step.end_with("at {step.clock()}") }
    if letter == "C" {
      step.drop(7)
      return none
    }

    step.spawn(Request { state: "C", locks: [7, 9], work: 4 })
    Request { state: "W", locks: [7], waits: true }
  })

  expect outcome.task_count == 2 and outcome.step_count == 3 and results == [some("at 5")]
  expect outcome.values.into_list() == [(8, "P"), (9, "C"), (7, "W")]
}

test "children that are due together go by the step that spawned them, and not by their parents" {
  roots: List<Request<Text>> = [Request { state: "P", work: 2 }, Request { state: "Q", work: 5 }]
  (outcome, _) = run(roots, (letter, step) => {
    if letter == "P" and step.clock() == 0 { return Request { state: letter, work: 3 } }
    if step.holds(7) {
      task = step.task()
      step.value(7).add("{letter} is {task.spawned_by}.{task.birth_order}, at {step.clock()}. ")
    } else {
      children: List<Text> = if letter == "P" { ["A", "B"] } else { ["C"] }
      for child in children { step.spawn(Request { state: child, locks: [7] }) }
    }

    none
  })

  expect outcome.values.get(7) == "C is 2.0, at 5. A is 3.0, at 5. B is 3.1, at 5. "
}
