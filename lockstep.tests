// Tests the public calls.

import cores
import sim
import tasks

locked port Letters = Runtime<Text, Text>

fn run(
  take roots: List<Request<Text>>,
  workers: Int,
  first_value: pure fn(Int) -> Text,
  run_step: pure fn(take Text, edit Step<Text, Text>) -> Request<Text>?,
) -> Outcome<Text> {
  with Letters = new<Text, Text>(roots, workers) {
    cores.each(workers, _ => work(Letters, first_value, run_step))
    Letters.take_outcome()
  }
}

fn append(take letter: Text, edit step: Step<Text, Text>) -> Request<Text>? {
  step.value(7).add(letter)
  none
}

test "no tasks make an empty outcome" {
  outcome = run(List<Request<Text>>(), 4, _ => "", append)
  expect outcome.values.is_empty() and outcome.task_count == 0 and outcome.step_count == 0
}

test "roots hold a lock in the order that they were given" {
  roots = ["a", "b", "c"].map(letter => Request<Text> { state: letter, locks: [7] })
  workers = each(1, 2, 64, 256)
  expect run(roots, workers, name => "{name}:", append).values.get(7) == "7:abc"
}

test "the task that has declared less work gets the lock first" {
  roots = [("a", 30), ("b", 10), ("c", 20)].map(((letter, amount)) => Request<Text> {
    state: letter,
    work: amount,
  })

  outcome = run(
    roots,
    2,
    _ => Text(""),
    (letter, step) => {
      if not step.holds(7) { return Request { state: letter, locks: [7] } }
      step.value(7).add("{letter} at {step.clock()}. ")
      none
    },
  )

  expect outcome.values.get(7) == "b at 10. c at 20. a at 30. "
  expect outcome.task_count == 3 and outcome.step_count == 6
}

test "a parent goes before its children, and they go in order of birth" {
  outcome = run(
    [Request<Text> { state: "root" }],
    2,
    _ => Text(""),
    (name, step) => {
      if step.holds(7) { return append(name, edit step) }
      for child in ["1", "2"] { step.spawn(Request { state: child, locks: [7] }) }
      Request { state: "p", locks: [7] }
    },
  )

  expect outcome.values.get(7) == "p12"
}

unique type Token { uses_left: Int }

locked port Tokens = Runtime<Token, Token>

test "states and values needn't be copyable" {
  roots: List<Request<Token>> = [Request { state: Token { uses_left: 3 }, locks: [1] }]
  outcome = with Tokens = new<Token, Token>(roots, 1) {
    work(
      Tokens,
      _ => Token { uses_left: 10 },
      (token, step) => {
        step.value(1).uses_left -= token.uses_left
        none
      },
    )

    Tokens.take_outcome()
  }

  expect outcome.values.get(1)?.uses_left == 7
}

test "a step that uses a lock it didn't ask for panics" {
  sim.allow_panics(1)
  roots: List<Request<Text>> = [Request { state: "a", locks: [6, 8] }]
  expect tasks.isolated(() => with Letters = new<Text, Text>(roots, 1) {
    work(Letters, _ => "", append)
  }) fails tasks.StopReport(_)
}

test "the outcome has the first tasks' results in the order given, and not their children's" {
  roots = [("slow", 9), ("silent", 5), ("quick", 1)].map(((name, amount)) => Request<Text> {
    state: name,
    work: amount,
  })

  (workers, sharing) = (each(1, 4), each(Sharing.always, :by_turns(2)))
  (outcome, results) = with Letters = new<Text, Text>(roots, workers, sharing) {
    cores.each(
      workers,
      _ => work(
        Letters,
        _ => "",
        (name, step) => {
          if step.clock() == 0 { return Request { state: name } }
          if name != "child" { step.spawn(Request { state: "child" }) }
          if name == "silent" { none } else { step.end_with(name) }
        },
      ),
    )

    Letters.take_outcome_and_results()
  }

  expect results == [some("slow"), none, some("quick")] and outcome.task_count == 6
}

test "a step that gives two results, or a result and a request, panics" {
  sim.allow_panics(1)
  roots: List<Request<Text>> = [Request { state: "a" }]
  (goes_on, promised) = (each(false, true), each(1, 2))
  expect tasks.isolated(() => with Letters = new<Text, Text>(roots, promised) {
    work(
      Letters,
      _ => "",
      (name, step) => {
        if step.number > 1 { return none }
        _ = step.end_with(name)
        if goes_on { Request { state: name } } else { step.end_with(name) }
      },
    )
  }) fails tasks.StopReport(_)
}

test "taking the outcome a second time panics" {
  sim.allow_panics(1)
  roots: List<Request<Text>> = [Request { state: "a", locks: [7] }]
  expect tasks.isolated(() => with Letters = new<Text, Text>(roots, 1) {
    work(Letters, _ => "", append)
    _ = Letters.take_outcome()
    Letters.take_outcome().step_count
  }) fails tasks.StopReport(_)
}

test "a worker that waits out a long step doesn't take one that was canceled for lost" {
  roots: List<Request<Text>> = [Request { state: "a", locks: [7] }]
  with Letters = new<Text, Text>(roots, 3) {
    // Steps take no simulated time, so the test plays the worker that has this one.
    var batch = Batch<Text, Text> {}, time = 0
    bell = tasks.Notify.new()
    expect Letters.exchange(bell, edit batch, false, edit time) is :run
    _ = tasks.all(
      () => {
        _ = tasks.sleep(10s)
        batch.run(_ => "", append)
        expect Letters.exchange(bell, edit batch, true, edit time) is :stop
      },
      () => tasks.map([1ms, forever], limit => {
        tasks.isolated(() => tasks.limit_waits(limit, () => work(Letters, _ => "", append)))
      }),
    )

    expect Letters.take_outcome().values.get(7) == "a"
  }
}
