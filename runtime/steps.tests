import sim
import tasks
import ./names { listed }

fn grant(seat: Seat, take locks: List<Int>) -> Grant<Text> {
  stamp = Stamp { clock: 100, task: TaskId { spawned_by: 0, birth_order: seat } }
  ask = Ask.of(Request<Text> { state: "task {seat}", locks, work: 5 })
  Grant { seat, number: 10 + Int(seat), stamp, ask }
}

// Task 0 holds locks 3 and 8, and task 1 holds lock 5, which nobody has held before.
fn two_steps() -> Batch<Text, Text> {
  var batch = Batch<Text, Text> { grants: [grant(0, [3, 8]), grant(1, [5])] }
  batch.step.lent = [
    Lent { name: 3, value: "three" },
    Lent { name: 8, value: "eight" },
    Lent { name: 5, value: none },
  ]

  batch
}

test "each step of a batch reaches its own locks and no others" {
  var batch = two_steps()
  batch.run(
    name => "new {name}",
    (state, step) => {
      for lock in 0..10 {
        if step.holds(lock) { step.value(lock).add(", {state}") }
      }

      none
    },
  )

  expect batch.step.lent.map(held => held.value else "")
    == ["three, task 0", "eight, task 0", "new 5, task 1"]
}

test "children are named for the step that spawned them, and start at its end" {
  var batch = two_steps()
  batch.run(
    _ => "",
    (state, step) => {
      for _ in 0..2 { step.spawn(Request { state }) }
      none
    },
  )

  stamps = batch.step.children.map(child => child.stamp)
  expect stamps.all(stamp => stamp.clock == 105)
  expect stamps.map(stamp => (stamp.task.spawned_by, Int(stamp.task.birth_order)))
    == [(10, 0), (10, 1), (11, 0), (11, 1)]
}

test "a lock that's named twice is asked for once" {
  var batch = two_steps()
  batch.run(
    _ => "",
    (state, step) => {
      step.spawn(Request { state, locks: [2, 2] })
      Request { state, locks: [4, -1, 4] }
    },
  )

  expect listed(batch.step.children[0].ask.locks) == [2]
  expect listed(batch.grants[0].ask.locks) == [-1, 4]
}

test "a step isn't started with a lock missing, or with another in its place" {
  sim.allow_panics(1)
  wrong = each(0..3)
  expect tasks.isolated(() => {
    var batch = two_steps()
    if wrong == 2 { _ = batch.step.lent.pop() } else { batch.step.lent[wrong].name = 4 }
    batch.run(_ => "", (_, _) => none)
  }) fails tasks.StopReport(_)
}

test "steps can't be run in place while a lock is held" {
  sim.allow_panics(1)
  expect tasks.isolated(() => {
    var table = LockTable<Text>.new(), step = Step<Text, Text>.blank(), loans = List<Loan>()
    _ = table.join_all(LockNames.of([7]), 0, 1, edit loans)
    step.swap_table(edit table)
  }) fails tasks.StopReport(_)
}
