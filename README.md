# lockstep

lockstep is a Stet package for parallel programs that have to give the same answer every time.

When parallel tasks update shared data in whatever order they arrive, no two runs need agree. Here each
task has a clock, which counts the work that it declares, and locks are granted in the order of those
clocks. So every lock has the same holders in the same order, and a program gives the same answer, bit
for bit, on one worker or many.

## A first program
Start a new project.

    stet new race tool empty
    cd race

Save this as src/main.stet. Two tasks want the same lock, and the one with less work always gets it first.

```stet
import cores
import local/lockstep { Request, Step }

// A task's state is a Text, and so is the value that a lock guards.
locked port Race = lockstep.Runtime<Text, Text>

fn run_step(take name: Text, edit step: Step<Text, Text>) -> Request<Text>? {
  // A task's first step holds no locks, so slow work can go here. Then it asks for lock 7.
  if not step.holds(7) { return Request { state: name, locks: [7] } }

  step.value(7).add("{name} at {step.clock()}. ")
  none
}

fn main() {
  roots: List<Request<Text>> = [
    Request { state: "tortoise", work: 30 },
    Request { state: "hare", work: 10 },
  ]

  with Race = lockstep.new<Text, Text>(roots, workers: 4) {
    cores.each(4, _ => lockstep.work(Race, first_value: _ => "", run_step))
    Console.print(Race.take_outcome().values[7])  // Always "hare at 10. tortoise at 30. "
  }
}
```

Then add the package, where PATH is this repository's folder. `stet add` will say that the package needs a
grant, so that its workers can wait, and the second line gives it that.

    stet add PATH local/lockstep
    echo "  may use tasks" >> package.stet
    stet run

It prints `hare at 10. tortoise at 30.` For a fast build, `stet build` writes tmp/main. To ship it, run
`stet release`, which first proves the package's claims for your own types, and takes a minute or so.

## Tasks, steps and locks
- A **task** runs in steps. It asks for each with a `Request`, which has its state, all the locks
  that the step needs, and the work that the step will add to the task's clock.
- A **lock** is named by any Int, and guards one value, which `first_value` makes.
- **`run_step`** returns the task's next request, or none if it has finished. It can read what it
  captures, but can't change that or use a port, so timing has no way in. Don't let it capture the
  worker's number.

| In a step | What it does |
|-|-|
| `step.value(lock)` | Gives the lock's value, to read or change. It panics if the step didn't ask for it. |
| `step.holds(lock)` | Says whether the step asked for that lock. |
| `step.drop(lock)` | Throws the lock's value away when the step ends. It panics if the step didn't ask for it. |
| `step.spawn(request)` | Starts a child, whose clock begins where this step ends. |
| `step.end_with(result)` | Ends the task with a result, of the same type as its state. Return what this returns. |
| `step.results` | Has the children's results, if the step waited for them. |
| `step.clock()`, `step.task()`, `step.number` | Give the step's clock, its task and its number in the run. They repeat too, so they make good seeds. |

The task with the lowest clock goes first. On a tie the elder task does, which is the one that was spawned
by the earlier step, or earlier in the same step. The first tasks all start at 0, and rank in the order
that they were given. When a task is first, its request is *admitted*: it gets in line for its locks, and
its step runs once it has them all. examples/bank.stet shows a step with two locks.

A run's **outcome** has the last value of each lock. They're in the order of the steps that first asked for
them, and one step's are in rising order of name.

**Declare work roughly in proportion to real time,** in any unit. Steps only run side by side if
their spans of logical time overlap, so a step that declares 0 holds back all later ones until it
ends. A task that keeps asking for a lock until another changes its value has to declare more than 0,
or the other never gets a turn. Changing the work changes the order of holders, and so may change the
answer.

A package can't start threads, so your program does, and each calls `lockstep.work`. Where
`cores.each` can't be called, as in a server's request, call `lockstep.work` once by itself, and the
answer is the same. Once they've all returned, call `take_outcome` just once. A second call panics.

## Waiting for children
This adds up a range of numbers by halving it.

```stet
import cores
import local/lockstep { Request, Step }

type Job = divide(first: Int, last: Int) | combine | total(Int)

locked port Sums = lockstep.Runtime<Job, Int>

fn total_in(entry: Job?) -> Int {
  :total(total) = entry else panic("a task gave no total")
  total
}

fn run_step(job: Job, edit step: Step<Job, Int>) -> Request<Job>? {
  :divide(first, last) = job else return step.end_with(:total(step.results.sum(total_in)))
  if first == last { return step.end_with(:total(first)) }

  middle = (first + last) / 2
  step.spawn(Request { state: :divide(first, middle) })
  step.spawn(Request { state: :divide(middle + 1, last) })
  Request { state: :combine, waits: true }
}

fn main() {
  roots: List<Request<Job>> = [Request { state: :divide(1, 262_144) }]
  with Sums = lockstep.new<Job, Int>(roots, workers: 4) {
    cores.each(4, _ => lockstep.work(Sums, first_value: _ => 0, run_step))
    (_, results) = Sums.take_outcome_and_results()
    Console.print("{total_in(results[0])}")  // 34359869440
  }
}
```

- A request with **`waits: true`** is *held back* until all of its task's descendants have ended, even
  those whose own parents didn't wait. Until then it takes no worker and isn't in line for its locks,
  so its descendants can use them.
- Its step's **`results`** have an entry for each child since the task's last wait, in the order of
  spawning. That's the child's result, or none. If a parent ends without waiting, its children still
  run, and their results are dropped.
- The task's **clock** moves on to the latest end of its descendants' steps, if that's later. It keeps
  its age, and a wait isn't a step.
- **`take_outcome_and_results`**, in place of `take_outcome`, also gives an entry for each of the first
  tasks, in the order that they were given.

## Dropping a lock
A lock keeps its value until the run ends, unless a step drops it. This takes a lock for each of a
million orders, and only keeps the total.

```stet
import cores
import local/lockstep { Request, Step }

const total = 0  // The other locks are named for their orders.

locked port Orders = lockstep.Runtime<Int, Int>

fn request(order: Int) -> Request<Int> { Request { state: order, locks: [total, order] } }

fn run_step(order: Int, edit step: Step<Int, Int>) -> Request<Int>? {
  step.value(total) += step.value(order)
  step.drop(order)
  if order < 1_000_000 { request(order + 1) } else { none }
}

fn main() {
  with Orders = lockstep.new<Int, Int>([request(1)], workers: 4) {
    cores.each(4, _ => lockstep.work(Orders, first_value: lock => lock, run_step))
    values = Orders.take_outcome().values
    Console.print("{values.size} lock, with {values[total]}")  // 1 lock, with 500000500000
  }
}
```

- The step **still holds** the lock, and can read or change its value, until it ends. Dropping it twice
  is the same as dropping it once.
- After that, it's **as if nobody had ever asked for it.** It isn't in the outcome. The next step that
  asks for it gets a new value from `first_value`, even if that step was already in line, and the
  outcome lists the lock as though that step had been the first to ask.
- Dropping declares no work and moves no clock. It takes some tens of nanoseconds, however many locks
  there are. New locks reuse the memory, so that follows the most locks that there were at once.

## The doll's house
src/dollhouse is a hierarchical radiosity solver. Each patch of each surface is a lock, and a task
that holds one splits it and adds light to its halves. Run these from this repository's top.

    stet build src/dollhouse/main.stet -o tmp/dollhouse
    tmp/dollhouse --workers 1
    tmp/dollhouse --workers 4 --out tmp/house.png

Both print the same fingerprint of the lighting. `--detail draft` is quicker, and `--detail fine` is
smoother. `stet release` makes out/dollhouse, which may only write the file that `--out` names.

## Speed
On four cores, the house's 520,000 steps take about 0.9 s with one worker and 0.5 s with four, in
about 40 MB. These are nanoseconds a step in runs of 300,000, including the caller's own work
(bench/loads.stet). A light step does almost nothing, and a heavy one takes about 1,400 ns.

| Run | Light, 1 worker | Light, 4 | Heavy, 1 | Heavy, 4 |
|-|-|-|-|-|
| 1,000 tasks, 5,000 locks | 120 | 135 | 1,550 | 600 |
| 8 tasks, 64 locks | 115 | 115 | 1,500 | 1,550 |
| Families that spawn, 50,000 locks | 240 | 320 | 1,550 | 670 |

Any task might wait, so every run keeps track of its families. That's about a quarter of a light step's
time in the last row, and under a tenth in the others. The sum above takes about 0.25 s for its
786,430 steps, and a chain of 300,000 tasks that each wait for the next takes 0.15 s.

Handing a step to another core costs a few hundred nanoseconds. So the workers time the run as it
goes, and leave the steps to one of them while that's faster, as it is with short steps or few tasks.
That never changes the answer, and it works however long the lines for locks are. 100,000 light tasks
that share 50 locks take about 0.25 s for 3,000,000 steps, on one worker or four. But a step with 100,000
locks takes milliseconds to hand over, so it passes for a long one, and stays shared though that's slower.

That way of sharing is called `:timed`. To try your own program in the others, pass `lockstep.new` a
`sharing` of `:always`, or of `:by_turns(500)` to change over to one worker and back about every 500 steps.
Afterward, the runtime's `usage()` says how many steps were left to one worker, and in how many turns.

It's best to start no more workers than there are cores: on four, the house takes 0.9 s with 64
workers, and usually 1.3 s with 256. About one such run in 15 takes 4 to 7 s, as the workers jam at
the lock that guards the runtime.

## What's proved, and what's tested
The scheduler's decisions are proved, and the workers that carry them out are tested. So **that any
number of workers give the same answer is only tested** from end to end, though its main reasons are
proved.

### Proved
- Clocks and ages put any two tasks in one strict order, and a step moves its task's clock on by just the
  work that it declared.
- No request is admitted while a task that isn't held back could still make an earlier one.
- Each lock passes from step to step in the order that they were admitted, and the scheduler never gives
  it to two at once. A step only waits in line behind earlier ones, so locks can't deadlock.
- Every request to start a task that reaches the scheduler becomes a task, and a worker is only told to
  stop once every task has finished.
- A request that waits is only admitted once the runtime has no descendant of its task on record. While
  it's held back, it holds no lock and is in no line. Keeping that record up to date is only tested.
- Ending a step throws away the values that it dropped, and no others. That a value goes back to its own
  lock, after a trip to another worker, is only tested.
- The outcome has the value of each lock that's left, in the order of the steps that are on record as
  first asking for them, and then by name. That the right step is recorded is only tested.

Each proof is about one call that returns, so none rules out a panic. Some rely on checks that are made
in every run, and panic if they fail, such as that a step only ends once and that no task is left waiting
with nothing to wait for. The proofs are for the types that this repository uses, and your program's
`stet release` proves them again for yours.

### Only tested
- **Whole runs repeat.** Every task runs exactly once, nothing stalls, results reach the right parent in
  order, and nobody sees a dropped value. Random programs, under random timings, are compared with a plain
  version that runs one step at a time. Runs of up to millions of steps are checked on 1, 2, 4 and 16
  real threads, in every way of sharing.
- **Workers stop.** They race, sleep and wake in simulated orders, and none is left waiting, even if the
  caller is canceled or a step panics.
- **Scheduling is cheap, and more workers help.** Large runs have limits on their time for each step, and
  on memory that ended tasks and dropped locks leave behind. Runs in made-up time check that heavy steps
  are shared, and that light ones take at most twice as long on several workers as on one.
- **The house is right.** It has the same lighting on 1, 2, 4, 32 and 256 threads. The solver agrees with
  published form factors, with the theory for a room that glows evenly, and with plain versions of its parts.
- **The examples here run as shown,** each in a new project, and can be released.

## Working on the package
lockstep.stet has the public calls, runtime/workers.stet has what each worker does, and
runtime/scheduler.stet decides which steps may run. NOTES.md has the rules that a change has to keep.

    stet prove --thorough
    stet test --thorough --scripts

Those run the proofs, the unit tests and the full-size programs in test/. They leave out
`sh slow/releases.sh`, which tries the releases, and `sh slow/idle_machine.sh`, which compares real times
on four idle cores.
