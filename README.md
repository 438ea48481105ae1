# lockstep

A task runtime for Stet that grants locks in order of work counted, and not in order of arrival. Every
lock has the same holders in the same order, so a program gives the same answer, bit for bit, on one
worker or many.

## Using it
Add the package with `stet add PATH local/lockstep`, and put `may use tasks` below its entry in
package.stet, indented. That lets its workers wait. Your program's `stet release` proves the package's
claims again, for your own types, which takes a minute or so.

```stet
import cores
import local/lockstep { Request, Step }

// A task's state is a Text, and so is the value that a lock guards.
locked port Race = lockstep.Runtime<Text, Text>

fn run_step(take name: Text, edit step: Step<Text, Text>) -> Request<Text>? {
  // A task's first step holds no locks, so slow work can go here. Then it asks for lock 7.
  if not step.holds(7) { return Request { state: name, locks: [7] } }

  step.value(7).add("{name} at {step.clock()}. ")
  none
}

fn main() {
  roots: List<Request<Text>> = [
    Request { state: "tortoise", work: 30 },
    Request { state: "hare", work: 10 },
  ]

  with Race = lockstep.new<Text, Text>(roots, workers: 4) {
    cores.each(4, _ => lockstep.work(Race, first_value: _ => "", run_step))
    Console.print(Race.take_outcome().values[7])  // Always "hare at 10. tortoise at 30. "
  }
}
```

- A **task** runs in steps. It asks for each with a `Request`, which has its state, all the locks
  that the step needs, and the work that the step will add to the task's clock.
- A **lock** is named by any Int, and guards one value, which `first_value` makes.
- **`run_step`** returns the task's next request, or none if it has finished. It can read what it
  captures, but can't change that or use a port, so timing has no way in. Don't let it capture the
  worker's number.

| In a step | What it does |
|-|-|
| `step.value(lock)` | Gives the lock's value, to read or change. It panics if the step didn't ask for it. |
| `step.holds(lock)` | Says whether the step asked for that lock. |
| `step.drop(lock)` | Throws the lock's value away when the step ends. It panics if the step didn't ask for it. |
| `step.spawn(request)` | Starts a child, whose clock begins where this step ends. |
| `step.end_with(result)` | Ends the task with a result, of the same type as its state. Return what this returns. |
| `step.results` | Has the children's results, if the step waited for them. |
| `step.clock()`, `step.task()`, `step.number` | The step's logical time, task and place in the run. They repeat too, so they make good seeds. |

The lowest clock goes first. On a tie the elder task does, which is the one that was spawned by the
earlier step, or earlier in the same step. The first tasks all start at 0, and rank in the order that
they were given. examples/bank.stet shows a step with two locks.

The outcome has the last value of each lock. They're in the order of the steps that first asked for
them, and one step's are in rising order of name.

**Declare work roughly in proportion to real time,** in any unit. Steps only run side by side if
their spans of logical time overlap, so a step that declares 0 holds back all later ones until it
ends. A task that keeps asking for a lock until another changes its value has to declare more than 0,
or the other never gets a turn. Changing the work changes the order of holders, and so may change the
answer.

A package can't start threads, so your program does, and each calls `lockstep.work`. Where
`cores.each` can't be called, as in a server's request, call `lockstep.work` once by itself, and the
answer is the same. Once they've all returned, call `take_outcome` just once. A second call panics.

## Waiting for children
This adds up a range of numbers by halving it.

```stet
import cores
import local/lockstep { Request, Step }

type Job = divide(first: Int, last: Int) | combine | total(Int)

locked port Sums = lockstep.Runtime<Job, Int>

fn total_in(entry: Job?) -> Int {
  :total(total) = entry else panic("a task gave no total")
  total
}

fn run_step(job: Job, edit step: Step<Job, Int>) -> Request<Job>? {
  :divide(first, last) = job else return step.end_with(:total(step.results.sum(total_in)))
  if first == last { return step.end_with(:total(first)) }

  middle = (first + last) / 2
  step.spawn(Request { state: :divide(first, middle) })
  step.spawn(Request { state: :divide(middle + 1, last) })
  Request { state: :combine, waits: true }
}

fn main() {
  roots: List<Request<Job>> = [Request { state: :divide(1, 262_144) }]
  with Sums = lockstep.new<Job, Int>(roots, workers: 4) {
    cores.each(4, _ => lockstep.work(Sums, first_value: _ => 0, run_step))
    (_, results) = Sums.take_outcome_and_results()
    Console.print("{total_in(results[0])}")  // 34359869440
  }
}
```

- A request with **`waits: true`** is *held back* until all of its task's descendants have ended, even
  those whose own parents didn't wait. Until then it takes no worker and isn't in line for its locks,
  so its descendants can use them.
- Its step's **`results`** have an entry for each child since the task's last wait, in the order of
  spawning. That's the child's result, or none. If a parent ends without waiting, its children still
  run, and their results are dropped.
- The task's **clock** moves on to the latest end of its descendants' steps, if that's later. It keeps
  its age, and a wait isn't a step.
- **`take_outcome_and_results`**, in place of `take_outcome`, also gives an entry for each of the first
  tasks, in the order that they were given.

## Dropping a lock
A lock keeps its value until the run ends, unless a step drops it. This takes a lock for each of a
million orders, and only keeps the total.

```stet
import cores
import local/lockstep { Request, Step }

const total = 0  // The other locks are named for their orders.

locked port Orders = lockstep.Runtime<Int, Int>

fn request(order: Int) -> Request<Int> { Request { state: order, locks: [total, order] } }

fn run_step(order: Int, edit step: Step<Int, Int>) -> Request<Int>? {
  step.value(total) += step.value(order)
  step.drop(order)
  if order < 1_000_000 { request(order + 1) } else { none }
}

fn main() {
  with Orders = lockstep.new<Int, Int>([request(1)], workers: 4) {
    cores.each(4, _ => lockstep.work(Orders, first_value: lock => lock, run_step))
    values = Orders.take_outcome().values
    Console.print("{values.size} lock, with {values[total]}")  // 1 lock, with 500000500000
  }
}
```

- The step **still holds** the lock, and can read or change its value, until it ends. Dropping it twice
  is the same as dropping it once.
- After that, it's **as if nobody had ever asked for it.** It isn't in the outcome. The next step that
  asks for it gets a new value from `first_value`, even if that step was already in line, and the
  outcome lists the lock as though that step had been the first to ask.
- Dropping declares no work and moves no clock. It takes some tens of nanoseconds, however many locks
  there are. New locks reuse the memory, so that follows the most locks that there were at once.

## The doll's house
src/dollhouse is a hierarchical radiosity solver. Each patch of each surface is a lock, and a task
that holds one splits it and adds light to its halves.

    stet build src/dollhouse/main.stet -o tmp/dollhouse
    tmp/dollhouse --workers 1
    tmp/dollhouse --workers 4 --out tmp/house.png

Both print the same fingerprint of the lighting. `--detail draft` is quicker, and `--detail fine` is
smoother. `stet release` makes out/dollhouse, which may only write the file that `--out` names.

## Speed
On four cores, the house's 520,000 steps take about 0.9 s with one worker and 0.5 s with four, in
about 40 MB. These are nanoseconds a step in runs of 300,000, including the caller's own work
(bench/loads.stet). A light step does almost nothing, and a heavy one takes about 1,400 ns.

| Run | Light, 1 worker | Light, 4 | Heavy, 1 | Heavy, 4 |
|-|-|-|-|-|
| 1,000 tasks, 5,000 locks | 120 | 135 | 1,550 | 600 |
| 8 tasks, 64 locks | 115 | 115 | 1,500 | 1,550 |
| Families that spawn, 50,000 locks | 240 | 320 | 1,550 | 670 |

Any task might wait, so every run keeps track of its families. That's about a quarter of a light step's
time in the last row, and under a tenth in the others. The sum above takes about 0.25 s for its
786,430 steps, and a chain of 300,000 tasks that each wait for the next takes 0.15 s.

Handing a step to another core costs a few hundred nanoseconds. So the workers time the run as it
goes, and leave the steps to one of them while that's faster, as it is with short steps or few tasks.
That never changes the answer, and it works however long the lines for locks are. 100,000 light tasks
that share 50 locks take about 0.25 s for 3,000,000 steps, on one worker or four. But a step with 100,000
locks takes milliseconds to hand over, so it passes for a long one, and stays shared though that's slower.

It's best to start no more workers than there are cores: on four, the house takes 0.9 s with 64
workers, and usually 1.3 s with 256. About one such run in 15 takes 4 to 7 s, as the workers jam at
the lock that guards the runtime.

To try your own program both ways, pass `lockstep.new` a `sharing` of `:always` or `:by_turns(500)`.
Afterward, the runtime's `usage()` says how many turns and steps were left to one worker.

## What's proved, and what's tested
The scheduler's decisions are proved, and the workers that carry them out are tested. So **that any
number of workers give the same holders is only tested** from end to end, though its main reasons are
proved. Below, a step is either *shared*, which hands it to any worker, or run *in place*, by a worker
that's alone. A *stamp* is a task's clock and ancestry. A step is *let in* when its turn comes to get in
line for its locks. A lock *dates from* the first step to ask for it since it was last dropped. A worker
that's alone first runs any steps that have been let in, and those count as shared.

### Proved
**Order**
- Stamps put any two tasks in one strict order, with less work first.
- No step is let in while an unfinished task that isn't held back has an earlier stamp, even a task
  that's running. That holds for shared steps and those in place.
- On both paths, a step moves its task's clock on by just the work that it declared. A child's stamp
  is later than its parent's, and the first tasks start at 0, in the order given.
- The timeline gives the earliest task first, and loses and repeats none. That includes its sorts and
  its far future.

**Locks**
- Each name has one lock at a time, and a step asks for just the names in its request, each once.
- Every lock passes from step to step in the order that they were let in, through all of its moves
  between free, held and contested.
- A shared step is set aside for just as long as it lacks a lock. One that's ready or running is first
  in line for each of its locks, so no other step has any of them.
- A step in place gets just the locks that it asked for, from a table where nobody holds or waits for
  any.

**Waiting**
- The runtime keeps a record of families, which says who descends from whom. A step that waits is only
  let in, on either path, once that record has no descendant of its task left. This holds at any depth,
  whichever ancestors have ended.
- A task that's held back holds no lock, and is in line for none.
- A result is only accepted for the task's own parent, and only if that hasn't ended. Collecting puts
  each result in the place that it was given for, and leaves none to be collected again.

**Dropping**
- `step.drop` marks just that lock, and changes nothing else. When the step ends, the values of the
  marked locks are gone, and the others are as they were.
- A lock that's dropped in place is removed. So is one that a shared step gives back as dropped, unless
  another step is in line for it. In that case it stays, with no value, and dates from that step. No
  other lock's value or date changes.
- A name that has no lock gets one that dates from the step that asks. Its value is a first value, or
  is yet to be made. The table only grows for it if no dropped lock's place is free.

**Memory**
- A request whose step has begun keeps neither its state nor a list of locks, so a task that has ended
  holds on to neither.

**Finishing**
- Each first request and each child that reaches the scheduler becomes a task, with that request. A
  shared step is let in with its request as it was made, and its reply goes to its own task.
- A step that's set aside waits for an earlier one, so there's no deadlock.
- A worker is only told to stop once every task has finished. It's only told to sleep while another
  is alone or has steps. It's never given an empty batch. Where tasks are held back, this rests on a
  check that's listed below.
- A worker isn't told to sleep while a step is ready, and if steps are ready while workers sleep, one of
  those has been picked to wake. The exception to both is while the run is changing over to one worker,
  and then a sleeper has been picked to get up by itself. When the run is over, they've all been woken.
- The outcome has the value that's in each lock at the end, and nothing for a lock that's been removed.
  The locks are in the order that they were made. Once the table has noted a drop, they're by date and
  then by name.

### Where the proofs stop
- They cover calls that return, so they rely on the checks below, and don't rule out a panic.
- They're for the types and step functions of the programs in this repository. Your program's
  `stet release` proves them again for yours.
- Each is about one call. These are only tested: the loop in `lockstep.work`, that a worker who's
  picked does wake, that changing over ends, that a worker that's alone gets anywhere, and the code
  around `run_step`, which gives a step its number, stamp and values and collects its reply.
- For a shared step, it's only tested that its request reaches a worker unchanged, and that each value
  goes back to its own lock afterward. So from end to end, **that every task runs exactly once, as it
  asked to, is only tested.**
- These parts of waiting are only tested: that the record of families is told of each spawn and each
  end, and at the right moment; that a task's clock and age after a wait are right; that it stops being
  held back in time for its turn; that results are in the order of spawning, and reach the right step;
  and that those which a parent never collects are thrown away when it ends. So **that a run with waits
  repeats, and never stalls, is only tested.**
- These parts of dropping are only tested: that a step's marks are acted on before the next step
  begins; that a shared step's drop reaches the right lock; that a lock with no value gets a first one
  on its worker; that a new lock is dated with the right step's number; and that the table notes a drop
  when another step is in line for the lock. So from end to end, **that nobody sees a dropped value, and
  that the outcome's order repeats, is only tested.**
- Nothing is proved about speed, memory in bytes, the choice between
  the two ways, or the doll's house.

**Checked by the compiler:** the lock table moves a value out to its holder, and can't keep a copy.

**Checked on every run,** with a panic if it fails:
- Steps are let in by the order of their stamps, and a child names a step that has been let in. The
  exception is a task whose wait is ended by a step with no work, and which follows that step.
- No task is left waiting when nothing remains that could end its wait.
- A step gives at most one result, and only if it ends its task.
- A shared step starts only once, and is lent just its own locks. It ends only once, and gives them
  all back.
- Steps only run in place while no lock is held or waited for, and the task has no step under way.
- A lock is only removed while nobody holds or waits for it.
- A step only uses or drops the locks that it asked for, a run doesn't end with work left, and its
  outcome is only taken once.

### Tested
- Random programs, under random timings of up to nine workers, give each lock the same holders as a
  plain version that runs one step at a time. No lock is held twice, every step runs exactly once, and
  nothing stalls. That includes runs that switch between the two ways, and programs that wait, where
  each step also has the plain version's number, clock and results. It also includes programs that drop
  locks. Each step finds the plain version's values, and the outcome has its order.
- Workers that race, sleep and wake in simulated orders all stop with that same outcome, even if
  the caller is canceled. If a step panics, no worker is left waiting.
- On real threads, seven loads of 300,000 steps give the same outcome on 1, 2, 4 and 16 workers, at
  under 50 µs a step. Each is run timed, always shared, and by turns. All have to go back and forth
  at least 100 times, and in the five that have several locks, those have to pass between threads.
- Also on 1, 2, 4 and 16 real threads and in all three ways, families that wait give the answers that
  were worked out by hand, at under 50 µs a step. They're up to 300,000 deep or 100,000 wide. Waiting
  for a chain of 3,000,000 tasks takes at most 5 MB more than for one of 3,000.
- In the same ways, runs that drop 3,000,000 locks one by one, or 150,000 of 300,000, give the right
  outcome at under 20 µs a step, or within 3 s. Dropping 3,000,000 takes at most 5 MB more than dropping
  30,000. If the steps are made to be shared, any long run takes a few MB more than a short one, so
  on 2 and 4 threads that's compared with a run that's as long and reuses 1,000 locks.
- 300,000 tasks that each end holding 1,000 locks take at most 25 MB more than if they took another
  step, and 30,000 that drop theirs peak under 30 MB, on 1 and 4 threads. Waiting for 30,000 children
  150 times takes at most 5 MB more than doing so 5 times.
- By turns, families that spawn up to 3,000,000 children take under 20 µs a step, whether or not they
  declare work.
- A task that waits only holds up younger ones, and only at the time when a running step might end its
  wait. That's tested on a few small cases.
- In whole runs with made-up times, four workers take at most 30% of one's time on heavy steps, and
  40% on eight long steps that follow light ones. They take at most 115% on light steps, with or
  without a rare long one. Both runs with long steps are also tried on real threads, where the test
  mostly goes by who ran the steps.
- Also in made-up time, light steps take at most twice as long on 2 to 8 workers as on one, with up to
  100,000 tasks on 1 to 500 locks. Two loads of heavy steps with long lines are at least 3 times as fast
  on four. slow/idle_machine.sh holds three such runs to those limits on real threads.
- Also in made-up time, random mixes of long and short steps take at most 150% as long as if they
  were handed out one by one. Workers that join late are as much use as the rest, and with up to 256,
  few are woken for nothing.
- The house has the same lighting and picture on 1, 2, 4 and 32 real threads, and the same lighting
  in good time on 256.
- The examples above build and run in another program. slow/releases.sh releases each of them, the
  house, and a program with unique, optional and recursive types. `stet test` doesn't run slow/.
- The solver agrees with published form factors, and with the theory for a room that glows evenly.
- Its views, estimates and light maps match plain versions bit for bit, on random scenes, and the
  house's lighting at each detail is what it was before the solver was tuned. In those scenes every
  view is between 0 and 1, even a sliver's, and in random piles of blocks all the light is finite.
