# lockstep

A task runtime for Stet that grants locks in order of work counted, and not in order of arrival. Every
lock has the same holders in the same order, so a program gives the same answer, bit for bit, on one
worker or many.

## Using it
Add the package with `stet add PATH local/lockstep`, and put `may use tasks` below its entry in
package.stet, indented. That lets its workers wait.

```stet
import cores
import local/lockstep { Request, Step }

// A task's state is a Text, and so is the value that a lock guards.
locked port Race = lockstep.Runtime<Text, Text>

fn run_step(take name: Text, edit step: Step<Text, Text>) -> Request<Text>? {
  // A task's first step holds no locks, so slow work can go here. Then it asks for lock 7.
  if not step.holds(7) { return Request { state: name, locks: [7] } }

  step.value(7).add("{name} at {step.clock()}. ")
  none
}

fn main() {
  roots: List<Request<Text>> = [
    Request { state: "tortoise", work: 30 },
    Request { state: "hare", work: 10 },
  ]

  with Race = lockstep.new<Text, Text>(roots, workers: 4) {
    cores.each(4, _ => lockstep.work(Race, first_value: _ => "", run_step))
    Console.print(Race.take_outcome().values[7])  // Always "hare at 10. tortoise at 30. "
  }
}
```

- A **task** runs in steps. It asks for each with a `Request`, which has its state, all the locks
  that the step needs, and the work that the step will add to the task's clock.
- A **lock** is named by any Int, and guards one value, which `first_value` makes.
- **`run_step`** returns the task's next request, or none if it has finished. It can read what it
  captures, but can't change that or use a port, so timing has no way in. Don't let it capture the
  worker's number.

| In a step | What it does |
|-|-|
| `step.value(lock)` | Gives the lock's value, to read or change. It panics if the step didn't ask for it. |
| `step.holds(lock)` | Says whether the step asked for that lock. |
| `step.spawn(request)` | Starts a child, whose clock begins where this step ends. |
| `step.clock()`, `step.task()`, `step.number` | The step's logical time, task and place in the run. They repeat too, so they make good seeds. |

The lowest clock goes first. On a tie the elder task does, which is the one that was spawned by the
earlier step, or earlier in the same step. examples/bank.stet shows a step with two locks.

**Declare work roughly in proportion to real time,** in any unit. Steps only run side by side if
their spans of logical time overlap, so a step that declares 0 holds back all later ones until it
ends. A task that keeps asking for a lock until another changes its value has to declare more than 0,
or the other never gets a turn. Changing the work changes the order of holders, and so may change the
answer.

A package can't start threads, so your program does, and each calls `lockstep.work`. Where
`cores.each` can't be called, as in a server's request, call `lockstep.work` once by itself, and the
answer is the same. Once they've all returned, call `take_outcome` just once. A second call panics.

## The doll's house
src/dollhouse is a hierarchical radiosity solver. Each patch of each surface is a lock, and a task
that holds one splits it and adds light to its halves.

    stet build src/dollhouse/main.stet -o tmp/dollhouse
    tmp/dollhouse --workers 1
    tmp/dollhouse --workers 4 --out tmp/house.png

Both print the same fingerprint of the lighting. `--detail draft` is quicker, and `--detail fine` is
smoother.

## Speed
On four cores, the house's 520,000 steps take about 0.9 s with one worker and 0.5 s with four, in
about 40 MB. These are nanoseconds a step in runs of 300,000, including the caller's own work
(bench/loads.stet). A light step does almost nothing, and a heavy one takes about 1,400 ns.

| Run | Light, 1 worker | Light, 4 | Heavy, 1 | Heavy, 4 |
|-|-|-|-|-|
| 1,000 tasks, 5,000 locks | 120 | 135 | 1,550 | 600 |
| 8 tasks, 64 locks | 115 | 115 | 1,500 | 1,550 |
| Families that spawn, 50,000 locks | 190 | 240 | 1,500 | 600 |

Handing a step to another core costs a few hundred nanoseconds. So the workers time the run as it
goes, and leave the steps to one of them while that's faster, as it is with short steps or few tasks.
That never changes the answer. They can't change over while a lock has a very long line, so 300,000
light tasks that all want one lock take about 750 ns a step on four workers, and 130 on one. It's
best to start no more workers than there are cores: on four, the house takes 0.9 s with 64 workers,
and usually 1.3 s with 256. About one such run in 15 takes 4 to 7 s, as the workers jam at the lock
that guards the runtime.

To try your own program both ways, pass `lockstep.new` a `sharing` of `:always` or `:by_turns(500)`.
Afterward, the runtime's `usage()` says how many turns and steps were left to one worker.

## What's proved, and what's tested
The scheduler's decisions are proved, and the workers that carry them out are tested. So **that any
number of workers give the same holders is only tested** from end to end, though its main reasons are
proved. Below, a step is either *shared*, which hands it to any worker, or run *in place*, by a worker
that's alone. A *stamp* is a task's clock and ancestry.

### Proved
**Order** (rules 1 and 2 in NOTES.md)
- Stamps put any two tasks in one strict order, with less work first.
- No step is let in while an unfinished task has an earlier stamp, even a task that's running. That
  holds for shared steps and those in place.
- On both paths, a step moves its task's clock on by just the work that it declared. A child's stamp
  is later than its parent's, and the first tasks start at 0, in the order given.
- The timeline gives the earliest task first, and loses and repeats none. That includes its sorts and
  its far future.

**Locks** (rules 1 and 3)
- Each name has one lock, and a step asks for just the names in its request, each once.
- Every lock passes from step to step in the order that they were let in, through all of its moves
  between free, held and contested.
- A shared step is set aside for just as long as it lacks a lock. One that's ready or running is first
  in line for each of its locks, so no other step has any of them.
- A step in place gets just the locks that it asked for, from a table where nobody holds or waits for
  any.

**Finishing** (rules 4 and 5)
- Each first request and each child that reaches the scheduler becomes a task, with that request. A
  shared step's grant has the request as it was made, and its reply goes to its own task.
- A step that's set aside waits for an earlier one, so there's no deadlock.
- A worker is only told to stop once every task has finished. It's only told to sleep while another
  is alone, or has steps when none is ready. It's never given an empty batch.
- If steps are ready while workers sleep, one of those has been picked to wake. When the run is over,
  they all have.
- The outcome has the value that's in each lock at the end.

### Where the proofs stop
- They cover calls that return, so they rely on the checks below, and don't rule out a panic.
- They're for the types and step functions of the programs in this repository.
- Each is about one call. These are only tested: the loop in `lockstep.work`, that a worker who's
  picked does wake, that a worker that's alone gets anywhere, and the code around `run_step`, which
  gives a step its number, stamp and values and collects its reply.
- That each value goes back to its own lock after a shared step is only tested too.
- Nothing is proved about speed (rule 7), the choice between the two ways, or the doll's house (rule 6).

**Checked by the compiler:** the lock table moves a value out to its holder, and can't keep a copy.

**Checked on every run,** with a panic if it fails:
- Steps are let in by the order of their stamps, and a child names a step that has been let in.
- A shared step starts only once, and is lent just its own locks. It ends only once, and gives them
  all back.
- Steps only run in place while no lock is held or waited for, and the task has no step under way.
- A step only uses the locks that it asked for, a run doesn't end with work left, and its outcome is
  only taken once.

### Tested
- Random programs, under random timings of up to nine workers, give each lock the same holders as a
  plain version that runs one step at a time. No lock is held twice, every step runs exactly once, and
  nothing stalls. That includes runs that switch between the two ways.
- Workers that race, sleep and wake in simulated orders all stop with that same outcome, even if
  the caller is canceled. If a step panics, no worker is left waiting.
- On real threads, seven loads of 300,000 steps give the same outcome on 1, 2, 4 and 16 workers, at
  under 50 µs a step. Each is run timed, always shared, and by turns. Five have to go back and forth
  at least 100 times, and in the five that have several locks, those have to pass between threads.
- In whole runs with made-up times, four workers take at most 30% of one's time on heavy steps, and
  40% on eight long steps that follow light ones. They take at most 115% on light steps, with or
  without a rare long one. Both runs with long steps are also tried on real threads, where the test
  mostly goes by who ran the steps.
- Also in made-up time, random mixes of long and short steps take at most 150% as long as if they
  were handed out one by one. Workers that join late are as much use as the rest, and with up to 256,
  few are woken for nothing.
- The house has the same lighting and picture on 1, 2, 4 and 32 real threads, and the same lighting
  in good time on 256.
- The example above builds and runs in another program.
- The solver agrees with published form factors, and with the theory for a room that glows evenly.
- Its views, estimates and light maps match plain versions bit for bit, on random scenes, and the
  house's lighting at each detail is what it was before the solver was tuned. In those scenes every
  view is between 0 and 1, even a sliver's, and in random piles of blocks all the light is finite.
