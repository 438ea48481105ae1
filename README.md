# lockstep

A task runtime for Stet that grants locks in order of work counted, and not in order of arrival. Every
lock has the same holders in the same order, so a program gives the same answer, bit for bit, on one
worker or many.

## Using it
Add the package with `stet add PATH local/lockstep`, and put `may use tasks` below its entry in
package.stet, indented. That lets its workers wait.

```stet
import cores
import local/lockstep { Request, Step }

// A task's state is a Text, and so is the value that a lock guards.
locked port Race = lockstep.Runtime<Text, Text>

fn run_step(take name: Text, edit step: Step<Text, Text>) -> Request<Text>? {
  // A task's first step holds no locks, so slow work can go here. Then it asks for lock 7.
  if not step.holds(7) { return Request { state: name, locks: [7] } }

  step.value(7).add("{name} at {step.clock()}. ")
  none
}

fn main() {
  roots: List<Request<Text>> = [
    Request { state: "tortoise", work: 30 },
    Request { state: "hare", work: 10 },
  ]

  with Race = lockstep.new<Text, Text>(roots, workers: 4) {
    cores.each(4, _ => lockstep.work(Race, first_value: _ => "", run_step))
    Console.print(Race.take_outcome().values[7])  // Always "hare at 10. tortoise at 30. "
  }
}
```

- A **task** runs in steps. It asks for each with a `Request`, which has its state, all the locks
  that the step needs, and the work that the step will add to the task's clock.
- A **lock** is named by any Int, and guards one value, which `first_value` makes.
- **`run_step`** returns the task's next request, or none if it has finished. It can read what it
  captures, but can't change that or use a port, so timing has no way in. Don't let it capture the
  worker's number.

| In a step | What it does |
|-|-|
| `step.value(lock)` | Gives the lock's value, to read or change. It panics if the step didn't ask for it. |
| `step.holds(lock)` | Says whether the step asked for that lock. |
| `step.spawn(request)` | Starts a child, whose clock begins where this step ends. |
| `step.clock()`, `step.task()`, `step.number` | The step's logical time, task and place in the run. They repeat too, so they make good seeds. |

The lowest clock goes first. On a tie the elder task does, which is the one that was spawned by the
earlier step, or earlier in the same step. examples/bank.stet shows a step with two locks.

**Declare work roughly in proportion to real time,** in any unit. Steps only run side by side if
their spans of logical time overlap, so a step that declares 0 holds back all later ones until it
ends. Changing the work changes the order of holders, and so may change the answer.

A package can't start threads, so your program does, and each calls `lockstep.work`. Where
`cores.each` can't be called, as in a server's request, call `lockstep.work` once by itself, and the
answer is the same.

## The doll's house
src/dollhouse is a hierarchical radiosity solver. Each patch of each surface is a lock, and a task
that holds one splits it and adds light to its halves.

    stet build src/dollhouse/main.stet -o tmp/dollhouse
    tmp/dollhouse --workers 1
    tmp/dollhouse --workers 4 --out tmp/house.png

Both print the same fingerprint of the lighting. `--detail draft` is quicker, and `--detail fine` is
smoother.

## Speed
On four cores, the house's 520,000 steps take about 0.9 s with one worker and 0.5 s with four, in
about 40 MB. These are nanoseconds a step in runs of 300,000, including the caller's own work
(bench/loads.stet). A light step does almost nothing, and a heavy one takes about 1,400 ns.

| Run | Light, 1 worker | Light, 4 | Heavy, 1 | Heavy, 4 |
|-|-|-|-|-|
| 1,000 tasks, 5,000 locks | 120 | 135 | 1,550 | 600 |
| 8 tasks, 64 locks | 115 | 115 | 1,500 | 1,550 |
| Families that spawn, 50,000 locks | 190 | 240 | 1,500 | 600 |

Handing a step to another core costs a few hundred nanoseconds. So the workers time the run as it
goes, and leave the steps to one of them while that's faster, as it is with short steps or few tasks.
That never changes the answer. Start no more workers than there are cores, or they mostly wait for
each other: on four cores the house takes 2 s with 64 workers, and up to a minute with 256.

## What's proved, and what's tested
**Proved:**
- Clocks and ancestry put any two tasks in one strict order, with less work first. The stamp that's
  worked out for a task's next request, or for a child's first, is never earlier than its own.
- A lock's line never gives it to a newcomer while it has a holder, passes it on in the order that
  tasks joined, and has nobody waiting while it's free. That the scheduler uses those stamps and lines
  rightly is only tested, and so is the queue that sorts tasks by their stamps.

**Checked by the compiler:** the lock table moves a value out to its holder, and can't keep a copy.

**Checked on every run,** with a panic if it fails: requests are admitted in order, a step starts only
with all of its locks and only once, and a run doesn't end with work left.

**Tested:**
- Random programs, under random timings of up to nine workers, give each lock the same holders as a
  plain version that runs one step at a time. No lock is held twice, every step runs exactly once, and
  nothing stalls. That includes runs that switch between sharing the steps and leaving them to one
  worker, which needs no lines.
- Workers that race, sleep and wake in simulated orders all stop with that same outcome, even if
  the caller is canceled.
- On real threads, seven loads of 300,000 steps give the same outcome on 1, 2, 4 and 16 workers, and
  the house has the same lighting and picture on 1, 2, 4 and 32.
- The example above builds and runs in another program.
- The solver agrees with published form factors, and with the theory for a room that glows evenly.
- Its views, estimates and light maps match plain versions bit for bit, on random scenes, and the
  house's lighting at each detail is what it was before the solver was tuned.
