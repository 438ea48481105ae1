# Reviews

## 2027-01-07, at 8087caf
One bug was found, in shipping a program that uses the package. No run gave a wrong answer.

### Bug: a program that imports the package can't be released
**Input.** Make a new project as test/readme_example.sh does: `stet add PATH local/lockstep`, the grant
`may use tasks`, and any one of README.md's three examples as src/main.stet. Then run `stet release`.

**Right answer.** It writes out/main. SPEC.md asks for "a package that other programs import", and
`stet release` is how a program ships. The same steps, with the first example, do pass at d2dc556,
which is before waiting was added. They fail at b1743e0, which is after.

**What it did.** For each of the three examples, it fails after about 35 s and builds nothing:

    deps/local.lockstep/runtime/scheduler.stet:108: not proved: `Scheduler.add_task` couldn't be proved
    to preserve it. The search reached its limit where the function ends at line 197.
      It couldn't prove `@tasks.items[ticket.seat].last_step == ticket.step` (line 110).
      This is for `Scheduler.add_task<Text, Text>`.
    release: FAILED: the claim at deps/local.lockstep/runtime/scheduler.stet:108 isn't proved.

A second try, `--no-tests`, `stet release src/main.stet` and `stet prove --thorough` fail on the same
claim. `stet prove deps` passes, but the release still fails after it. `stet build` works, and its
program gives the right answer.

### For the owner to decide
- **A task that polls a lock with no work hangs the run.** P asks for lock 0 with `work: 0` until its
  value changes, and Q, which is younger, would change it. On 1 and 4 workers it was still running, with
  no message, when it was stopped after 10 s. With `work: 1` it ends in 3 steps. README.md and NOTES.md
  both say so, but SPEC.md says that the runtime never stalls while work remains.
- **`stet release` fails in this repository too,** for another reason: package.stet has no `limits` for
  src/dollhouse/main.stet. README.md only says to build the house with `stet build`, which works.

### What was tried
- 43,350 runs of random programs on real threads, against a plain version written for this review. They
  had 300 to 300,000 steps that wait, spawn and drop, work from 0 to 2^56, lock names from the least Int
  to the greatest, 1 to 9 threads, each way of sharing, and wrong values of `workers`. All had the plain
  version's step numbers, clocks, results, values and order.
- One step that drops 1,000,000 locks, followed by 300,000 that drop one each, took at most 0.32 s. Runs
  of 3,000,000 tasks, which drop locks or declare huge work, peaked under 4 MB. Heavy steps under a tree
  of waits ran 4 times as fast on 4 workers.
- Optional and unique types as states and values, no first tasks, and a deadline that passes before or
  during a run all gave the right outcome. Dropping another's lock, or giving two results, panics.
- The house has one fingerprint and one picture at each detail, on 1, 3, 4 and 64 workers. It refuses bad
  options and unwritable files plainly.
- Two other gaps that NOTES.md names did little harm. Eight long steps that declare too little work,
  after many light ones, took 0.8 s on four workers and not 0.4 s. In 30 runs of the house on 256
  workers, none jammed.

## 2027-01-07, at cf3fac1
A second review of the same code, which looked where the first didn't. It found two bugs, one in memory
and one in time. No run gave a wrong answer. The bug above is still open.

### Bug: memory grows with the tasks that have ended, if their last steps had many locks
**Input.** There are 300,000 first tasks, each `Request { state: 0, work: 0 }`. They run one after
another, and each ends in a step that holds locks 0 to 999:

    fn run_step(state: Int, edit step: Step<Int, Int>) -> Request<Int>? {
      if state == 0 { Request { state: 1, locks: List.filled_by(1000, lock => lock) } } else { none }
    }

**Right answer.** About 50 MB. Rule 10 in NOTES.md says that memory doesn't grow with the tasks that have
ended, except for results, and these give none. The run only ever has 1,000 locks. If each task takes one
more step before it ends, with no locks, the run does peak at 48 MB on one worker and 60 MB on four.

**What it did.** It peaked at 2,700 MB on one worker and on four, which is 9 KB for each task that had
ended. With 30,000 tasks it took 274 MB. That's the same if each last step asks for 1,000 fresh locks and
drops them all, so that the outcome has none.

### Bug: a run that goes by turns takes quadratic time, if a task spawns without declaring work
**Input.** Four workers, and a `sharing` of `:by_turns(1)`. The only first task has 300,000 steps, all with
`work: 0`. Each spawns one child with the default work, and the child ends in its first step. No step asks
for a lock.

**Right answer.** A second or so, since SPEC.md and rule 7 say that scheduling stays cheap across a few
hundred thousand steps, however wide the families are. It takes 0.06 s with `:timed` and 0.16 s with
`:always`. With `:by_turns(1)` it takes 0.4 s if the parent declares `work: 1`.

**What it did.** It took 109 s. With 150,000 children it took 28 s, and with 75,000 it took 8 s. Longer
turns only put that off: `:by_turns(10)` took 11 s for 300,000, and README.md's own `:by_turns(500)` took
39 s for 3,000,000, against 1.6 s with `:always`.

### For the owner to decide
- **Four workers can be 15 times as slow as one, with the default sharing.** 100,000 tasks each ran 30
  light steps, on two random locks out of 50. That took 0.22 s on one worker, and 3.2 to 3.8 s on four.
  With 200 ns of real work in a step, 30,000 tasks were enough: 0.6 s against 5 s. README.md says that the
  workers can't change over while a lock has a very long line. But its example is 300,000 tasks on one
  lock, at 6 times as slow, so a user with many locks may not expect this.

### What was tried
- Runs inside a real server's requests gave one answer, whatever `workers` and `sharing` were. A step that
  panicked, a run that went over the CPU limit, and taking the outcome early or twice each failed only
  that request.
- Runs of 6,200,000 steps that spawn, wait and drop, with Text states and values, had one worker's outcome
  on real threads. The workers were isolated, started late, canceled one by one, or several tasks on each
  core. When a panic or a limit stopped an isolated worker, no other was left waiting.
- In 1,800 short runs, none lost a second to a missed wake. Steps that call `parallel`, or recurse 400,000
  deep, gave the same outcome on one worker and four.
- Heavy steps ran about 3 times as fast on four workers, between turns at one busy lock, between waits, and
  behind a task that spawns them. 500,000 lock names, 2^5 to 2^44 apart, took under 0.2 s.
- The house's light is never negative or infinite, at any detail. At `fine`, the red light on its 138
  largest faces is within 4% in total of a path tracer's that was written for this review. A development
  build has the same fingerprint, and the PNG's checksums are right.
