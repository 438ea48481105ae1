# Reviews

## 2027-01-07, at 8087caf
One bug was found, in shipping a program that uses the package. No run gave a wrong answer.

### Bug: a program that imports the package can't be released
**Input.** Make a new project as test/readme_example.sh does: `stet add PATH local/lockstep`, the grant
`may use tasks`, and any one of README.md's three examples as src/main.stet. Then run `stet release`.

**Right answer.** It writes out/main. SPEC.md asks for "a package that other programs import", and
`stet release` is how a program ships. The same steps, with the first example, do pass at d2dc556,
which is before waiting was added. They fail at b1743e0, which is after.

**What it did.** For each of the three examples, it fails after about 35 s and builds nothing:

    deps/local.lockstep/runtime/scheduler.stet:108: not proved: `Scheduler.add_task` couldn't be proved
    to preserve it. The search reached its limit where the function ends at line 197.
      It couldn't prove `@tasks.items[ticket.seat].last_step == ticket.step` (line 110).
      This is for `Scheduler.add_task<Text, Text>`.
    release: FAILED: the claim at deps/local.lockstep/runtime/scheduler.stet:108 isn't proved.

A second try, `--no-tests`, `stet release src/main.stet` and `stet prove --thorough` fail on the same
claim. `stet prove deps` passes, but the release still fails after it. `stet build` works, and its
program gives the right answer.

### For the owner to decide
- **A task that polls a lock with no work hangs the run.** P asks for lock 0 with `work: 0` until its
  value changes, and Q, which is younger, would change it. On 1 and 4 workers it was still running, with
  no message, when it was stopped after 10 s. With `work: 1` it ends in 3 steps. README.md and NOTES.md
  both say so, but SPEC.md says that the runtime never stalls while work remains.
- **`stet release` fails in this repository too,** for another reason: package.stet has no `limits` for
  src/dollhouse/main.stet. README.md only says to build the house with `stet build`, which works.

### What was tried
- 43,350 runs of random programs on real threads, against a plain version written for this review. They
  had 300 to 300,000 steps that wait, spawn and drop, work from 0 to 2^56, lock names from the least Int
  to the greatest, 1 to 9 threads, each way of sharing, and wrong values of `workers`. All had the plain
  version's step numbers, clocks, results, values and order.
- One step that drops 1,000,000 locks, followed by 300,000 that drop one each, took at most 0.32 s. Runs
  of 3,000,000 tasks, which drop locks or declare huge work, peaked under 4 MB. Heavy steps under a tree
  of waits ran 4 times as fast on 4 workers.
- Optional and unique types as states and values, no first tasks, and a deadline that passes before or
  during a run all gave the right outcome. Dropping another's lock, or giving two results, panics.
- The house has one fingerprint and one picture at each detail, on 1, 3, 4 and 64 workers. It refuses bad
  options and unwritable files plainly.
- Two other gaps that NOTES.md names did little harm. Eight long steps that declare too little work,
  after many light ones, took 0.8 s on four workers and not 0.4 s. In 30 runs of the house on 256
  workers, none jammed.
