# Notes

## Open questions about the spec
None.

## Rules that must always hold
1. A run is the same on one worker or many, and in every way of sharing. Every lock sees the same holders
   in the same order, and every step has the same clock, number and results. So the doll's house is lit
   the same, bit for bit.
2. No request is granted while a task that isn't held back could still make an earlier one.
3. No two tasks ever hold a lock at once, and a step gets all of its locks or waits for them all.
4. Every task that's spawned runs exactly once.
5. The runtime never stalls while work remains, and a task that's waiting, for a lock or for its
   descendants, never ties up a worker.
6. A request that waits is held back until every descendant of its task has ended, and meanwhile neither
   holds its locks nor stands in line for them. Its step gets each child's result exactly once, in the
   order of spawning.
7. Once the step that dropped a lock has ended, no step and no outcome sees the value that it had. The
   other locks' values, and their order in the outcome, stay as they were.
8. Scheduling and dropping stay cheap across a few hundred thousand steps, in every way of sharing,
   however wide or deep the families are, however many locks there are, and however many tasks are held
   back or want the same ones. Memory doesn't grow with the locks that have been dropped, or with the
   tasks that have ended, except for results that a parent or the outcome can still collect.
9. A program that uses the package as README.md says can be released, with every claim proved.

## Other rules
- A step that asks for no locks is admitted in order like any other, and waiting for a lock doesn't
  advance a task's clock.
- A step panics if it gives two results, or gives one and also returns a request.
- If a running step might end a wait at some time, the tasks that are due then and are younger than the
  one that waits aren't started until that's known.
- A step can't fail. A task that meets an error records it in a lock's value, and a panic in a step
  is a panic of the whole run. If each worker is isolated, and a panic or a limit stops one, the others
  panic about a second after they've run out of steps. That run has no outcome to take.
- A canceled run still finishes every task, though perhaps on fewer workers.
- Tasks are counted in 32 bits, so a run panics past 2^32 tasks that are alive at once or spawned by
  one step. That many would need hundreds of gigabytes.
- While one worker runs the steps alone, the others sleep. If steps then take far longer than the work
  they declared suggests, the others stay idle until it next reads the time. That's at most 32 steps
  later, and after the first step if many of the tasks are due at the same time.
- A run only changes over to one worker if the steps that are running end within about 2 ms, and no more
  are handed out meanwhile. Otherwise they stay shared, even in a run that was told to go by turns.
- With the default sharing, the lines for locks grow by at most about 4,000 steps a millisecond. So a step
  that could run, but is due behind a long line, may start that much later.
- `dollhouse` prints its time on standard error, so its standard output is the same in every run.
- A sliver of a face that's too thin for its rays to have any weight gives no light.
