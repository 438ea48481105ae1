# Notes

## Open questions about the spec
None.

## Rules that must always hold
1. Every lock sees the same holders in the same order, and every step has the same clock, number and
   results, on one worker or many.
2. No request is granted while a task that isn't held back could still make an earlier one.
3. No two tasks ever hold a lock at once, and a step gets all of its locks or waits for them all.
4. Every task that's spawned runs exactly once.
5. The runtime never stalls while work remains, and a task that's waiting, for a lock or for its
   descendants, never ties up a worker.
6. The doll's house is lit the same, bit for bit, on one worker or many.
7. Scheduling stays cheap across a few hundred thousand steps, however wide or deep the families are,
   however many tasks are held back or want the same locks, and in every way of sharing.
8. A step that waited never starts until every descendant of its task has ended. It gets each child's
   result exactly once, in the order of spawning.
9. A task that's held back neither holds its locks nor stands in line for them.
10. Memory doesn't grow with the tasks that have ended, whatever their steps asked for, except for
    results that a parent or the outcome can still collect.
11. Once the step that dropped a lock has ended, no step and no outcome sees the value that it had.
12. Dropping a lock leaves the other locks' values, and their order in the outcome, as they were.
13. Memory doesn't grow with the number of locks that have been dropped, and dropping stays cheap
    however many locks there are.
14. A program that uses the package as README.md says can be released, with every claim proved.

## Other rules
- On a tie the elder goes first: the task that was spawned by the earlier step, or by the same step but
  earlier in it. A task keeps its age through a wait.
- A task declares its work with its request, before the step runs.
- A step may declare no work, and its task then stays first. So a task that asks for a lock over and
  over with no work, until another task changes the value, runs for ever.
- Waiting for a lock doesn't advance a task's clock. Waiting for its descendants moves it on to the
  latest end of their steps, if that's later.
- A wait isn't a step, and takes no step number.
- A step that gives a result has to end its task. It panics if it gives two, or also returns a request.
- If a running step might end a wait at some time, the tasks that are due then and are younger than the
  one that waits aren't started until that's known.
- A step that asks for no locks waits for its turn like any other.
- The tasks that a run begins with all start at time 0, and rank in the order they were given.
- A step can't fail. A task that meets an error records it in a lock's value, and a panic in a step
  is a panic of the whole run. If each worker is isolated, and a panic or a limit stops one, the others
  panic about a second after they've run out of steps. That run has no outcome to take.
- A lock keeps its value until a step drops it, and the outcome has every one that's left. They're in
  the order of the steps that first asked for them, and one step's are in rising order of name.
- A step that's already in line for a lock when it's dropped counts as the first to ask for it.
- The first tasks' results come beside the outcome, and not in it.
- Every run keeps track of its families, even if no task waits. That's an accepted cost, with no option.
- Tasks are counted in 32 bits, so a run panics past 2^32 tasks that are alive at once or spawned by
  one step. That many would need hundreds of gigabytes.
- `dollhouse` prints its time on standard error, so its standard output is the same in every run.
- A canceled run still finishes every task, though perhaps on fewer workers.
- While one worker runs the steps alone, the others sleep. If steps then take far longer than the work
  they declared suggests, the others stay idle until it next reads the time. That's at most 32 steps
  later, and after the first step if many of the tasks are due at the same time.
- The steps are only left to one worker if those that are running end within about 2 ms, and no more are
  handed out meanwhile. Otherwise they stay shared, even in a run that was told to go by turns.
- With the default sharing, the lines for locks grow by at most about 4,000 steps a millisecond. So a step
  that could run, but is due behind a long line, may start that much later.
- A sliver of a face that's too thin for its rays to have any weight gives no light.
- Far more workers than cores may jam for a few seconds now and then. That's an accepted limit.
