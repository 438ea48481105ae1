# Notes

## Open questions about the spec
- **Which of two tasks does ancestry put first?** SPEC.md doesn't say. Here the elder goes first:
  the one that was spawned by the earlier step, or by the same step but earlier in it. So a task
  goes before its descendants, and a tie costs the same to settle however deep the family is.
- **When does a task declare its work?** Here, with its request, before the step runs. That's what
  lets later requests be granted while the step is still running.
- **May a step declare no work?** Here it may, and its task then stays first. So a task that asks for
  a lock over and over with no work, until another task changes the value, runs for ever. The
  alternative is to refuse 0, or to count it as 1, which would change some programs' answers.

## Rules that must always hold
1. Every lock sees the same holders in the same order, on one worker or many.
2. No request is granted while an unfinished task could still make an earlier one.
3. No two tasks ever hold a lock at once, and a step gets all of its locks or waits for them all.
4. Every task that's spawned runs exactly once.
5. The runtime never stalls while work remains, and a task that's waiting never ties up a worker.
6. The doll's house is lit the same, bit for bit, on one worker or many.
7. Scheduling stays cheap across a few hundred thousand steps.

## Other rules
- Waiting for a lock doesn't advance a task's clock. Only the work that it declares does.
- A step that asks for no locks waits for its turn like any other.
- The tasks that a run begins with all start at time 0, and rank in the order they were given.
- A step can't fail. A task that meets an error records it in a lock's value, and a panic in a step
  is a panic of the whole run. If each worker is isolated, and a panic or a limit stops one, the others
  panic about a second after they've run out of steps. That run has no outcome to take.
- A lock keeps its value until the run ends, and the outcome has every one.
- Tasks are counted in 32 bits, so a run panics past 2^32 tasks that are alive at once or spawned by
  one step. That many would need hundreds of gigabytes.
- `dollhouse` prints its time on standard error, so its standard output is the same in every run.
- A canceled run still finishes every task, though perhaps on fewer workers.
- While one worker runs the steps alone, the others sleep. If steps then take far longer than the work
  they declared suggests, the others stay idle until it next reads the time. That's at most 32 steps
  later, and after the first step if many of the tasks are due at the same time.
- The steps are only left to one worker if those that are running or in line end within about 2 ms.
  Otherwise they stay shared, even in a run that was told to go by turns.
- A sliver of a face that's too thin for its rays to have any weight gives no light.
