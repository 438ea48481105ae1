# lockstep

A task runtime that grants locks in order of work counted, so that a parallel program gives the same
answer on any number of workers. SPEC.md describes it.
