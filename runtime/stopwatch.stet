// Tells a worker the time, in milliseconds.
//
// A package that's only granted `tasks` has no Clock, but it can see how near its deadline is. So
// each worker sets one that is far off, and counts as that comes closer.

import tasks

// That's ten years. A much later deadline would count as none.
pub const far_off = 87_600h

pub fn ms_to_deadline() -> Int uses tasks { tasks.deadline_left().ms() }

// `zero` is how far off the deadline was at time 0, and each `left` is how far off it is now.
pub type Stopwatch { zero: Int }

pub fn Stopwatch.new(left: Int) -> Stopwatch { Stopwatch { zero: left } }

pub fn Stopwatch.time(self, left: Int) -> Int { @zero - left }

// A worker that started late is behind the others, and only learns by how much as they tell the
// runtime the time. It stops 1 ms short, or those that tick a little apart would keep pushing each
// other on.
pub fn Stopwatch.catch_up(edit self, latest_time: Int, left: Int) {
  @zero = max(@zero, latest_time - 1 + left)
}
