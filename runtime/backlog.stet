// Measures the steps that have been set aside to wait for locks, and limits how fast that grows.
//
// A step that's set aside costs several times as much as one that runs in place, even if one worker
// runs it in the end. So a timed run mustn't put all of its tasks in line before it has found out
// which way is faster.
//
// A *backlog* is counted in the time that it takes to get in line for one lock.

// Setting a step aside costs about as much as getting in line for this many more locks.
const set_aside_cost = 4

// The most that a backlog may grow in a millisecond. That's 4,000 steps with a lock each, which
// take about a third of that time.
const max_growth = 20_000

// It grows more slowly at first, which leaves the time to see whether the steps are short.
const first_growth = 2000

// What it adds to the backlog to set aside a step with this many locks.
pub inline fn backlog_of(lock_count: Size) -> Int { set_aside_cost + lock_count }

// `most` is the limit for the millisecond `time`.
pub type BacklogLimit { is_enforced: Bool, most: Int = first_growth, time: Int = 0 }

pub fn BacklogLimit.new(is_enforced: Bool) -> BacklogLimit { BacklogLimit { is_enforced } }

// Returns how large the backlog may become for now.
pub fn BacklogLimit.update(edit self, time: Int, backlog: Int) -> Int {
  if not @is_enforced { return Int.max_value() }
  if time > @time {
    @most = backlog + min(first_growth * (time + 1), max_growth)
    @time = time
  }

  @most
}
