// The workers that have nothing to do. Each waits for a bell of its own, and is known by it.
//
// There may be far more workers than cores. If they all got up whenever a step was ready, or all
// kept looking at the time, they'd crowd out the one that has a step to hand back.

import tasks { Notify }

// A worker that's woken, and finds more steps than it takes, goes on to wake others.
const max_on_the_way = 3

pub type Sleepers {
  // The last is woken first, so that a run keeps to as few threads as it needs.
  pub readonly asleep: List<Notify> = [],
  // These have been woken, and haven't come yet.
  pub readonly on_the_way: List<Notify> = [],
  // The one sleeper, if any, that will soon get up by itself.
  pub readonly lookout: Notify? = none,
}

pub spec fn Sleepers.has_sent_help(self) -> Bool { @on_the_way.size > 0 or @asleep.size == 0 }

pub fn Sleepers.new() -> Sleepers { Sleepers {} }

// Returns how long the worker may sleep.
pub fn Sleepers.add(edit self, bell: Notify, needs_lookout: Bool) -> Duration {
  claim if needs_lookout { @lookout is not none }

  @asleep.push(bell)
  if not needs_lookout or @lookout is not none { return forever }
  @lookout = bell
  1ms
}

pub fn Sleepers.is_left_to_sleep(self, bell: Notify) -> Bool {
  @lookout != bell and @asleep.has(bell)
}

// Call this when a worker gets up, whether or not it was woken.
pub fn Sleepers.remove(edit self, bell: Notify) {
  if @lookout == bell { @lookout = none }
  if @on_the_way.find(bell) is some(at) {
    _ = @on_the_way.remove(at)
  } else if @asleep.find(bell) is some(at) {
    _ = @asleep.remove(at)
  }
}

// Sees to it that workers are on their way for this many steps, or for the first few of them.
pub fn Sleepers.wake_for(edit self, steps: Size) uses tasks {
  claim if steps > 0 { @has_sent_help() }

  @wake(min(steps, max_on_the_way))
}

pub fn Sleepers.wake_all(edit self) uses tasks {
  claim @asleep.size == 0

  @wake(Int.max_value())
}

fn Sleepers.wake(edit self, count: Int) uses tasks {
  claim @on_the_way.size >= count or @asleep.size == 0

  while @on_the_way.size < count and @asleep.pop() is some(bell) {
    bell.wake_all()
    @on_the_way.push(bell)
  }
}
