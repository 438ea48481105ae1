// Decides whether the workers should share the steps, or leave them all to one.
//
// Handing a step to another core takes longer than running a short one, and a few tasks may not
// have enough steps to go around. So this times both ways, keeps to the faster, and tries the other
// now and then. The outcome is the same either way.
//
// Times are in whole milliseconds, which is as fine as a package can read them, and speeds are in
// steps a millisecond.

// How a run chooses between the two ways. The last two are for trying a program in each, since a
// timed run may never reach one of them.
pub type Sharing =
  | timed                      // It keeps to whichever is faster.
  | always                     // It never leaves the steps to one worker, unless there's only one.
  | by_turns(steps: TurnSize)  // It goes from each way to the other after about this many steps.

pub type TurnSize = Int where it >= 1

// What a run does, given its Sharing and its workers. One with only one worker changes over before
// its first step, and never shares again.
type Plan = timed | always_shared | by_turns(steps: TurnSize) | always_alone

table plan_for(sharing: Sharing, workers: Int) -> Plan {
  _                | 1 => :always_alone
  :timed           | _ => :timed
  :always          | _ => :always_shared
  :by_turns(steps) | _ => :by_turns(steps)
}

// A mode is given up if it's behind the other once its `trial` is over. Cores that have been idle
// can take several milliseconds to get going. Otherwise the other is tried after `patience`.
// One worker begins `head_start` milliseconds ahead, so that its short trial goes on if it's close.
pub table Mode  | trial: Int | head_start: Int | patience: Int {
  shared        | 8          | 0               | 200
  alone         | 2          | 2               | 20
  // No more batches are handed out, so that one worker can go on alone.
  changing_over | 0          | 0               | 2
}

// Patience grows as a run goes on, up to this.
const max_patience = 500

// A mode can be this many milliseconds ahead. That carries it through a slow stretch, and it's
// still given up soon if the steps change for good.
const max_lead = 16

// A step this long outlasts a trial of sharing, so it costs nothing to wake the others for it.
const long_step = Mode.shared.trial

// A run begins shared, in case its steps are long. This many a millisecond show that they aren't.
const quick_start = 256

// Handing over this many locks takes about as long as handing over a step, so they count as one.
const locks_per_step = 16

// Sharing isn't tried above the first, which it can't match, and one worker isn't below the second.
const fastest_shared = 4000
const slowest_worth_trying = 10

// Reading the time takes about half as long as a short step.
const max_slice = 32

// What a run has started so far. `locks` only counts those that were lent to batches.
pub data Progress { steps: Int = 0, work: i128 = 0, locks: Int = 0 }

pub data Reading { time: Int = 0, progress: Progress = Progress {} }

fn Reading.since(self, start: Reading) -> Progress {
  Progress {
    steps: @progress.steps - start.progress.steps,
    work: @progress.work - start.progress.work,
    locks: @progress.locks - start.progress.locks,
  }
}

// A worker that's alone runs up to `steps` steps before it pauses to ask again, and none that
// declares more than `max_work`. It pauses sooner if there are few tasks, but however few there
// are, it may run `min_steps`.
pub data Slice { steps: Int, min_steps: Int = 8, max_work: Int = Int.max_value() }

// The only worker has nobody to wake. It just pauses to see whether the run has outgrown its cache,
// and this many steps make that cost nothing.
const unwatched_steps = 4096

// Both are for one millisecond. Work is the steadier measure where long steps come among short
// ones, but only steps show a change in their size, so a mode has to keep up by both.
data Speed { steps: i128 = 0, work: i128 = 0 }

// One worker that hasn't been timed is taken to be this fast, so that it soon will be.
const untimed = Speed { steps: fastest_shared }

fn shows_quick_start(now: Reading) -> Bool {
  (now.progress.steps + now.progress.locks / locks_per_step) / quick_start > now.time
}

fn speed_between(start: Reading, end: Reading) -> Speed {
  (time, done) = (i128(end.time - start.time), end.since(start))
  Speed { steps: done.steps / time, work: done.work / time }
}

// The time that's been spent in one mode. A lap runs from one change of the time to the next.
data Spell {
  start: Reading = Reading {},
  timed_from: Reading = Reading {},
  lap_start: Reading = Reading {},
  mean_speed: Speed = untimed,

  // The other mode's mean speed when it was last used, and how far ahead of that this one is.
  rival: Speed = Speed {},
  steps_ahead: i128 = 0,
  work_ahead: i128 = 0,
  slice_steps: Int = 1,
}

type Lap = slow | middling | too_fast_to_share

pub type Pace {
  plan: Plan,
  pub readonly mode: Mode = :shared,
  spell: Spell = Spell {},
  is_first_spell: Bool = true,
  max_work: Int = 0,
  // How many steps each counted as, for its locks, when they were last shared.
  step_weight: Int = 1,
}

pub fn Pace.new(sharing: Sharing, workers: Int) -> Pace {
  Pace { plan: plan_for(sharing, workers) }
}

// Call this between batches.
pub fn Pace.update_shared(edit self, now: Reading) {
  if @mode == :changing_over {
    // A long step may be holding the others up.
    if now.time - @spell.start.time > @mode.patience { @enter(:shared, now, Speed {}) }
    return
  }

  match @plan {
    :timed => @time_sharing(now)
    :always_shared => {}
    :by_turns(steps) => if now.since(@spell.start).steps >= steps {
      @enter(:changing_over, now, Speed {})
    }
    :always_alone => @enter(:changing_over, now, Speed {})
  }
}

fn Pace.time_sharing(edit self, now: Reading) {
  if @is_first_spell and shows_quick_start(now) {
    @set_max_work(now.progress.work / i128(now.time + 1))
    @enter(:changing_over, now, untimed)
  } else if @end_lap(now) is some(lap) and lap != :slow and @should_switch(now) {
    @enter(:changing_over, now, @spell.mean_speed)
  }
}

// Call this once changing over has left no batch out.
pub fn Pace.go_alone(edit self, now: Reading) { @enter(:alone, now, @spell.rival) }

// Returns none if the steps should be shared again.
pub fn Pace.next_slice(edit self, now: Reading) -> Slice? {
  match @plan {
    :timed => @next_timed_slice(now)
    :always_shared => none
    :by_turns(steps) => {
      left = steps - now.since(@spell.start).steps
      if left > 0 { Slice { steps: left } } else { none }
    }
    :always_alone => Slice { steps: unwatched_steps, min_steps: unwatched_steps }
  }
}

fn Pace.next_timed_slice(edit self, now: Reading) -> Slice? {
  if @end_lap(now) is some(lap) and (lap == :slow or (lap == :middling and @should_switch(now))) {
    return none
  }

  steps = copy @spell.slice_steps
  @spell.slice_steps = min(2 * steps, max_slice)
  Slice { steps, max_work: @max_work }
}

pub fn Pace.stop_alone(edit self, now: Reading) { @enter(:shared, now, @spell.mean_speed) }

fn Pace.enter(edit self, mode: Mode, now: Reading, rival: Speed) {
  @mode = mode
  @spell = Spell {
    start: now,
    timed_from: now,
    lap_start: now,
    rival,
    steps_ahead: rival.steps * mode.head_start,
    work_ahead: rival.work * mode.head_start,
  }

  @is_first_spell = false
}

// A long step would keep the others idle.
fn Pace.set_max_work(edit self, work_speed: i128) {
  @max_work = Int.of(work_speed * long_step) else Int.max_value()
}

// Returns none unless there's a new lap to go by.
fn Pace.end_lap(edit self, now: Reading) -> Lap? {
  start = copy @spell.lap_start
  time = now.time - start.time
  if time <= 0 { return none }

  @spell.lap_start = now
  if time > 1 { @spell.slice_steps = 1 }  // The steps may have become long.

  // A spell begins partway through a millisecond, so that one can't be timed.
  if start.time == @spell.start.time and time == 1 {
    @spell.timed_from = now
    return none
  }

  edit spell = @spell
  Progress { steps, work, locks } = now.since(start)
  spell.steps_ahead = lead_after(spell.steps_ahead + steps, spell.rival.steps, time)
  spell.work_ahead = lead_after(spell.work_ahead + work, spell.rival.work, time)

  // The thread may only have been off its core, so a long lap doesn't get the last word.
  if time < long_step or start == spell.timed_from {
    spell.mean_speed = speed_between(spell.timed_from, now)
    @set_max_work(@spell.mean_speed.work)
  }

  if @mode == :shared and steps > 0 { @step_weight = 1 + locks / steps / locks_per_step }

  if time >= long_step or steps * @step_weight / time < slowest_worth_trying { return :slow }
  if steps / time < fastest_shared { :middling } else { :too_fast_to_share }
}

fn lead_after(lead: i128, rival_speed: i128, time: Int) -> i128 {
  min(lead - rival_speed * time, rival_speed * max_lead)
}

fn Pace.should_switch(self, now: Reading) -> Bool {
  age = now.time - @spell.start.time
  is_behind = @spell.steps_ahead < 0 or @spell.work_ahead < 0
  (is_behind and age > @mode.trial)
    or age > (3 * @spell.start.time).clamp(@mode.patience, max_patience)
}
