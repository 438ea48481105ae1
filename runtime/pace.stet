// Decides whether the workers should share the steps, or leave them all to one.
//
// Handing a step to another core takes longer than running a short one, and a few tasks may not
// have enough steps to go around. So this times both ways, keeps to the faster, and tries the other
// now and then. The outcome is the same either way.
//
// Times are in whole milliseconds, which is as fine as a package can read them, and speeds are in
// steps a millisecond.

// How a run chooses between the two ways. Tests use the last two, to be sure of reaching each.
pub type Sharing =
  | timed                      // It keeps to whichever is faster.
  | always                     // It never leaves the steps to one worker, unless there's only one.
  | by_turns(steps: TurnSize)  // It changes over after about this many steps.

pub type TurnSize = Int where it >= 1

// A mode is given up once it has been the slower for `max_losses` laps in a row. Cores that have
// been idle can take several laps to get going. Otherwise the other is tried after `patience`.
pub table Mode | max_losses: Int | patience: Int {
  shared       | 8               | 200
  alone        | 2               | 20
  // Nothing more is admitted, so that one worker can go on alone.
  draining     | 0               | 2
}

// Patience grows as a run goes on, up to this.
const max_patience = 500

// A run begins shared, in case its steps are long. This many a millisecond show that they aren't.
const quick_start = 256

// Sharing isn't tried above the first, which it can't match, and one worker isn't below the second.
const fastest_shared = 4000
const slowest_worth_trying = 10

// Reading the time takes about as long as a short step.
const max_slice = 32

// What a run has started by some time.
pub data Reading { time: Int = 0, steps: Int = 0, work: i128 = 0 }

// A worker that's alone runs this many steps before it asks again, but none that declares more
// than `max_work`.
pub data Slice { steps: Int, max_work: Int }

// The time that's been spent in one mode. A lap runs from one change of the time to the next.
data Spell {
  start: Reading = Reading {},
  lap_start: Reading = Reading {},
  losses: Int = 0,
  speed: Int = 0,
  best_speed: Int = 0,
  slice_steps: Int = 1,
}

pub type Pace {
  sharing: Sharing,
  pub readonly mode: Mode = :shared,
  spell: Spell = Spell {},
  has_tried_alone: Bool = false,

  // The other mode's best speed when it was last used.
  rival_speed: Int = 0,
  work_speed: i128 = 0,
}

pub fn Pace.new(sharing: Sharing = :timed) -> Pace { Pace { sharing } }

// Call this between batches.
pub fn Pace.update_shared(edit self, now: Reading) {
  if @mode == :draining {
    // A long step may be holding the others up.
    if now.time - @spell.start.time > @mode.patience { @enter(:shared, now, rival_speed: 0) }
  } else if @sharing is not :timed {
    if @steps_left_in_turn(now) <= 0 { @enter(:draining, now, rival_speed: 0) }
  } else if not @has_tried_alone and now.steps / quick_start > now.time {
    @work_speed = now.work / i128(now.time + 1)
    @enter(:draining, now, rival_speed: fastest_shared)
  } else if @end_lap(now) and @spell.speed >= slowest_worth_trying and @should_switch(now) {
    @enter(:draining, now, rival_speed: @spell.best_speed)
  }
}

// Call this once draining has left no step under way.
pub fn Pace.go_alone(edit self, now: Reading) { @enter(:alone, now, @rival_speed) }

// Returns none if the steps should be shared again.
pub fn Pace.next_slice(edit self, now: Reading) -> Slice? {
  if @sharing is not :timed {
    left = @steps_left_in_turn(now)
    return if left > 0 { Slice { steps: left, max_work: Int.max_value() } } else { none }
  }

  if @end_lap(now) and @spell.speed < fastest_shared and @should_switch(now) { return none }
  steps = copy @spell.slice_steps
  @spell.slice_steps = min(2 * steps, max_slice)

  // A step that declares more than a millisecond's worth would keep the others idle.
  Slice { steps, max_work: Int.of(@work_speed) else Int.max_value() }
}

pub fn Pace.stop_alone(edit self, now: Reading) { @enter(:shared, now, @spell.best_speed) }

fn Pace.steps_left_in_turn(self, now: Reading) -> Int {
  :by_turns(steps) = @sharing else return Int.max_value()
  steps - (now.steps - @spell.start.steps)
}

fn Pace.enter(edit self, mode: Mode, now: Reading, rival_speed: Int) {
  @mode = mode
  @spell = Spell { start: now, lap_start: now }
  @rival_speed = rival_speed
  @has_tried_alone = true
}

// Returns true if there's a new speed.
fn Pace.end_lap(edit self, now: Reading) -> Bool {
  edit spell = @spell
  start = copy spell.lap_start
  time = now.time - start.time
  if time <= 0 { return false }

  spell.lap_start = now
  if time > 1 { spell.slice_steps = 1 }  // The steps may have become long.

  // A spell begins partway through a millisecond, so that one can't be timed.
  if start.time == spell.start.time and time == 1 { return false }

  @work_speed = (now.work - start.work) / i128(time)
  spell.speed = (now.steps - start.steps) / time
  spell.best_speed = max(spell.best_speed, spell.speed)
  spell.losses = if spell.speed < @rival_speed { spell.losses + 1 } else { 0 }
  true
}

fn Pace.should_switch(self, now: Reading) -> Bool {
  @spell.losses >= @mode.max_losses
    or now.time - @spell.start.time > (3 * @spell.start.time).clamp(@mode.patience, max_patience)
}
