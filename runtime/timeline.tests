import random

// A delay is a small number times a power of two, so that ties are common and any bucket is
// reached.
type Shift = Int where 0 <= it <= 54
type Small = Int where 0 <= it <= 3

type Action =
  | add_soon(Small, Small)
  | add_far(Small, Shift)
  | add_at_rim(Small)
  | look
  | remove
  | take_due

fn check_against_list(start: LogicalTime, actions: [Action]) {
  var timeline = Timeline { now: start }, model = List<(LogicalTime, Entry)>()
  for index, action in actions + List.filled(actions.size, Action.remove) {
    (delay, spawned_by) = match action {
      :add_soon(delay, spawned_by) => (Int(delay), Int(spawned_by))
      :add_far(delay, shift) => (Int(delay) << shift, 0)
      :add_at_rim(past) => (slot_count - 2 + past, 0)
      :take_due => {
        var due = List<Entry>()
        expect timeline.take_due(edit due) != model.is_empty()
        model.sort_by(((clock, entry)) => (clock, entry.spawned_by, entry.seat))
        expect model.is_empty() or not due.is_empty()
        for entry in due { expect model.remove(0) == (timeline.now, entry) }
        continue
      }
      :look | :remove => {
        at = model.find_min_by(((clock, entry)) => (clock, entry.spawned_by, entry.seat))
        expect timeline.first() == at.map(found => model[found].1)
        if at is some(found) {
          expect timeline.now == model[found].0
          if action is :remove {
            timeline.remove_first()
            _ = model.remove(found)
          }
        }

        expect timeline.is_empty() == model.is_empty()
        var visited = List<(LogicalTime, Entry)>()
        timeline.each(task => visited.push((task.clock, task.entry)))
        expect visited.size == model.size and model.all(task => visited.has(task))
        continue
      }
    }

    entry = Entry { spawned_by, birth_order: u32(index), seat: u32(index) }
    model.push((timeline.now + delay, entry))
    timeline.add(delay, entry)
    expect not timeline.is_empty()
  }

  expect timeline.is_empty()
}

type HighBit = Int where 0 <= it <= 102

// Starting just below a power of two makes the clock carry into that bit.
test "a timeline gives the same entries as a list that's searched" (
  bit: HighBit,
  actions: List<Action>,
) {
  check_against_list(max((i128(1) << bit) - 70, 0), actions)
}

test "a timeline matches a list that's searched, as its wheel goes around many times" (seed: u32) {
  var rng = random.new(seed)
  actions = List.filled_by(400, _ => match rng.below(7) {
    0 => Action.add_soon(rng.below(4), rng.below(4))
    1 => Action.add_far(rng.below(4), rng.below(8))
    2 => Action.add_at_rim(rng.below(4))
    3 => Action.take_due
    else => Action.remove
  })

  check_against_list(0, actions)
}

test "a task that's added while others are out takes its place among them when they're put back" {
  entries = List.filled_by(4, n => Entry { spawned_by: n, birth_order: 0, seat: u32(n) })
  var timeline = Timeline.new(), due = List<Entry>()
  for n in [0, 1, 3] { timeline.add(5, entries[n]) }
  expect timeline.take_due(edit due)
  timeline.add(0, entries[2])
  timeline.put_back(due, 1)
  for entry in entries[1..] {
    expect timeline.first() == entry
    timeline.remove_first()
  }
}

// A worker that's alone runs `alone` of the tasks that it took. Then `shared` are admitted, and
// one of those may come back, as it does if it declared no work.
data Round { alone: Small, shared: Small, comes_back: Bool }

test "the tasks that are taken for a turn don't grow with the crowd that's due" (
  rounds: List<Round>,
) {
  crowd = 5000
  var timeline = Timeline.new(), due = List<Entry>(), first_left = 0, taken = 0
  for n in 0..crowd {
    timeline.add(0, Entry { spawned_by: n, birth_order: 0, seat: u32(n) })
  }

  for round in rounds.first_items(500) {
    expect timeline.take_due(edit due) and due[0].spawned_by == first_left
    taken += due.size
    done = min(round.alone, due.size)
    timeline.put_back(due, done)
    first_left += done
    for n in 0..round.shared {
      entry = timeline.first() else panic("the crowd has gone")
      expect entry.spawned_by == first_left
      timeline.remove_first()
      if n == 0 and round.comes_back { timeline.add(0, entry) } else { first_left += 1 }
    }
  }

  expect taken <= crowd + 500 * rounds.size
}
