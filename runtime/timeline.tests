import ./stamps { TaskId }

// A delay is a small number times a power of two, so that ties are common and any bucket is
// reached.
type Shift = Int where 0 <= it <= 100
type Small = Int where 0 <= it <= 3
type Action = add_soon(Small, Small) | add_far(Small, Shift) | look | remove

test "it gives the same entries as a list that's searched" (actions: List<Action>) {
  var timeline = Timeline.new(), model = List<Entry>(), now: i128 = 0
  for index, action in actions + List.filled(actions.size, Action.remove) {
    (delay, spawned_by) = match action {
      :add_soon(delay, spawned_by) => (i128(delay), Int(spawned_by))
      :add_far(delay, shift) => (i128(delay) << shift, 0)
      :look | :remove => {
        at = model.find_min_by(
          entry => (entry.stamp.clock, entry.stamp.task.spawned_by, entry.seat)
        )
        expect timeline.first() == at.map(found => model[found])
        if at is some(found) {
          now = model[found].stamp.clock
          if action is :remove {
            timeline.remove_first()
            _ = model.remove(found)
          }
        }

        continue
      }
    }

    stamp = Stamp { clock: now + delay, task: TaskId { spawned_by, birth_order: u32(index) } }
    entry = Entry { stamp, seat: u32(index) }
    timeline.add(entry)
    model.push(entry)
    expect timeline.size == model.size
  }

  expect timeline.size == 0
}
