import sim
import tasks

test "a lock and its value pass down the line in the order that tasks joined it" {
  var locks = LockTable<Text>.new()
  place = locks.place_of(-7)
  expect locks.join(place, 5, 1) and not locks.join(place, 3, 2) and not locks.join(place, 4, 3)

  var holder: Seat? = 5
  while holder is some(seat) {
    held = locks.lend(place, seat)
    holder = locks.release(place, seat, "{held.value else ""}{seat}")
  }

  expect locks.into_values().get(-7) == "534"
}

test "each name has a lock of its own, which is free again once it's released" {
  var locks = LockTable<Int>.new()
  (a, b) = (locks.place_of(90), locks.place_of(10))
  expect a != b and locks.place_of(90) == a
  expect locks.join(a, 1, 1) and locks.join(b, 2, 2)
  expect locks.release(a, 1, locks.lend(a, 1).value) is none
  expect locks.join(a, 3, 3) and not locks.join(b, 4, 4)
}

test "a task that's only waiting for a lock can't take its value or give it back" {
  sim.allow_panics(1)
  takes = each(true, false)
  expect tasks.isolated(() => {
    var locks = LockTable<Int>.new()
    place = locks.place_of(7)
    _ = (locks.join(place, 1, 1), locks.join(place, 2, 2))
    if takes { _ = locks.lend(place, 2) } else { _ = locks.release(place, 2, 0) }
  }) fails tasks.StopReport(_)
}
