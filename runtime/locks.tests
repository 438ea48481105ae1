import sim
import tasks

test "a lock and its value pass down the line in the order that tasks joined it" {
  var locks = LockTable<Text>.new()
  place = locks.place_of(-7, 1, _ => none)
  expect locks.join(place, 5, 1) and not locks.join(place, 3, 2) and not locks.join(place, 4, 3)

  var holder: Seat? = 5
  while holder is some(seat) {
    held = locks.lend(place, seat)
    holder = locks.release(place, seat, "{held.value else ""}{seat}")
  }

  expect locks.into_values().get(-7) == "534"
}

test "each name has a lock of its own, which is free again once it's released" {
  var locks = LockTable<Int>.new()
  (a, b) = (locks.place_of(90, 1, _ => none), locks.place_of(10, 2, _ => none))
  expect a != b and locks.place_of(90, 1, _ => none) == a
  expect locks.join(a, 1, 1) and locks.join(b, 2, 2)
  expect locks.lend(a, 1).value is none and locks.release(a, 1, 0) is none
  expect locks.join(a, 3, 3) and not locks.join(b, 4, 4)
}

test "a task that's only waiting for a lock can't take its value or give it back" {
  sim.allow_panics(1)
  takes = each(true, false)
  expect tasks.isolated(() => {
    var locks = LockTable<Int>.new()
    place = locks.place_of(7, 1, _ => none)
    _ = (locks.join(place, 1, 1), locks.join(place, 2, 2))
    if takes { _ = locks.lend(place, 2) } else { _ = locks.release(place, 2, 0) }
  }) fails tasks.StopReport(_)
}

test "a new lock takes the place of one that was removed, but is listed last" {
  var locks = LockTable<Int>.new()
  places = [5, 6, 7].map(name => locks.place_of(name, 1, _ => 1))
  locks.remove(places[0])
  locks.remove(places[1])
  expect places[..2].has(locks.place_of(5, 2, _ => 2))
  expect locks.into_values().into_list() == [(7, 1), (5, 2)]
}

test "a lock that comes back with no value is removed, unless a step is in line for it" {
  var locks = LockTable<Int>.new()
  (a, b, _) = (
    locks.place_of(1, 1, _ => none),
    locks.place_of(2, 1, _ => none),
    locks.place_of(3, 2, _ => 30),
  )
  expect locks.join(a, 1, 1) and locks.join(b, 1, 1) and not locks.join(b, 3, 3)
  expect locks.release(a, 1, none) is none and locks.release(b, 1, none) == 3

  locks.renew(b, 3)
  expect locks.lend(b, 3).value is none and locks.release(b, 3, 20) is none
  expect locks.into_values().into_list() == [(3, 30), (2, 20)]
}

test "locks are listed by their first step and then by name, in whatever order they were made" {
  var locks = LockTable<Int>.new()
  for (name, step) in [(9, 2), (8, 2), (10, 1)] { _ = locks.place_of(name, step, _ => step) }
  expect locks.into_values().keys() == [10, 8, 9]
}
