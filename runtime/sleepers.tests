fn asleep(bells: [Notify]) -> Sleepers {
  var sleepers = Sleepers.new()
  for bell in bells { _ = sleepers.add(bell, needs_lookout: false) }
  sleepers
}

test "the latest sleepers are woken, a few at a time and no more than there are steps" {
  bells = List.filled_by(6, _ => Notify.new())
  var sleepers = asleep(bells)
  sleepers.wake_for(1)
  sleepers.wake_for(1)
  expect sleepers.on_the_way == [bells[5]]
  sleepers.wake_for(100)
  expect sleepers.on_the_way == [bells[5], bells[4], bells[3]]
  sleepers.remove(bells[4])
  sleepers.wake_for(100)
  expect sleepers.on_the_way == [bells[5], bells[3], bells[2]]
}

test "a worker that got up by itself isn't woken" {
  bells = List.filled_by(2, _ => Notify.new())
  var sleepers = asleep(bells)
  sleepers.remove(bells[1])
  sleepers.wake_all()
  expect sleepers.on_the_way == [bells[0]]
}

test "only one sleeper at a time is the lookout" {
  bells = List.filled_by(3, _ => Notify.new())
  var sleepers = Sleepers.new()
  expect sleepers.add(bells[0], needs_lookout: true) == 1ms
  expect sleepers.add(bells[1], needs_lookout: true) == forever
  sleepers.remove(bells[0])
  expect sleepers.add(bells[2], needs_lookout: true) == 1ms
}
