fn stamp(clock: Int, spawned_by: Int, birth_order: u32) -> Stamp {
  Stamp { clock, task: TaskId { spawned_by, birth_order } }
}

test "the clock decides, then the spawning step, and then the order of birth" {
  in_order = [stamp(1, 9, 9), stamp(2, 0, 9), stamp(2, 1, 0), stamp(2, 1, 1), stamp(3, 0, 0)]
  for i, a in in_order {
    for j, b in in_order { expect a.is_before(b) == (i < j) }
  }
}

test "a clock keeps counting past the largest Int" {
  late = stamp(Int.max_value(), 0, 0)
  expect late.is_before(late.after(1 << 56))
}
