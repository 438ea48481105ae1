test "every block has some volume, and reflects less light than it gets" {
  for each in blocks() {
    for axis in 0..3 {
      expect each.bounds.size(axis) > 0.0 and 0.0 <= each.color.component(axis) < 1.0
    }
  }
}
