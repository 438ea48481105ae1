import random

type Count = Int where 0 <= it <= 200
type StepBits = Int where 0 <= it <= 62
type BirthBits = Int where 0 <= it <= 32

test "entries are sorted by id, however many there are and however far apart" (
  rounds: [(Count, StepBits, BirthBits); 3],
  seed: u32,
) {
  var rng = random.new(seed), sorter = Sorter.new(), sorted = List<Entry>()
  for (count, step_bits, birth_bits) in rounds {
    for (steps, births) in [(step_bits, birth_bits), (step_bits % 10, birth_bits % 5)] {
      first = rng.below(1 << steps)
      drawn = List.filled_by(count, _ => (first + rng.below(1 << steps), rng.below(1 << births)))
      ids = Set.of(drawn).keys()
      var entries = List.filled_by(ids.size, seat => Entry {
        spawned_by: ids[seat].0,
        birth_order: u32(ids[seat].1),
        seat: Seat(seat),
      })

      expected = entries.sorted_by(entry => (entry.spawned_by, entry.birth_order))
      sorter.sort(edit entries, edit sorted)
      expect sorted == expected and entries.is_empty()
    }
  }
}
