// Finds the blocks that overlap a box, without looking at each one.
//
// A block overlaps if it passes six tests, one for each side of the box. For each test there's a
// table of the blocks that pass it, as a bit set, wherever that side may be.

import ./shapes { Block, Bounds }

const cell_count = 1024

// Counts how many of some numbers are below a given one. A coarse grid gives a start that's seldom
// more than one short.
type Ranks { sorted: List<F64>, start: F64, scale: F64, below_cell: List<u32> }

fn Ranks.new(numbers: [F64]) -> Ranks {
  var sorted = numbers.sorted_by(number => number)
  sorted.dedup()
  (start, end) = (sorted.first() else 0.0, sorted.last() else 0.0)
  scale = if end > start { F64(cell_count - 1) / (end - start) } else { 0.0 }
  var ranks = Ranks { sorted, start, scale, below_cell: [] }
  ranks.below_cell = List.filled_by(cell_count, cell => {
    u32(sorted.partition_point(number => ranks.cell(number) < cell))
  })

  ranks.sorted.push(F64.infinity())
  ranks
}

inline fn Ranks.cell(self, number: F64) -> Int {
  ((number - @start) * @scale).to_int_clamped(0, cell_count - 1)
}

inline fn Ranks.count_below(self, number: F64) -> Int {
  var count: Int = @below_cell[@cell(number)]
  while @sorted[count] < number { count += 1 }
  count
}

// For each rank of `limits`, `sets` has `word_count` words, with a bit for each block whose number
// is below that one.
type Table { limits: Ranks, sets: List<u64> }

fn Table.new(numbers: [F64], word_count: Int) -> Table {
  limits = Ranks.new(numbers)
  var sets = List.filled(limits.sorted.size * word_count, u64(0))
  for index, number in numbers {
    sets[(limits.count_below(number) + 1) * word_count + index / 64] |= u64(1) << (index % 64)
  }

  for at in word_count..sets.size { sets[at] |= sets[at - word_count] }
  Table { limits, sets }
}

// The first three tables are of the blocks' low sides, and the rest of their high sides, negated.
pub type Obstacles { bounds: List<Bounds>, word_count: Int, tables: [Table; 6] }

// The blocks that overlap some box, as the start of a set in each table.
pub type Nearby { sets: [Int; 6] }

pub fn Obstacles.new(blocks: [Block]) -> Obstacles {
  // The largest are the likeliest to stop a ray, so they're tried first.
  bounds = blocks.map(block => block.bounds).sorted_by(each => -each.area())
  word_count = bounds.size.ceil_div(64)
  tables = [
    Table.new(bounds.map(each => each.low[0]), word_count),
    Table.new(bounds.map(each => each.low[1]), word_count),
    Table.new(bounds.map(each => each.low[2]), word_count),
    Table.new(bounds.map(each => -each.high[0]), word_count),
    Table.new(bounds.map(each => -each.high[1]), word_count),
    Table.new(bounds.map(each => -each.high[2]), word_count),
  ]

  Obstacles { bounds, word_count, tables }
}

// Returns none if no block overlaps `box`.
pub inline fn Obstacles.near(self, box: Bounds) -> Nearby? {
  var nearby = Nearby { sets: [0; 6] }
  for axis in 0..3 {
    nearby.sets[axis] = @tables[axis].limits.count_below(box.high[axis]) * @word_count
    nearby.sets[axis + 3] = @tables[axis + 3].limits.count_below(-box.low[axis]) * @word_count
  }

  for index in 0..@word_count {
    if @word(nearby, index) != 0 { return nearby }
  }

  none
}

inline fn Obstacles.word(self, nearby: Nearby, index: Int) -> u64 {
  var passed = u64.max_value()
  for side in 0..6 { passed &= @tables[side].sets[nearby.sets[side] + index] }
  passed
}

// Calls `test` on nearby blocks, largest first, until it returns true.
pub inline fn Obstacles.any(self, nearby: Nearby, test: fn(Bounds) -> Bool) -> Bool {
  for index in 0..@word_count {
    var left = @word(nearby, index)
    while left != 0 {
      if test(@bounds[64 * index + left.trailing_zeros()]) { return true }
      left &= left - 1
    }
  }

  false
}
