// A set of small numbers, as a bit for each, which can say how many of them are below any one.

pub spec fn has(bits: [u64], key: Int) -> Bool {
  0 <= key and key / 64 < bits.size and has_bit(bits[key / 64], key % 64)
}

pub spec fn count(bits: [u64]) -> Int { bits.sum(word => word.count_ones()) }

// How many of the set's numbers are below `key`.
pub spec fn rank(bits: [u64], key: Int) -> Int {
  opaque
  if not has(bits, key) { return 0 }
  count(bits[..=key / 64]) - (bits[key / 64] >> (key % 64)).count_ones()
}

pub inline fn add(edit bits: [u64], key: Int) {
  claim every other: Int { has(bits, other) == (other == key or has(old bits, other)) }
  claim count(bits) == count(old bits) + Int(not has(old bits, key))

  bits[key >> 6] = with_bit(bits[key >> 6], key & 63)
}

pub inline fn with_bit(word: u64, at: Int) -> u64 {
  require 0 <= at < 64
  claim every other in 0..64 {
    has_bit(result, other) == (other == at or has_bit(word, other))
  }

  claim result.count_ones() == word.count_ones() + Int(not has_bit(word, at))

  word | (u64(1) << at)
}

// Sets `ends` to the count up to the end of each word, and returns the whole count.
pub inline fn count_up(bits: [u64], edit ends: [u32]) -> Int {
  claim result == count(bits) and are_ends(bits, ends)

  var total = 0
  for index, word in bits {
    total += word.count_ones()
    ends[index] = u32(total)
  }

  total
}

pub spec fn are_ends(bits: [u64], ends: [u32]) -> Bool {
  bits.size <= ends.size and every index in 0..bits.size { ends[index] == count(bits[..=index]) }
}

pub inline fn rank_of(bits: [u64], ends: [u32], key: Int) -> Int {
  proved require are_ends(bits, ends), has(bits, key)
  claim result == rank(bits, key)

  Int(ends[key >> 6]) - (bits[key >> 6] >> (key & 63)).count_ones()
}

pub proof fn rank_is_in_range(bits: [u64], key: Int) {
  require has(bits, key)
  claim 0 <= rank(bits, key) < count(bits)

  rank_is_in_its_word(bits, key)
}

pub proof fn ranks_keep_the_order(bits: [u64], low: Int, high: Int) {
  require has(bits, low), has(bits, high)
  claim if low < high { rank(bits, low) < rank(bits, high) }

  // Keys in different words are ranked by their words, and those in one word by its bits.
  rank_is_in_its_word(bits, low)
  rank_is_in_its_word(bits, high)
  if low < high and low / 64 == high / 64 {
    shifting_drops_bits(bits[low / 64], low % 64 + 1, high % 64)
  }

  shifting_drops_one(bits[low / 64], low % 64)
}

proof fn rank_is_in_its_word(bits: [u64], key: Int) {
  require has(bits, key)
  claim count(bits[..key / 64]) <= rank(bits, key) < count(bits[..=key / 64])

  shifting_drops_bits(bits[key / 64], 0, key % 64)
}

proof fn shifting_drops_one(word: u64, at: Int) {
  require 0 <= at < 64
  claim (word >> at).count_ones()
    == Int(has_bit(word, at)) + if at < 63 { (word >> (at + 1)).count_ones() } else { 0 }
}

proof fn shifting_drops_bits(word: u64, low: Int, high: Int) {
  require 0 <= low <= high < 64
  decreases high - low
  claim (word >> high).count_ones() <= (word >> low).count_ones()

  if low < high {
    shifting_drops_one(word, low)  // Each shift by one place drops a bit, or none.
    shifting_drops_bits(word, low + 1, high)
  }
}
