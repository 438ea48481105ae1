// The same random numbers as `random.Rng.float` gives, many at a time.
//
// The generator is xoshiro256**, seeded by SplitMix64 (prng.di.unimi.it). Its state has to move on
// one draw at a time, but the rest of the work can be done side by side.

pub type Dice { a: u64, b: u64, c: u64, d: u64 }

pub inline fn Dice.new(seed: Int) -> Dice {
  start = u64.wrap(seed)
  Dice {
    a: split_mix(start, 1),
    b: split_mix(start, 2),
    c: split_mix(start, 3),
    d: split_mix(start, 4),
  }
}

inline fn split_mix(seed: u64, count: u64) -> u64 {
  var mixed = seed +% count *% 0x9e37_79b9_7f4a_7c15
  mixed = (mixed ^ (mixed >> 30)) *% 0xbf58_476d_1ce4_e5b9
  mixed = (mixed ^ (mixed >> 27)) *% 0x94d0_49bb_1331_11eb
  mixed ^ (mixed >> 31)
}

// Makes one draw, which `fraction` turns into a number.
pub inline fn Dice.roll(edit self) -> u64 {
  Dice { a, b, c, d } = copy self
  (mixed_c, mixed_d) = (c ^ a, d ^ b)
  self = Dice {
    a: a ^ mixed_d,
    b: b ^ mixed_c,
    c: mixed_c ^ (b <<% 17),
    d: mixed_d.rotate_left(45),
  }

  b
}

// Returns a number that's at least 0 and less than 1.
pub inline fn fraction(roll: u64) -> F64 {
  F64(Int(((roll *% 5).rotate_left(7) *% 9) >> 11)) * (1.0 / 9_007_199_254_740_992.0)
}
