// Arithmetic that gives a test's or a benchmark's steps something to do.

// A hash of two numbers.
pub fn mix(a: u64, b: u64) -> u64 {
  mixed = (a ^ b.rotate_left(23) ^ 1) *% 0x9e37_79b9_7f4a_7c15
  mixed ^ (mixed >> 29)
}

// Takes about 2.5 ns for each round. Use what it returns, or the rounds may be left out.
pub fn churn(seed: u64, rounds: Int) -> u64 {
  var hash = seed
  for _ in 0..rounds { hash = mix(hash, 5) }
  hash
}
