import random

test "dice give the library's numbers" (seed: Int) {
  var dice = Dice.new(seed), rng = random.new(seed)
  for _ in 0..40 { expect fraction(dice.roll()) == rng.float() }
}
