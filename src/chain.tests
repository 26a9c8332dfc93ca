import random

// Tries leaving out the first option, and taking it.
fn by_trying_all(options: [Pair]) -> Int {
  first = options.first() else return 0
  later = options[1..].filter(other => other.peak > first.peak and other.line > first.line)
  max(by_trying_all(options[1..]), 1 + by_trying_all(later))
}

test "the longest chain is the one that trying them all finds" (seed: u64) {
  var rng = random.new(seed), options = List<Pair>()
  density = rng.float()
  for peak in 0..5 {
    for line in reverse 0..5 {
      if rng.chance(density) { options.push(Pair { peak, line }) }
    }
  }

  expect longest(options) == by_trying_all(options)
}
