// Ways to draw a value, for the tests that take a seed.
import random { Rng }

pub fn pick<T: Copy>(edit rng: Rng, choices: [T]) -> T { choices[rng.below(choices.size)] }

// Returns a number from `low` up to a limit that's drawn too, so that it's often `low` or near it.
pub fn draw(edit rng: Rng, low: Int, limits: [Int]) -> Int {
  limit = pick(edit rng, limits)
  low + rng.below(limit - low + 1)
}
