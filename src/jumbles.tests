// What the tests that put words together at random have in common.
import random

pub fn pick<T: Copy>(edit rng: random.Rng, choices: [T]) -> T {
  rng.choice(choices) else panic("there's something to pick")
}
