// Where random numbers come from.
import random { Rng }
import xxh

// Each use has its own generator, which depends on the seed and on names alone. Don't share one, or
// derive one from a position: adding a table would then change the rows of others.
pub fn stream(seed: u64, table: Str, purpose: Str) -> Rng {
  random.new(xxh.xxh64("{table}.{purpose}", seed))
}
