// Made-up launches, for the tests of several modules.
import random

pub const page: u64 = 0x1000

// Addresses as Linux chooses them: `bits` random bits, in steps of `step`, above `base`.
pub fn random_addresses(
  seed: Int,
  count: Int,
  bits: Int = 28,
  base: u64 = 0x5555_5555_4000,
  step: u64 = page,
) -> List<u64> {
  var rng = random.new(seed)
  List.filled_by(count, _ => base + u64(rng.below(1 << bits)) * step)
}
