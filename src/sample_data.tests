import random

// Returns bytes that look random, and are the same for the same seed.
pub fn noise(seed: Int, size: Size) -> List<u8> {
  var generator = random.new(seed)
  generator.bytes(size)
}
