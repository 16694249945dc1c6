// A Gear hash of the last 64 bytes. Each byte adds its own weight to the hash, and each later byte
// shifts that weight left by one bit. After 64 shifts it's gone, so nothing has to be subtracted
// when a byte leaves the window.

pub const window_size = 64

// Changing these moves every chunk's boundaries, so that each user would upload everything again.
const weights: [u64; 256] = make_weights()

fn make_weights() -> [u64; 256] {
  var made: [u64; 256] = [0; 256]
  for byte in 0..256 { made[byte] = split_mix(u64(byte) + 1) }
  made
}

// Returns the nth number of the SplitMix64 generator, from a seed of 0.
fn split_mix(n: u64) -> u64 {
  var mixed = n *% 0x9e37_79b9_7f4a_7c15
  mixed = (mixed ^ (mixed >> 30)) *% 0xbf58_476d_1ce4_e5b9
  mixed = (mixed ^ (mixed >> 27)) *% 0x94d0_49bb_1331_11eb
  mixed ^ (mixed >> 31)
}

// The hash computed directly: the sum of the bytes' weights, each shifted by the number of bytes
// that follow it.
pub spec fn direct_hash(window: [u8]) -> u64 { weighted_sum(window, 0) }

// What `bytes` add to a hash, when `following` more bytes come after them.
spec fn weighted_sum(bytes: [u8], following: Int) -> u64 {
  last = bytes.last() else return 0
  shifted(weights[last], following) +% weighted_sum(bytes[..bytes.size - 1], following + 1)
}

spec fn shifted(weight: u64, bits: Int) -> u64 {
  if 0 <= bits < 64 { weight <<% bits } else { 0 }
}

// Returns the hash of the window that ends with `byte`, given that of the window one byte earlier.
pub fn roll(hash: u64, byte: u8) -> u64 { (hash <<% 1) +% weights[byte] }

// Returns the hash of a window that nothing has been rolled up to.
pub fn start(window: [u8]) -> u64 {
  claim result == direct_hash(window)

  var hash: u64 = 0
  for at, byte in window {
    proof one_more_shift(window[..at], 0)
    hash = roll(hash, byte)
  }

  hash
}

// Rolling a window's hash by one byte gives the direct hash of the next window.
pub proof fn rolling_matches_direct(window: [u8], byte: u8) {
  require window.size == window_size
  claim roll(direct_hash(window), byte) == direct_hash(window[1..] + [byte])

  one_more_shift(window, 0)
  first_byte_drops_out(window, 1)
}

proof fn one_more_shift(bytes: [u8], following: Int) {
  require following >= 0
  claim weighted_sum(bytes, following) <<% 1 == weighted_sum(bytes, following + 1)

  if bytes.size > 0 { one_more_shift(bytes[..bytes.size - 1], following + 1) }
}

proof fn first_byte_drops_out(bytes: [u8], following: Int) {
  require bytes.size > 0, bytes.size + following > window_size
  claim weighted_sum(bytes, following) == weighted_sum(bytes[1..], following)

  if bytes.size > 1 { first_byte_drops_out(bytes[..bytes.size - 1], following + 1) }
}
