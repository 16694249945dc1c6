// Decides where chunks end. A boundary depends only on the window of bytes just before it, so the
// boundaries after an insertion move along with the bytes, and those chunks stay the same.
import ./rolling_hash { direct_hash, window_size }

const max_average = 16 << 20

// The size that chunks aim for, in bytes. The smallest chunk has to hold a whole window.
pub type Average = Int where 4 * window_size <= it <= max_average

pub fn min_size(average: Average) -> Size { average / 4 }
pub fn max_size(average: Average) -> Size { average * 4 }

// No backup makes a larger chunk, whatever its average.
pub fn largest_size() -> Size { max_size(max_average) }

// A window whose hash is below this ends a chunk. That tests the hash's high bits, which are the
// only ones that depend on the whole window.
fn threshold(average: Average) -> u64 { u64.max_value() / u64(average - min_size(average)) }

pub spec fn is_boundary(bytes: [u8], at: Int, average: Average) -> Bool {
  window_size <= at <= bytes.size and direct_hash(bytes[at - window_size..at]) < threshold(average)
}

// Returns the size of the chunk that `bytes` starts with. Pass at least `max_size` bytes, or else
// all that's left of the file.
pub fn first_chunk_size(bytes: [u8], average: Average) -> Size {
  claim result <= bytes.size and result <= average * 4
  claim result >= average / 4 or result == bytes.size

  // It ends at the first boundary that those limits allow, whatever came before that window.
  claim is_boundary(bytes, result, average) or result == average * 4 or result == bytes.size
  claim every at in average / 4..result { not is_boundary(bytes, at, average) }

  shortest = min_size(average)
  if bytes.size <= shortest { return bytes.size }

  longest = min(bytes.size, max_size(average))
  limit = threshold(average)
  var hash = rolling_hash.start(bytes[shortest - window_size..shortest])
  for end in shortest..longest {
    // The rolled hash is the direct hash of the window that ends here.
    invariant hash == direct_hash(bytes[end - window_size..end])

    if hash < limit { return end }
    proof rolling_hash.rolling_matches_direct(bytes[end - window_size..end], bytes[end])
    hash = rolling_hash.roll(hash, bytes[end])
  }

  longest
}
