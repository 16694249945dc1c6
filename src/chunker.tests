import ./sample_data { noise }

fn split(bytes: [u8], average: Average) -> List<List<u8>> {
  var chunks = List<List<u8>>(), at = 0
  while at < bytes.size {
    size = first_chunk_size(bytes[at..], average)
    chunks.push(copy bytes[at..at + size])
    at += size
  }

  chunks
}

test "every chunk but the last is within the limits" (seed: u16, size: u16) {
  chunks = split(noise(seed, size), 256)
  for at, chunk in chunks {
    expect chunk.size <= 1024 and (chunk.size >= 64 or at == chunks.size - 1)
  }
}

test "bytes with no boundary are cut at the maximum" {
  expect split(List.filled(2500, u8(0)), 256).map(chunk => chunk.size) == [1024, 1024, 452]
}

test "chunks are close to the average size" {
  count = split(noise(1, 500_000), 1000).size
  expect 450 <= count <= 550
}

// The claims share `threshold` with the code, so they'd still hold if it changed. Users would then
// upload again what the server already has.
test "boundaries stay where earlier releases put them" {
  expect split(noise(1, 500_000), 256).size == 1913
}

test "an insertion changes only the chunks near it" {
  original = noise(2, 50_000)
  at = each(0, 1, 777, 25_000, 49_999, 50_000)
  edited = concat([original[..at], noise(3, each(1, 100)), original[at..]])

  known = Set.of(split(original, 256))
  expect 1 <= split(edited, 256).count(chunk => not known.has(chunk)) <= 3
}
