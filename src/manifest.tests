import system { FakeDisk }
import ./sample_data { noise }

with Fs, Disk, FileInfo, FileControl = FakeDisk.new()

fn file_with(contents: [u8]) -> io.File {
  io.save("file", contents)
  io.open("file")
}

test "joining a file's chunks gives back the file" {
  contents = noise(1, each(0, 1, 63, 64, 65, 1024, 1025, 300_000))
  file = file_with(contents)
  described = describe(file, "file", 256)

  expect described.size == contents.size
  expect described.chunks.flat_map(chunk => chunk.read_from(file)) == contents
}

test "the chunks don't depend on how the file is read in pieces" {
  contents = noise(2, 300_000)
  for chunk in describe(file_with(contents), "file", 256).chunks {
    expect chunk.size == chunker.first_chunk_size(contents[chunk.offset..], 256)
  }
}

test "a chunk that was overwritten or cut off isn't read" {
  file = file_with("abc")
  chunk = describe(file, "file", 256).chunks[0]
  expect chunk.read_from(file_with(each("abd", "ab"))) fails io.Error { reason: :changed, .. }
}

test "a manifest's JSON names each chunk by its SHA-256 in hex" {
  hash = "ba7816bf8f01cfea414140de5dae2223b00361a396177a9cb410ff61f20015ad"
  expect json.encode(describe(file_with("abc"), "a/b", 256))
    == `{"path":"a/b","size":3,"chunks":[{"hash":"` + hash + `","offset":0,"size":3}]}`
}

test "only 64 hex digits are read as a hash" {
  hash = Hash.of("abc")
  expect Hash.read("{hash}") == hash
  expect Hash.read(each("", "{hash}00", "{hash}"[2..], "g".repeat(64))) is none
}

test "a manifest matches its own file, and none that's longer, shorter or different" {
  contents = noise(1, 5000)
  listed = describe(file_with(contents), "file", 256)
  expect listed.matches(file_with(contents))

  var changed = copy contents
  changed[each(0, 2500, 4999)] +%= 1
  for other in [changed, contents + [0], copy contents[..4999], []] {
    expect not listed.matches(file_with(other))
  }
}

test "what a backup posts passes the check" {
  posted = describe(file_with(noise(1, each(0, 1, 5000))), "file", 256)
  expect json.decode<Unchecked>(json.encode(posted)).check() == posted
}

// Each place is a chunk's offset and size.
fn flaw_in(size: Int, places: [(Int, Int)]) -> Flaw? {
  chunks = places.map(place => UncheckedChunk { hash: Hash.of(""), offset: place.0, size: place.1 })
  _ = Unchecked { path: "file", size, chunks }.check() catch flaw { return flaw }
  none
}

test flaw_in {
  5, [(0, 2), (2, 3)]           => none
  5, []                         => some(:misplaced_chunk)
  -1, []                        => some(:misplaced_chunk)
  5, [(1, 4)]                   => some(:misplaced_chunk)
  5, [(-1, 6)]                  => some(:misplaced_chunk)
  5, [(0, 2), (3, 2)]           => some(:misplaced_chunk)
  5, [(0, 3), (2, 3)]           => some(:misplaced_chunk)
  5, [(2, 3), (0, 2)]           => some(:misplaced_chunk)
  5, [(0, 6)]                   => some(:misplaced_chunk)
  5, [(0, 6), (6, -1)]          => some(:misplaced_chunk)
  64 << 20, [(0, 64 << 20)]     => none
  67_108_865, [(0, 67_108_865)] => some(:oversized_chunk)
  1 << 62, [(0, 1 << 62)]       => some(:oversized_chunk)
}
