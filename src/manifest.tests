import system { FakeDisk }
import ./sample_data { noise }

with Fs, Disk, FileInfo, FileControl = FakeDisk.new()

fn file_with(contents: [u8]) -> io.File {
  io.save("file", contents)
  io.open("file")
}

test "joining a file's chunks gives back the file" {
  contents = noise(1, each(0, 1, 63, 64, 65, 1024, 1025, 300_000))
  file = file_with(contents)
  described = describe(file, "file", 256)

  expect described.size == contents.size
  expect described.chunks.flat_map(chunk => chunk.read_from(file)) == contents
}

test "the chunks don't depend on how the file is read in pieces" {
  contents = noise(2, 300_000)
  for chunk in describe(file_with(contents), "file", 256).chunks {
    expect chunk.size == chunker.first_chunk_size(contents[chunk.offset..], 256)
  }
}

test "a chunk that was overwritten or cut off isn't read" {
  file = file_with("abc")
  chunk = describe(file, "file", 256).chunks[0]
  expect chunk.read_from(file_with(each("abd", "ab"))) fails io.Error { reason: :changed, .. }
}

test "a manifest's JSON names each chunk by its SHA-256 in hex" {
  hash = "ba7816bf8f01cfea414140de5dae2223b00361a396177a9cb410ff61f20015ad"
  expect json.encode(describe(file_with("abc"), "a/b", 256))
    == `{"path":"a/b","size":3,"chunks":[{"hash":"` + hash + `","offset":0,"size":3}]}`
}

test "only 64 hex digits are read as a hash" {
  hash = Hash.of("abc")
  expect Hash.read("{hash}") == hash
  expect Hash.read(each("", "{hash}00", "{hash}"[2..], "g".repeat(64))) is none
}
