import system { FakeDisk }
import ./backup_server { RestoreApi }
import ./sample_data { noise }

shared type FakeServer { chunks: Map<Hash, List<u8>> = Map() }

FakeServer is RestoreApi {
  fn list_paths(self, _after: Str) -> RestoreApi.list_paths { panic("only chunks are asked for") }

  fn get_manifest(self, _path: Str) -> RestoreApi.get_manifest {
    panic("only chunks are asked for")
  }

  fn get_chunks(self, hashes: [Hash], _size: Size) -> RestoreApi.get_chunks {
    :bytes(hashes.flat_map(hash => @chunks[hash]))
  }
}

with RestoreApi = FakeServer {}, Fs, Disk, FileInfo, FileControl = FakeDisk.new()

fn file_with(contents: [u8]) -> io.File {
  io.save("file", contents)
  io.open("file")
}

fn backed_up(contents: [u8]) -> Manifest {
  file = file_with(contents)
  listed = manifest.describe(file, "a", 256)
  for chunk in listed.chunks { RestoreApi.chunks[chunk.hash] = chunk.read_from(file) }
  listed
}

// Returns the bytes fetched, if the draft comes out right.
fn assemble(listed: Manifest, sources: [io.File] = [], average: Average = 256) -> Size {
  var unfinished = draft.open(io.Folder.open_or_create("out"), listed, Hash.of("vault"))
  var client = Downloader.new()
  fetched = fill(edit unfinished, listed, sources, average, edit client)
  expect listed.matches(unfinished.file())
  fetched
}

fn asked_for() -> List<Hash> {
  RestoreApi.get_chunks.calls.flat_map(call => call.args.hashes)
}

test "a draft is filled with its file's chunks, in order" {
  listed = backed_up(noise(1, each(0, 1, 20_000)))
  expect assemble(listed) == listed.size
  expect asked_for() == listed.chunks.map(chunk => chunk.hash)
}

test "a chunk that repeats is fetched once, in the same batch or a later one" {
  part = noise(1, each(1000, 8000))
  listed = backed_up(concat([part, List.filled(5000, u8(0)), part]))
  expect assemble(listed) == RestoreApi.chunks.values().sum(bytes => bytes.size) < listed.size
  expect asked_for() == RestoreApi.chunks.keys()
}

test "what a source has isn't fetched, whether it has shifted or is cut another way" {
  contents = noise(1, 9000)
  listed = backed_up(contents)
  (source, fetched) = each(
    (concat([contents[..4000], "new", contents[4000..]]), 516),  // The chunk that it lands in.
    (contents + noise(2, 1000), 0),
    (copy contents[listed.chunks[1].offset..], listed.chunks[0].size),
    (noise(2, 9000), 9000),
  )

  expect assemble(listed, [file_with(source)]) == fetched
  expect asked_for().sum(hash => RestoreApi.chunks[hash].size) == fetched
}

test "a read error in a source, at any time, costs only the chunks near it" {
  contents = noise(1, 9000)
  listed = backed_up(contents)
  sources = [file_with(concat(["new", contents]))]
  var unfinished = draft.open(io.Folder.open_or_create("out"), listed, Hash.of("vault"))
  var client = Downloader.new()

  call = each("read_at_yielding, {each(1, 2)}", "read_at, {each(1..=30)}")
  faults = "error(Disk.{call}, failed(other))"
  fetched = simulate(replay: faults, () => fill(edit unfinished, listed, sources, 256, edit client))
  expect listed.matches(unfinished.file())
  expect fetched == asked_for().sum(hash => RestoreApi.chunks[hash].size) < 5000
}

// Replaces `size` bytes with `added` others.
data Edit { at: u16, size: u8, added: u8 }

test "any source and any chunk size give the right file" (edits: [Edit; 3], average: Average) {
  contents = concat([noise(1, 3000), List.filled(3000, u8(0)), noise(1, 3000)])
  listed = backed_up(contents)

  var source = copy contents
  for change in edits {
    at = Int(change.at) % source.size
    end = min(at + change.size, source.size)
    source = concat([source[..at], noise(at, change.added), source[end..]])
  }

  fetched = assemble(listed, [file_with(source)], average)
  expect fetched == Set.of(asked_for()).keys().sum(hash => RestoreApi.chunks[hash].size)
  expect fetched == asked_for().sum(hash => RestoreApi.chunks[hash].size)
}
