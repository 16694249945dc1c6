// A manifest lists a file's chunks. It holds none of their bytes, so a file of any size can be
// described first, and only the chunks that the server lacks are read again.
import codec
import io
import json { Json }
import sha256
import system
import ./chunker { Average }

// The SHA-256 hash that names a chunk. It's written in hex.
pub data Hash { digest: [u8; 32] }

pub Hash is Shown, FromText {
  fn text(self) -> Text { codec.hex(@digest) }

  fn read(text: Str) -> Hash? {
    bytes = try codec.from_hex(text)
    if bytes.size != 32 { return none }

    var digest: [u8; 32] = [0; 32]
    digest.copy_from(bytes)
    Hash { digest }
  }
}

pub fn Hash.of(bytes: [u8]) -> Hash { Hash { digest: sha256.sha256(bytes) } }

pub data Chunk { hash: Hash, offset: Size, size: Size }
pub data Manifest { path: Text, size: Size, chunks: List<Chunk> }
pub Manifest is Json

// A manifest as a server sends it, whose numbers may be anything.
pub data Unchecked { path: Text, size: Int, chunks: List<UncheckedChunk> }
pub data UncheckedChunk { hash: Hash, offset: Int, size: Int }
pub Unchecked is Json

// The chunks follow one another, with no gap or overlap, from the start of the file to `end`.
spec fn covers(chunks: [Chunk], end: Int) -> Bool {
  end == start_of(chunks, chunks.size)
    and every index, chunk in chunks { chunk.offset == start_of(chunks, index) }
}

spec fn start_of(chunks: [Chunk], index: Int) -> Int {
  if chunks.get(index - 1) is some(previous) { previous.offset + previous.size } else { 0 }
}

pub spec fn is_within_limits(chunks: [Chunk], average: Average) -> Bool {
  every index, chunk in chunks {
    0 < chunk.size <= average * 4 and (chunk.size >= average / 4 or index == chunks.size - 1)
  }
}

// Reads the whole file, and returns its manifest.
pub fn describe(file: io.File, path: Str, average: Average) -> Manifest fails io.Error {
  claim never uses files except [files.read]
  claim if succeeds { result.path == path and covers(result.chunks, result.size) }

  // The sizes are within the limits, even if the file changes while it's read.
  claim if succeeds { is_within_limits(result.chunks, average) }

  // The chunks reach the end of the file, and each is named by the hash of its part.
  claim every contents: List<u8> {
    if succeeds and io.holds(file.name, contents) { describes(result, contents, average) }
  }

  var input = file.reader(), chunks = List<Chunk>()
  while input.fill(chunker.max_size(average)) > 0 {
    invariant covers(chunks, input.position())
    invariant every chunk in chunks { average / 4 <= chunk.size <= average * 4 }
    invariant every contents: List<u8> {
      if io.holds(file.name, contents) {
        input.position() <= contents.size
          and every chunk in chunks { is_piece_of(chunk, contents, average) }
      }
    }

    size = chunker.first_chunk_size(input.buffered(), average)
    chunks.push(Chunk { hash: Hash.of(input.buffered()[..size]), offset: input.position(), size })
    input.skip(size)
    if size < chunker.min_size(average) { break }  // Only the end of the file cuts one this short.
  }

  Manifest { path, size: input.position(), chunks }
}

pub spec fn describes(listed: Manifest, contents: [u8], average: Average) -> Bool {
  listed.size == contents.size
    and covers(listed.chunks, contents.size)
    and every chunk in listed.chunks { is_piece_of(chunk, contents, average) }
}

// The chunk names the bytes at its place, and its size is within the limits.
spec fn is_piece_of(chunk: Chunk, contents: [u8], average: Average) -> Bool {
  end = chunk.offset + chunk.size
  end <= contents.size
    and chunk.hash == Hash.of(contents[chunk.offset..end])
    and 0 < chunk.size <= average * 4
    and (chunk.size >= average / 4 or end == contents.size)
}

// What `describes` is for: the parts that a manifest's hashes name, joined in order, are the file.
pub proof fn joining_gives_back_file(listed: Manifest, contents: [u8], average: Average) {
  require describes(listed, contents, average)
  claim every chunk in listed.chunks { chunk.hash == Hash.of(part_at(chunk, contents)) }
  claim listed.chunks.flat_map(chunk => part_at(chunk, contents)) == contents

  first_parts_join(listed.chunks, contents, listed.chunks.size)
}

proof fn first_parts_join(chunks: [Chunk], contents: [u8], count: Int) {
  require 0 <= count <= chunks.size, covers(chunks, contents.size)
  require every chunk in chunks { chunk.offset + chunk.size <= contents.size }
  claim chunks[..count].flat_map(chunk => part_at(chunk, contents))
    == contents[..start_of(chunks, count)]

  if count > 0 { first_parts_join(chunks, contents, count - 1) }
}

spec fn part_at(chunk: Chunk, contents: [u8]) -> [u8] {
  contents.slice(chunk.offset, chunk.offset + chunk.size) else []
}

// Reads a chunk's bytes again. Fails with `changed` if the file no longer has them there.
pub fn Chunk.read_from(self, file: io.File) -> List<u8> fails io.Error {
  claim if succeeds { Hash.of(result) == @hash }

  bytes = file.read_exact(@offset, @size) else fail file.error(:changed)
  if Hash.of(bytes) != @hash { fail file.error(:changed) }
  bytes
}

// Returns true if the file has the chunk's bytes at its offset.
pub fn Chunk.is_in(self, file: io.File) -> Bool fails io.Error {
  file.read_exact(@offset, @size) is some(bytes) and Hash.of(bytes) == @hash
}

// Returns true if the file is the one that the manifest lists, however that was cut.
pub fn Manifest.matches(self, file: io.File) -> Bool fails io.Error {
  claim never uses files except [files.read]
  claim every contents: List<u8> {
    if succeeds and io.holds(file.name, contents) {
      result == (@size == contents.size and every chunk in @chunks { is_part_of(chunk, contents) })
    }
  }

  if file.size() != @size { return false }
  for chunk in @chunks {
    if not chunk.is_in(file) { return false }
  }

  true
}

spec fn is_part_of(chunk: Chunk, contents: [u8]) -> Bool {
  part = part_at(chunk, contents)
  part.size == chunk.size and Hash.of(part) == chunk.hash
}

pub table Flaw    | message: LogLine {
  misplaced_chunk | "its manifest's chunks don't run from 0 to its size"
  oversized_chunk | "its manifest has a chunk that's larger than any backup makes"
}

pub fn Unchecked.check(self) -> Manifest fails Flaw {
  // Its chunks leave no byte of the file unaccounted for, and none is above 64 MiB.
  claim if succeeds { result.path == @path and result.size == @size }
  claim if succeeds { covers(result.chunks, result.size) }
  claim if succeeds {
    result.chunks.size == @chunks.size and every at, chunk in result.chunks {
      chunk.hash == @chunks[at].hash and chunk.size == @chunks[at].size and chunk.size <= 64 << 20
    }
  }

  var chunks = List<Chunk>(), end: Size = 0
  for chunk in @chunks {
    if chunk.offset != end or chunk.size < 0 { fail Flaw.misplaced_chunk }
    if chunk.size > chunker.largest_size() { fail Flaw.oversized_chunk }
    chunks.push(Chunk { hash: chunk.hash, offset: end, size: chunk.size })
    end += chunk.size
  }

  if end != @size { fail Flaw.misplaced_chunk }
  Manifest { path: @path, size: end, chunks }
}
