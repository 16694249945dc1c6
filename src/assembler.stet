// Fills a draft with a manifest's chunks, in order, and downloads only those that aren't at hand.
// One that gives a read error isn't at hand.
import io
import ./chunker { Average }
import ./disk
import ./downloader { Downloader }
import ./draft { Draft }
import ./manifest { Chunk, Hash, Manifest }
import ./retry { GaveUp }

// Where a chunk can be read.
type Place = in_draft(offset: Size) | in_source(index: Size, offset: Size)

// `sources` are files that may have some of the chunks, and `average` is how to cut them. Returns
// how many bytes it downloaded.
pub fn fill(
  edit draft: Draft,
  listed: Manifest,
  sources: [io.File],
  average: Average,
  edit downloader: Downloader,
) -> Size fails io.Error | GaveUp {
  wanted = listed.chunks[draft.chunks_kept..]
  var places = find_in(sources, wanted, average)
  for chunk in listed.chunks[..draft.chunks_kept] { places[chunk.hash] = :in_draft(chunk.offset) }
  missing = without_repeats(wanted.filter(chunk => not places.has(chunk.hash)))

  var batch = List<List<u8>>(), used = 0  // `batch` has the next of `missing`, last first.
  var fetched = missing.sum(chunk => chunk.size)
  for chunk in wanted {
    bytes = match places.get(chunk.hash) {
      some(:in_draft(offset)) => Chunk { ..chunk, offset }.read_from(draft.file())
      some(:in_source(index, offset)) => {
        // A failing sector may be read once, and not again.
        found = Chunk { ..chunk, offset }
        found.read_from(sources[index]) catch io.Error { reason: disk.read_error, .. } {
          fetched += chunk.size
          fetch([chunk], edit draft, edit downloader)[0]
        }
      }
      none => {
        if batch.is_empty() {
          batch = fetch(missing[used..], edit draft, edit downloader)
          batch.reverse()
        }

        used += 1
        batch.pop() else panic("a batch has at least one chunk")
      }
    }

    draft.add(bytes)
    places[chunk.hash] = :in_draft(chunk.offset)
  }

  fetched
}

fn fetch(wanted: [Chunk], edit draft: Draft, edit downloader: Downloader) -> List<List<u8>> {
  draft.sync()  // So even a power cut costs only the batch that's under way.
  downloader.get_batch(wanted)
}

fn find_in(sources: [io.File], wanted: [Chunk], average: Average) -> Map<Hash, Place> {
  var places = Map<Hash, Place>()
  for index, source in sources {
    for chunk in readable_chunks(source, average) {
      places[chunk.hash] = :in_source(index, chunk.offset)
    }

    // A chunk that hasn't moved may be cut another way, as a file's last is once the file has
    // grown.
    for chunk in wanted {
      if places.has(chunk.hash) { continue }
      is_there = chunk.is_in(source) catch io.Error { reason: disk.read_error, .. } { false }
      if is_there { places[chunk.hash] = :in_source(index, chunk.offset) }
    }
  }

  places
}

// Cuts a file as a backup does. After a read error it starts again further on, where its cuts soon
// fall in step with the backup's.
fn readable_chunks(file: io.File, average: Average) -> List<Chunk> {
  var chunks = List<Chunk>(), offset: Size = 0
  end = file.size()
  while offset < end {
    {
      var input = file.reader(at: offset)
      while input.fill(chunker.max_size(average)) > 0 {
        size = chunker.first_chunk_size(input.buffered(), average)
        chunks.push(Chunk { hash: Hash.of(input.buffered()[..size]), offset, size })
        input.skip(size)
        offset += size
      }

      break
    } catch io.Error { reason: disk.read_error, .. } {
      offset += chunker.max_size(average)
    }
  }

  chunks
}

fn without_repeats(chunks: [Chunk]) -> List<Chunk> {
  var found = List<Chunk>(), seen = Set<Hash>()
  for chunk in chunks {
    if seen.add(chunk.hash) { found.push(chunk) }
  }

  found
}
