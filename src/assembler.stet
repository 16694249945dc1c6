// Fills a draft with a manifest's chunks, in order, and downloads only those that aren't at hand.
import io
import ./chunker { Average }
import ./downloader { Downloader }
import ./draft { Draft }
import ./manifest { Chunk, Hash, Manifest }

// Where a chunk can be read.
type Place = in_draft(offset: Size) | in_source(index: Size, offset: Size)

// `sources` are files that may have some of the chunks, and `average` is how to cut them. Returns
// how many bytes it downloaded.
pub fn fill(
  edit draft: Draft,
  listed: Manifest,
  sources: [io.File],
  average: Average,
  edit downloader: Downloader,
) -> Size fails io.Error | downloader.Problem {
  wanted = listed.chunks[draft.chunks_kept..]
  var places = find_in(sources, wanted, average)
  for chunk in listed.chunks[..draft.chunks_kept] { places[chunk.hash] = :in_draft(chunk.offset) }
  missing = without_repeats(wanted.filter(chunk => not places.has(chunk.hash)))

  var batch = List<List<u8>>(), used = 0  // `batch` has the next of `missing`, last first.
  for chunk in wanted {
    bytes = match places.get(chunk.hash) {
      some(:in_draft(offset)) => Chunk { ..chunk, offset }.read_from(draft.file())
      some(:in_source(index, offset)) => Chunk { ..chunk, offset }.read_from(sources[index])
      none => {
        if batch.is_empty() {
          draft.sync()  // So even a power cut costs only the batch that's under way.
          batch = downloader.get_batch(missing[used..])
          batch.reverse()
        }

        used += 1
        batch.pop() else panic("a batch has at least one chunk")
      }
    }

    draft.add(bytes)
    places[chunk.hash] = :in_draft(chunk.offset)
  }

  missing.sum(chunk => chunk.size)
}

fn find_in(sources: [io.File], wanted: [Chunk], average: Average) -> Map<Hash, Place> {
  var places = Map<Hash, Place>()
  for index, source in sources {
    for chunk in manifest.describe(source, "", average).chunks {
      places[chunk.hash] = :in_source(index, chunk.offset)
    }

    // A chunk that hasn't moved may be cut another way, as a file's last is once the file has
    // grown.
    for chunk in wanted {
      if not places.has(chunk.hash) and chunk.is_in(source) {
        places[chunk.hash] = :in_source(index, chunk.offset)
      }
    }
  }

  places
}

fn without_repeats(chunks: [Chunk]) -> List<Chunk> {
  var found = List<Chunk>(), seen = Set<Hash>()
  for chunk in chunks {
    if seen.add(chunk.hash) { found.push(chunk) }
  }

  found
}
