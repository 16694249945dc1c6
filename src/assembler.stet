// Fills a draft with a manifest's chunks, in order, and downloads only those that aren't at hand.
import io
import ./downloader { Downloader }
import ./draft { Draft }
import ./manifest { Chunk, Hash, Manifest }

// Returns how many bytes it downloaded.
pub fn fill(edit draft: Draft, listed: Manifest, edit downloader: Downloader) -> Size
    fails io.Error | downloader.Problem {
  var places = Map<Hash, Size>()  // Where the draft has each chunk.
  missing = without_repeats(listed.chunks)

  var batch = List<List<u8>>(), used = 0  // `batch` has the next of `missing`, last first.
  for chunk in listed.chunks {
    if places.get(chunk.hash) is some(offset) {
      draft.add(Chunk { ..chunk, offset }.read_from(draft.file()))
      continue
    }

    if batch.is_empty() {
      batch = downloader.get_batch(missing[used..])
      batch.reverse()
    }

    draft.add(batch.pop() else panic("a batch has at least one chunk"))
    places[chunk.hash] = chunk.offset
    used += 1
  }

  missing.sum(chunk => chunk.size)
}

fn without_repeats(chunks: [Chunk]) -> List<Chunk> {
  var found = List<Chunk>(), seen = Set<Hash>()
  for chunk in chunks {
    if seen.add(chunk.hash) { found.push(chunk) }
  }

  found
}
