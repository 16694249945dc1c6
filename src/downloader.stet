// Gets the list of files, their manifests and their chunks from the server. A reply that can't be
// right is tried again, as one that can't be read is.
import ./backup_server { RestoreApi, BatchSize, Failure, max_batch_size, new_retries, no_answer }
import ./manifest { Chunk, Hash, Unchecked }

pub type Problem =
  | refused(Failure)      // It's no use trying again.
  | stuck(last: Failure)  // It has used up its tries.

pub fn Problem.reason(self) -> Text {
  match self {
    :refused(failure) | :stuck(failure) => failure.reason()
  }
}

// Returns every path that has a manifest, in byte order.
pub fn list_paths() -> List<Text> fails Problem {
  // It reads on until the server has no more, and drops no path on the way.
  claim if succeeds {
    last RestoreApi.list_paths(after) returned :paths(page)
      and page.is_empty()
      and after == (result.last() else "")
  }

  claim if succeeds {
    every list_page(_) returned page {
      every path in page { result.has(path) }
    }
  }

  var paths = List<Text>()
  loop {
    page = list_page(paths.last() else "")
    if page.is_empty() { return paths }
    paths.append(page)
  }
}

fn list_page(after: Str) -> List<Text> fails Problem {
  claim if succeeds {
    last RestoreApi.list_paths(asked) returned :paths(page) and asked == after and page == result
  }

  var retries = new_retries()
  loop {
    failure: Failure = match RestoreApi.list_paths(after) {
      :paths(page) if advances(page, after) => return page
      :paths(_) => :interrupted("the server's list doesn't advance")
      :failed(reason) => reason
      :timed_out | :canceled | :malformed => no_answer()
    }

    if not failure.is_temporary() { fail Problem.refused(failure) }
    if not retries.wait() { fail Problem.stuck(failure) }
  }
}

fn advances(page: [Text], after: Str) -> Bool {
  every at, path in page {
    path > if at == 0 { after } else { page[at - 1] }
  }
}

pub fn get_manifest(path: Str) -> Unchecked fails Problem {
  claim if succeeds { result.path == path }

  var retries = new_retries()
  loop {
    failure: Failure = match RestoreApi.get_manifest(path) {
      :manifest(found) if found.path == path => return found
      :manifest(_) => :interrupted("the server sent another file's manifest")
      :failed(reason) => reason
      :timed_out | :canceled | :malformed => no_answer()
    }

    if not failure.is_temporary() { fail Problem.refused(failure) }
    if not retries.wait() { fail Problem.stuck(failure) }
  }
}

pub unique type Downloader { batch_size: BatchSize = max_batch_size }

pub fn Downloader.new() -> Downloader { Downloader {} }

// Returns the bytes of the first few chunks, as many as one request brought. Batches shrink after a
// failure and slowly grow back, so that a link that breaks after every few chunks makes progress.
pub fn Downloader.get_batch(edit self, wanted: [Chunk]) -> List<List<u8>> fails Problem {
  require not wanted.is_empty()

  var retries = new_retries()
  loop {
    batch = wanted.first_items(@batch_size)
    size = batch.sum(chunk => chunk.size)
    failure: Failure = match RestoreApi.get_chunks(batch.map(chunk => chunk.hash), size) {
      :bytes(joined) => if split(joined, batch) is some(parts) {
        @batch_size = min(@batch_size + 1, max_batch_size)
        return parts
      } else {
        :interrupted("the server sent a wrong chunk")
      }
      :failed(reason) => reason
      :timed_out | :canceled | :malformed => no_answer()
    }

    is_too_large = failure is :rejected(413) and batch.size > 1
    if not (failure.is_temporary() or is_too_large) { fail Problem.refused(failure) }
    if failure is not :busy { @batch_size = max(batch.size / 2, 1) }
    if not retries.wait() { fail Problem.stuck(failure) }
  }
}

// Returns none unless `joined` is just those chunks, in order.
fn split(joined: [u8], chunks: [Chunk]) -> List<List<u8>>? {
  var parts = List<List<u8>>(), start = 0
  for chunk in chunks {
    part = try joined.slice(start, start + chunk.size)
    if Hash.of(part) != chunk.hash { return none }
    parts.push(copy part)
    start += chunk.size
  }

  if start == joined.size { parts } else { none }
}
