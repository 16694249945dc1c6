// Gets the list of files, their manifests and their chunks from the server. A reply that can't be
// right is tried again, as one that can't be read is.
import ./backup_server { Failure, RestoreApi, no_answer }
import ./manifest { Chunk, Hash, Unchecked }
import ./retry { BatchLimit, GaveUp }

// Returns every path that has a manifest, in byte order.
pub fn list_paths() -> List<Text> fails GaveUp {
  // It reads on until the server has no more, and drops no path on the way.
  claim if succeeds {
    last RestoreApi.list_paths(after) returned :paths(page)
      and page.is_empty()
      and after == (result.last() else "")
  }

  claim if succeeds {
    every list_page(_) returned page {
      every path in page { result.has(path) }
    }
  }

  var paths = List<Text>()
  loop {
    page = list_page(paths.last() else "")
    if page.is_empty() { return paths }
    paths.append(page)
  }
}

fn list_page(after: Str) -> List<Text> fails GaveUp {
  claim if succeeds {
    last RestoreApi.list_paths(asked) returned :paths(page) and asked == after and page == result
  }

  retry.keep_trying(() => match RestoreApi.list_paths(after) {
    :paths(page) if advances(page, after) => page
    :paths(_) => fail Failure.interrupted("the server's list doesn't advance")
    :failed(failure) => fail failure
    :timed_out | :canceled | :malformed => fail no_answer()
  })
}

fn advances(page: [Text], after: Str) -> Bool {
  every at, path in page {
    path > if at == 0 { after } else { page[at - 1] }
  }
}

pub fn get_manifest(path: Str) -> Unchecked fails GaveUp {
  claim if succeeds { result.path == path }

  retry.keep_trying(() => match RestoreApi.get_manifest(path) {
    :manifest(found) if found.path == path => found
    :manifest(_) => fail Failure.interrupted("the server sent another file's manifest")
    :failed(failure) => fail failure
    :timed_out | :canceled | :malformed => fail no_answer()
  })
}

pub unique type Downloader { batch_limit: BatchLimit }

pub fn Downloader.new() -> Downloader { Downloader { batch_limit: BatchLimit.new() } }

// Returns the bytes of the first few chunks, as many as one request brought.
pub fn Downloader.get_batch(edit self, wanted: [Chunk]) -> List<List<u8>> fails GaveUp {
  require not wanted.is_empty()

  retry.keep_trying(() => {
    batch = wanted.first_items(@batch_limit.size)
    parts = get_chunks(batch) catch failure {
      @batch_limit.note_failure(failure, batch.size)

      // That refusal may pass, now that the batch has been halved.
      if failure is :rejected(413) and batch.size > 1 { fail Failure.interrupted(failure.reason()) }
      fail failure
    }

    @batch_limit.note_success()
    parts
  })
}

fn get_chunks(batch: [Chunk]) -> List<List<u8>> fails Failure {
  match RestoreApi.get_chunks(batch.map(chunk => chunk.hash), batch.sum(chunk => chunk.size)) {
    :bytes(joined) =>
      split(joined, batch) else fail Failure.interrupted("the server sent a wrong chunk")
    :failed(failure) => fail failure
    :timed_out | :canceled | :malformed => fail no_answer()
  }
}

// Returns none unless `joined` is just those chunks, in order.
fn split(joined: [u8], chunks: [Chunk]) -> List<List<u8>>? {
  var parts = List<List<u8>>(), start = 0
  for chunk in chunks {
    part = try joined.slice(start, start + chunk.size)
    if Hash.of(part) != chunk.hash { return none }
    parts.push(copy part)
    start += chunk.size
  }

  if start == joined.size { parts } else { none }
}
