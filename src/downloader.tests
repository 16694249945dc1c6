shared type FakeServer {
  largest_batch: Int = 16,  // The link breaks during a larger one.
}

const stored_paths: List<Text> = ["a", "a.b", "a/b", "z", "é"]

// Chunk n holds the text of n.
fn chunks(count: Size) -> List<Chunk> {
  List.filled_by(count, n => Chunk { hash: Hash.of("{n}"), offset: 0, size: "{n}".size })
}

FakeServer is RestoreApi {
  fn list_paths(self, after: Str) -> RestoreApi.list_paths {
    :paths(copy stored_paths.filter(path => path > after).first_items(2))
  }

  fn get_manifest(self, path: Str) -> RestoreApi.get_manifest { :manifest(empty_file(path)) }

  fn get_chunks(self, hashes: [Hash], _size: Size) -> RestoreApi.get_chunks {
    if hashes.size > @largest_batch { return :failed(broken()) }

    var joined = List<u8>()
    for hash in hashes {
      n = chunks(100).find_where(chunk => chunk.hash == hash) else return :failed(:rejected(404))
      joined.extend("{n}")
    }

    :bytes(joined)
  }
}

with RestoreApi = FakeServer {}

fn empty_file(path: Str) -> Unchecked { Unchecked { path, size: 0, chunks: [] } }
fn broken() -> Failure { :interrupted("the link broke") }

fn get_all(count: Size) {
  var downloader = Downloader.new(), parts = List<List<u8>>()
  while parts.size < count {
    parts.append(downloader.get_batch(chunks(count)[parts.size..]))
  }

  expect parts == List.filled_by(count, n => copy "{n}".bytes)
}

fn batch_sizes() -> List<Int> {
  RestoreApi.get_chunks.calls.map(call => Int(call.args.hashes.size))
}

test "the list is read a page at a time, until one is empty" {
  expect list_paths() == stored_paths
  expect RestoreApi.list_paths.calls.map(call => copy call.args.after) == ["", "a.b", "z", "é"]
}

test "a page that doesn't advance is asked for again" {
  RestoreApi.list_paths.answer_next(:paths(["a", "a.b"]))
  page: List<Text> = each(["a.b"], ["a", "z"], ["z", "z"], ["z", "a/b"], [""])
  RestoreApi.list_paths.answer_next(:paths(page))
  expect list_paths() == stored_paths
}

test "another path's manifest is asked for again" {
  RestoreApi.get_manifest.answer_next(:manifest(empty_file("b")))
  expect get_manifest("a") == empty_file("a")
}

test "a page, a manifest and a batch each have ten tries" {
  failure = each(broken(), :busy)
  for _ in 0..19 {
    RestoreApi.list_paths.answer_next(:failed(failure))
    RestoreApi.get_manifest.answer_next(:failed(failure))
    RestoreApi.get_chunks.answer_next(:failed(failure))
  }

  expect list_paths() fails GaveUp.stuck(failure) and RestoreApi.list_paths.calls.size == 10
  expect get_manifest("a") fails GaveUp.stuck(failure) and RestoreApi.get_manifest.calls.size == 10
  expect get_all(20) fails GaveUp.stuck(failure) and RestoreApi.get_chunks.calls.size == 10
  expect list_paths() succeeds and get_manifest("a") succeeds and get_all(20) succeeds
}

test "a refusal isn't tried again" {
  refusal: Failure = each(:rejected(each(401, 404, 413)), :unusable("a bad certificate"))
  RestoreApi.list_paths.answer_next(:failed(refusal))
  RestoreApi.get_manifest.answer_next(:failed(refusal))
  RestoreApi.get_chunks.answer_next(:failed(refusal))

  expect list_paths() fails GaveUp.refused(refusal)
  expect get_manifest("a") fails GaveUp.refused(refusal)
  expect get_all(1) fails GaveUp.refused(refusal)
}

test "chunks come sixteen at a time" {
  get_all(40)
  expect batch_sizes() == [16, 16, 8]
}

test "chunks that are wrong, out of order, cut short or too long are asked for again" {
  RestoreApi.get_chunks.answer_next(:bytes(copy each("013", "021", "01", "", "0123").bytes))
  get_all(3)
  expect batch_sizes() == [3, 1, 2]
}

test "a batch that breaks or is too large is halved, and batches then grow back" {
  RestoreApi.get_chunks.answer_next(each(:failed(broken()), :failed(:rejected(413)), :timed_out))
  get_all(27)
  expect batch_sizes() == [16, 8, 9, 10]
}

test "a lost chunk doesn't make the next file's batches smaller" {
  var downloader = Downloader.new()
  RestoreApi.get_chunks.answer_next(:failed(:rejected(404)))
  expect downloader.get_batch(chunks(16)) fails GaveUp.refused(_)
  expect downloader.get_batch(chunks(16)).size == 16
}

test "a busy server is asked for the same batch later" {
  RestoreApi.get_chunks.answer_next(:failed(:busy))
  get_all(16)
  expect batch_sizes() == [16, 16]
}

test "a link that breaks during any batch of two still brings every chunk" {
  RestoreApi.largest_batch = 1
  get_all(40)
  expect batch_sizes()[..7] == [16, 8, 4, 2, 1, 2, 1]
}
