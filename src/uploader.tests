import sim
import system { FakeDisk }
import ./sample_data { noise }

// This takes any manifest, so that it's the tests that notice one that comes too early.
shared type FakeServer {
  chunks: Map<Hash, List<u8>> = Map(),
  manifests: Map<Text, Manifest> = Map(),
  largest_batch: Int = 16,  // The link breaks during a larger one.
}

FakeServer is BackupApi {
  fn find_held(self, hashes: [Hash]) -> BackupApi.find_held {
    if sim.should_fail("query") { return :failed(:busy) }
    :held(hashes.filter(hash => @chunks.has(hash)))
  }

  fn upload(edit self, batch: [Upload]) -> BackupApi.upload {
    if batch.size > @largest_batch or sim.should_fail("upload") { return :failed(broken()) }
    for upload in batch { @chunks[upload.hash] = upload.bytes }
    :stored(batch.map(upload => upload.hash))
  }

  fn post_manifest(edit self, posted: Manifest) -> BackupApi.post_manifest {
    if sim.should_fail("manifest") { return :failed(broken()) }
    @manifests[posted.path] = posted
    :saved
  }
}

fn broken() -> Failure { :interrupted("the link broke") }

with BackupApi = FakeServer {}, Fs, Disk, FileInfo, FileControl = FakeDisk.new()

fn described(contents: [u8]) -> Manifest {
  io.save("file", contents)
  manifest.describe(io.open("file"), "file", 256)
}

// Backs up the file as a new run would.
fn run(listed: Manifest) -> Totals {
  var uploader = Uploader.new(journal.open("journal"))
  uploader.back_up(io.open("file"), listed)
  uploader.count(listed)
}

fn restored() -> List<u8> {
  BackupApi.manifests["file"].chunks.flat_map(chunk => BackupApi.chunks[chunk.hash])
}

fn was_confirmed(hash: Hash) -> Bool {
  (any BackupApi.find_held returned :held(held) { held.has(hash) })
    or (any BackupApi.upload returned :stored(stored) { stored.has(hash) })
}

fn expect_calls_in_order() {
  expect before BackupApi.post_manifest(posted) {
    posted.chunks.all(chunk => was_confirmed(chunk.hash))
  }

  expect before BackupApi.upload(batch) { batch.all(upload => not was_confirmed(upload.hash)) }
}

test "a manifest is posted after its chunks, and gives back the file" {
  contents = noise(1, each(0, 1, 5000, 80_000))
  expect run(described(contents)) == Totals { transferred: contents.size }

  expect restored() == contents
  expect BackupApi.upload.calls.all(call => 1 <= call.args.batch.size <= 16)
  expect BackupApi.find_held.calls.all(call => 1 <= call.args.hashes.size <= 256)
  expect_calls_in_order()
}

test "a chunk that's repeated is sent once" {
  expect run(described(List.filled(10 * 1024, u8(0))))
    == Totals { transferred: 1024, skipped: 9 * 1024 }
  expect BackupApi.upload.calls.map(call => call.args.batch.size) == [1]
  expect restored() == List.filled(10 * 1024, u8(0))
}

test "the server isn't even asked about what the journal has" {
  listed = described(noise(1, 1000))
  _ = run(listed)
  expect run(listed) == Totals { skipped: 1000 }
  expect BackupApi.find_held.calls.size == 1 and BackupApi.upload.calls.size == 1
}

test "without its journal, a run learns what the server has" {
  listed = described(noise(1, 1000))
  _ = run(listed)
  io.remove("journal")
  expect run(listed) == Totals { skipped: 1000 }
  expect BackupApi.upload.calls.size == 1
  expect journal.open("journal").confirmed == Set.of(BackupApi.chunks.keys())
}

test "a reply confirms only what was asked about" {
  stray = Hash.of("stray")
  BackupApi.find_held.answer_next(:held([stray]))
  BackupApi.upload.answer_next(:stored([Hash.of("abc"), stray]))
  _ = run(described("abc"))
  expect journal.open("journal").confirmed == Set.of([Hash.of("abc")])
}

test "a file that changes under the run gets no manifest" {
  listed = described("abc")
  io.save("file", "abd")
  expect run(listed) fails Problem.file_unreadable(_)
  expect BackupApi.upload never called and BackupApi.post_manifest never called
}

fn batch_sizes() -> List<Int> {
  BackupApi.upload.calls.map(call => Int(call.args.batch.size))
}

test "after a lost reply, chunks that arrived aren't sent again" {
  listed = described("abc")
  BackupApi.chunks[Hash.of("abc")] = copy "abc".bytes
  BackupApi.find_held.answer_next(:held([]))
  BackupApi.upload.answer_next(:failed(broken()))
  expect run(listed) == Totals { transferred: 3 }
  expect BackupApi.upload.calls.size == 1 and restored() == "abc".bytes
}

test "only the chunks that the server left out are sent again" {
  listed = described(noise(1, 1000))
  BackupApi.upload.answer_next(:stored(listed.chunks[1..].map(chunk => chunk.hash)))
  expect run(listed) == Totals { transferred: 1000 }
  expect batch_sizes() == [listed.chunks.size, 1]
  expect_calls_in_order()
}

test "a link that breaks during any batch of two still gets the file there" {
  contents = noise(1, 10_000)
  BackupApi.largest_batch = 1
  _ = run(described(contents))
  expect restored() == contents and batch_sizes()[..5] == [16, 8, 4, 2, 1]
}

test "a batch that's too large is halved, and batches then grow back" {
  BackupApi.upload.answer_next(:failed(:rejected(413)))
  _ = run(described(noise(1, 20_000)))
  expect batch_sizes()[..4] == [16, 8, 9, 10]
}

test "a 413 isn't tried again if there's no batch to halve" {
  listed = described(noise(1, 10_000))
  BackupApi.find_held.answer_next(:failed(:rejected(413)))
  expect run(listed) fails Problem.chunks_failed(:rejected(413))
  expect BackupApi.find_held.calls.size == 1

  for _ in 0..5 { BackupApi.upload.answer_next(:failed(:rejected(413))) }
  size = listed.chunks[0].size
  expect run(listed) fails Problem.chunk_too_large(size)
  expect batch_sizes() == [16, 8, 4, 2, 1]
}

test "a busy server gets the same batch later, with no new query" {
  BackupApi.upload.answer_next(:failed(:busy))
  _ = run(described(noise(1, 10_000)))
  expect batch_sizes()[..2] == [16, 16] and BackupApi.find_held.calls.size == 1
}

test "a run gives up after ten failures with no progress, and posts no manifest" {
  BackupApi.largest_batch = 0
  expect run(described("abc")) fails Problem.chunks_failed(:interrupted(_))
  expect BackupApi.upload.calls.size == 10 and BackupApi.post_manifest never called
}

test "a refusal isn't tried again" {
  listed = described("abc")
  refusal: Failure = each(:rejected(401), :unusable("a bad certificate"))
  BackupApi.find_held.answer_next(:failed(refusal))
  expect run(listed) fails Problem.chunks_failed(refusal)

  BackupApi.upload.answer_next(:failed(refusal))
  expect run(listed) fails Problem.chunks_failed(refusal)

  BackupApi.post_manifest.answer_next(:failed(refusal))
  expect run(listed) fails Problem.manifest_failed(refusal)
}

test "a query or a manifest is sent again if it may not have arrived" {
  failure = each(broken(), :busy)
  BackupApi.find_held.answer_next(:failed(failure))
  BackupApi.post_manifest.answer_next(:failed(failure))
  _ = run(described("abc"))
  expect restored() == "abc".bytes
}

test "a file that stops partway counts only its confirmed chunks" {
  listed = described(noise(1, 1000))
  BackupApi.upload.answer_next(:stored([listed.chunks[0].hash]))
  BackupApi.upload.answer_next(:failed(:rejected(403)))

  var uploader = Uploader.new(journal.open("journal"))
  expect uploader.back_up(io.open("file"), listed) fails Problem.chunks_failed(_)
  expect uploader.count(listed) == Totals { transferred: listed.chunks[0].size }
}

test "whatever fails, the calls are in order and the next run finishes" {
  contents = noise(1, 6000)
  listed = described(contents)
  simulate(() => {
    _ = run(listed) catch _ {}
  })

  _ = run(listed)

  expect restored() == contents
  expect_calls_in_order()
}
