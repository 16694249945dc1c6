import sim
import system { FakeDisk }
import ./sample_data { noise }

// This takes any manifest, so that it's the tests that notice one that comes too early.
shared type FakeServer {
  chunks: Map<Hash, List<u8>> = Map(),
  manifests: Map<Text, Manifest> = Map(),
  largest_batch: Int = 16,  // The link breaks during a larger one.
}

FakeServer is Server {
  fn find_held(self, hashes: [Hash]) -> Server.find_held {
    if sim.should_fail("query") { return :failed(:busy) }
    :held(hashes.filter(hash => @chunks.has(hash)))
  }

  fn upload(edit self, batch: [Upload]) -> Server.upload {
    if batch.size > @largest_batch or sim.should_fail("upload") { return :failed(broken()) }
    for upload in batch { @chunks[upload.hash] = upload.bytes }
    :stored(batch.map(upload => upload.hash))
  }

  fn post_manifest(edit self, posted: Manifest) -> Server.post_manifest {
    if sim.should_fail("manifest") { return :failed(broken()) }
    @manifests[posted.path] = posted
    :saved
  }
}

fn broken() -> Failure { :interrupted("the link broke") }

with Server = FakeServer {}, Fs, Disk, FileInfo, FileControl = FakeDisk.new()

fn described(contents: [u8]) -> Manifest {
  io.save("file", contents)
  manifest.describe(io.open("file"), "file", 256)
}

// Backs up the file as a new run would.
fn run(listed: Manifest) -> Totals {
  var uploader = Uploader.new(journal.open("journal"))
  uploader.back_up(io.open("file"), listed)
  uploader.count(listed)
}

fn restored() -> List<u8> {
  Server.manifests["file"].chunks.flat_map(chunk => Server.chunks[chunk.hash])
}

fn was_confirmed(hash: Hash) -> Bool {
  (any Server.find_held returned :held(held) { held.has(hash) })
    or (any Server.upload returned :stored(stored) { stored.has(hash) })
}

fn expect_calls_in_order() {
  expect before Server.post_manifest(posted) {
    posted.chunks.all(chunk => was_confirmed(chunk.hash))
  }

  expect before Server.upload(batch) { batch.all(upload => not was_confirmed(upload.hash)) }
}

test "a manifest is posted after its chunks, and gives back the file" {
  contents = noise(1, each(0, 1, 5000, 80_000))
  expect run(described(contents)) == Totals { transferred: contents.size }

  expect restored() == contents
  expect Server.upload.calls.all(call => 1 <= call.args.batch.size <= 16)
  expect Server.find_held.calls.all(call => 1 <= call.args.hashes.size <= 256)
  expect_calls_in_order()
}

test "a chunk that's repeated is sent once" {
  expect run(described(List.filled(10 * 1024, u8(0))))
    == Totals { transferred: 1024, skipped: 9 * 1024 }
  expect Server.upload.calls.map(call => call.args.batch.size) == [1]
  expect restored() == List.filled(10 * 1024, u8(0))
}

test "the server isn't even asked about what the journal has" {
  listed = described(noise(1, 1000))
  _ = run(listed)
  expect run(listed) == Totals { skipped: 1000 }
  expect Server.find_held.calls.size == 1 and Server.upload.calls.size == 1
}

test "without its journal, a run learns what the server has" {
  listed = described(noise(1, 1000))
  _ = run(listed)
  io.remove("journal")
  expect run(listed) == Totals { skipped: 1000 }
  expect Server.upload.calls.size == 1
  expect journal.open("journal").confirmed == Set.of(Server.chunks.keys())
}

test "a reply confirms only what was asked about" {
  stray = Hash.of("stray")
  Server.find_held.answer_next(:held([stray]))
  Server.upload.answer_next(:stored([Hash.of("abc"), stray]))
  _ = run(described("abc"))
  expect journal.open("journal").confirmed == Set.of([Hash.of("abc")])
}

test "a file that changes under the run gets no manifest" {
  listed = described("abc")
  io.save("file", "abd")
  expect run(listed) fails Problem.file_unreadable(_)
  expect Server.upload never called and Server.post_manifest never called
}

fn batch_sizes() -> List<Int> { Server.upload.calls.map(call => Int(call.args.batch.size)) }

test "after a lost reply, chunks that arrived aren't sent again" {
  listed = described("abc")
  Server.chunks[Hash.of("abc")] = copy "abc".bytes
  Server.find_held.answer_next(:held([]))
  Server.upload.answer_next(:failed(broken()))
  expect run(listed) == Totals { transferred: 3 }
  expect Server.upload.calls.size == 1 and restored() == "abc".bytes
}

test "only the chunks that the server left out are sent again" {
  listed = described(noise(1, 1000))
  Server.upload.answer_next(:stored(listed.chunks[1..].map(chunk => chunk.hash)))
  expect run(listed) == Totals { transferred: 1000 }
  expect batch_sizes() == [listed.chunks.size, 1]
  expect_calls_in_order()
}

test "a link that breaks during any batch of two still gets the file there" {
  contents = noise(1, 10_000)
  Server.largest_batch = 1
  _ = run(described(contents))
  expect restored() == contents and batch_sizes()[..5] == [16, 8, 4, 2, 1]
}

test "a batch that's too large is halved, and batches then grow back" {
  Server.upload.answer_next(:failed(:rejected(413)))
  _ = run(described(noise(1, 20_000)))
  expect batch_sizes()[..4] == [16, 8, 9, 10]
}

test "a 413 isn't tried again if there's no batch to halve" {
  listed = described(noise(1, 10_000))
  Server.find_held.answer_next(:failed(:rejected(413)))
  expect run(listed) fails Problem.chunks_failed(:rejected(413))
  expect Server.find_held.calls.size == 1

  for _ in 0..5 { Server.upload.answer_next(:failed(:rejected(413))) }
  size = listed.chunks[0].size
  expect run(listed) fails Problem.chunk_too_large(size)
  expect batch_sizes() == [16, 8, 4, 2, 1]
}

test "a busy server gets the same batch later, with no new query" {
  Server.upload.answer_next(:failed(:busy))
  _ = run(described(noise(1, 10_000)))
  expect batch_sizes()[..2] == [16, 16] and Server.find_held.calls.size == 1
}

test "a run gives up after ten failures with no progress, and posts no manifest" {
  Server.largest_batch = 0
  expect run(described("abc")) fails Problem.chunks_failed(:interrupted(_))
  expect Server.upload.calls.size == 10 and Server.post_manifest never called
}

test "a refusal isn't tried again" {
  listed = described("abc")
  refusal: Failure = each(:rejected(401), :unusable("a bad certificate"))
  Server.find_held.answer_next(:failed(refusal))
  expect run(listed) fails Problem.chunks_failed(refusal)

  Server.upload.answer_next(:failed(refusal))
  expect run(listed) fails Problem.chunks_failed(refusal)

  Server.post_manifest.answer_next(:failed(refusal))
  expect run(listed) fails Problem.manifest_failed(refusal)
}

test "a query or a manifest is sent again if it may not have arrived" {
  failure = each(broken(), :busy)
  Server.find_held.answer_next(:failed(failure))
  Server.post_manifest.answer_next(:failed(failure))
  _ = run(described("abc"))
  expect restored() == "abc".bytes
}

test "a file that stops partway counts only its confirmed chunks" {
  listed = described(noise(1, 1000))
  Server.upload.answer_next(:stored([listed.chunks[0].hash]))
  Server.upload.answer_next(:failed(:rejected(403)))

  var uploader = Uploader.new(journal.open("journal"))
  expect uploader.back_up(io.open("file"), listed) fails Problem.chunks_failed(_)
  expect uploader.count(listed) == Totals { transferred: listed.chunks[0].size }
}

test "whatever fails, the calls are in order and the next run finishes" {
  contents = noise(1, 6000)
  listed = described(contents)
  simulate(() => {
    _ = run(listed) catch _ {}
  })

  _ = run(listed)

  expect restored() == contents
  expect_calls_in_order()
}
