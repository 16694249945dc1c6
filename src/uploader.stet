// Gets one file at a time onto the server: first the chunks that it lacks, and then the manifest.
import io
import ./backup_server { Failure, Server, Upload }
import ./journal { Journal }
import ./manifest { Chunk, Hash, Manifest }

const max_query_size = 256
const max_batch_size = 16

pub type Problem =
  | file_unreadable(io.Error)
  | journal_unwritable(io.Error)
  | chunks_failed(Failure)
  | manifest_failed(Failure)

pub unique type Uploader { journal: Journal }

pub fn Uploader.new(take journal: Journal) -> Uploader { Uploader { journal } }

pub fn Uploader.back_up(edit self, file: io.File, manifest: Manifest) fails Problem {
  for group in @unconfirmed(manifest.chunks).chunks(max_query_size) { @confirm_all(file, group) }
  post(manifest) catch failure { fail Problem.manifest_failed(failure) }
}

// Returns the chunks that the journal doesn't have, without repeats.
fn Uploader.unconfirmed(self, chunks: [Chunk]) -> List<Chunk> {
  var found = List<Chunk>(), seen = Set<Hash>()
  for chunk in chunks {
    if not @journal.confirmed.has(chunk.hash) and seen.add(chunk.hash) { found.push(chunk) }
  }

  found
}

fn Uploader.confirm_all(edit self, file: io.File, chunks: [Chunk]) fails Problem {
  var should_ask = true
  loop {
    missing = @unconfirmed(chunks)
    if missing.is_empty() { return }

    if should_ask { @ask(missing) } else { @send(file, missing.first_items(max_batch_size)) }
    should_ask = false
  }
}

fn Uploader.ask(edit self, chunks: [Chunk]) fails Problem {
  hashes = chunks.map(chunk => chunk.hash)
  match Server.find_held(hashes) {
    :held(held) => @record(hashes.filter(hash => held.has(hash)))
    :failed(failure) => fail Problem.chunks_failed(failure)
    :timed_out | :canceled | :malformed => fail Problem.chunks_failed(no_answer())
  }
}

// Fails unless the server confirms the whole batch.
fn Uploader.send(edit self, file: io.File, chunks: [Chunk]) fails Problem {
  var batch = List<Upload>()
  for chunk in chunks {
    bytes = chunk.read_from(file) catch e { fail Problem.file_unreadable(e) }
    batch.push(Upload { hash: chunk.hash, bytes })
  }

  stored = match Server.upload(batch) {
    :stored(hashes) => hashes
    :failed(failure) => fail Problem.chunks_failed(failure)
    :timed_out | :canceled | :malformed => fail Problem.chunks_failed(no_answer())
  }

  confirmed = chunks.map(chunk => chunk.hash).filter(hash => stored.has(hash))
  @record(confirmed)
  if confirmed.size < chunks.size {
    fail Problem.chunks_failed(:interrupted("the server didn't store every chunk"))
  }
}

fn Uploader.record(edit self, hashes: [Hash]) fails Problem {
  @journal.record(hashes) catch e { fail Problem.journal_unwritable(e) }
}

fn post(manifest: Manifest) fails Failure {
  match Server.post_manifest(manifest) {
    :saved => {}
    :failed(failure) => fail failure
    :timed_out | :canceled | :malformed => fail no_answer()
  }
}

fn no_answer() -> Failure { :interrupted("the server didn't answer") }
