// Gets one file at a time onto the server: first the chunks that it lacks, and then the manifest.
import io
import ./backup_server { BackupApi, Failure, Upload, no_answer }
import ./journal { Journal }
import ./manifest { Chunk, Hash, Manifest }
import ./report { Totals }
import ./retry { BatchLimit }

const max_query_size = 256

pub type Problem =
  | file_unreadable(io.Error)
  | journal_unwritable(io.Error)
  | chunks_failed(Failure)
  | chunk_too_large(size: Size)      // The server refuses it, even in a batch of its own.
  | manifest_failed(Failure)         // It's no use trying again.
  | manifest_stuck(last: Failure)    // It has used up its tries.
  | chunks_lost(journal_name: Text)  // The server lacks a chunk that it had confirmed.

pub unique type Uploader {
  journal: Journal,
  batch_limit: BatchLimit = BatchLimit.new(),
  uploaded: Set<Hash> = Set(),  // The chunks that this run has sent, and hasn't yet counted.
}

pub fn Uploader.new(take journal: Journal) -> Uploader { Uploader { journal } }

pub fn Uploader.back_up(edit self, file: io.File, manifest: Manifest) fails Problem {
  // A chunk that the journal has is never sent, whether an earlier run recorded it or this one.
  claim before BackupApi.upload(batch) {
    every upload in batch {
      not (old @journal.confirmed).has(upload.hash) and not was_recorded(upload.hash)
    }
  }

  // No chunk is sent under another's name.
  claim before BackupApi.upload(batch) {
    every upload in batch { Hash.of(upload.bytes) == upload.hash }
  }

  // A manifest is posted only after the server has confirmed all its chunks, in any run.
  claim before BackupApi.post_manifest(posted) {
    posted == manifest and every chunk in manifest.chunks {
      (old @journal.confirmed).has(chunk.hash) or was_confirmed_by_server(chunk.hash)
    }
  }

  // The journal gains only what the server has confirmed.
  claim before Journal.record(_, hashes) {
    every hash in hashes { was_confirmed_by_server(hash) }
  }

  claim succeeds == (BackupApi.post_manifest(manifest) returned :saved)

  missing = @unconfirmed(manifest.chunks)
  var done: Size = 0
  while done < missing.size {
    invariant is_up_to_date(@journal.confirmed, old @journal.confirmed)
    invariant every at in 0..done { @journal.confirmed.has(missing[at].hash) }

    end = min(done + max_query_size, missing.size)
    @confirm_all(file, missing[done..end])
    done = end
  }

  post(manifest) catch gave_up {
    match gave_up {
      :refused(:rejected(409)) => fail Problem.chunks_lost(@journal.name())
      :refused(failure) => fail Problem.manifest_failed(failure)
      :stuck(failure) => fail Problem.manifest_stuck(failure)
    }
  }
}

// The journal has what it began with, and what was recorded since, which the server confirmed.
spec fn is_up_to_date(confirmed: Set<Hash>, at_first: Set<Hash>) -> Bool {
  every hash: Hash {
    confirmed.has(hash) == (at_first.has(hash) or was_recorded(hash))
      and (not was_recorded(hash) or was_confirmed_by_server(hash))
  }
}

spec fn was_recorded(hash: Hash) -> Bool {
  any Journal.record(_, hashes) returned _ { hashes.has(hash) }
}

spec fn was_confirmed_by_server(hash: Hash) -> Bool {
  (any BackupApi.find_held returned :held(held) { held.has(hash) })
    or (any BackupApi.upload returned :stored(stored) { stored.has(hash) })
}

// Counts the file's confirmed chunks, even if `back_up` failed partway. A chunk counts as sent
// once, however many tries it took, and its repeats count as skipped.
pub fn Uploader.count(edit self, manifest: Manifest) -> Totals {
  claim result.transferred + result.skipped
    == manifest.chunks.sum(chunk => if @journal.confirmed.has(chunk.hash) { chunk.size } else { 0 })

  var totals = Totals {}
  for chunk in manifest.chunks {
    if not @journal.confirmed.has(chunk.hash) { continue }
    if @uploaded.swap_remove(chunk.hash) {
      totals.transferred += chunk.size
    } else {
      totals.skipped += chunk.size
    }
  }

  totals
}

// Returns the chunks that the journal doesn't have, without repeats.
fn Uploader.unconfirmed(self, chunks: [Chunk]) -> List<Chunk> {
  claim every chunk in result { not @journal.confirmed.has(chunk.hash) }
  claim every chunk in chunks {
    @journal.confirmed.has(chunk.hash) or any other in result { other.hash == chunk.hash }
  }

  var found = List<Chunk>(), seen = Set<Hash>()
  for chunk in chunks {
    if not @journal.confirmed.has(chunk.hash) and seen.add(chunk.hash) { found.push(chunk) }
  }

  found
}

// This has its own loop, since what's worth sending again depends on what the server has by then.
fn Uploader.confirm_all(edit self, file: io.File, chunks: [Chunk]) fails Problem {
  claim before BackupApi.upload(batch) {
    every upload in batch {
      not (old @journal.confirmed).has(upload.hash) and not was_recorded(upload.hash)
    }
  }

  claim if succeeds { is_up_to_date(@journal.confirmed, old @journal.confirmed) }
  claim if succeeds {
    every chunk in chunks { @journal.confirmed.has(chunk.hash) }
  }

  var retries = retry.new_backoff(), should_ask = true
  loop {
    invariant is_up_to_date(@journal.confirmed, old @journal.confirmed)

    missing = @unconfirmed(chunks)
    if missing.is_empty() { return }

    confirmed_before = @journal.confirmed.size
    outcome = if should_ask {
      @ask(missing)
    } else {
      @send(file, missing.first_items(@batch_limit.size))
    }

    if @journal.confirmed.size > confirmed_before { retries.reset() }

    :failed(failure) = outcome else {
      should_ask = false
      continue
    }

    // A batch that was too large for the server has been halved, but a query would be the same.
    may_pass = failure.is_temporary() or (failure is :rejected(413) and not should_ask)
    if not (may_pass and retries.wait()) { fail Problem.chunks_failed(failure) }

    // A broken upload may have left chunks on the server, and asking costs less than sending.
    if failure is not :busy { should_ask = true }
  }
}

type Outcome = done | failed(Failure)

fn Uploader.ask(edit self, chunks: [Chunk]) -> Outcome fails Problem {
  hashes = chunks.map(chunk => chunk.hash)
  match BackupApi.find_held(hashes) {
    :held(held) => @record(hashes.filter(hash => held.has(hash)))
    :failed(failure) => return :failed(failure)
    :timed_out | :canceled | :malformed => return :failed(no_answer())
  }

  :done
}

fn Uploader.send(edit self, file: io.File, chunks: [Chunk]) -> Outcome fails Problem {
  var batch = List<Upload>()
  for chunk in chunks {
    bytes = chunk.read_from(file) catch e { fail Problem.file_unreadable(e) }
    batch.push(Upload { hash: chunk.hash, bytes })
  }

  outcome = @upload(batch)
  match outcome {
    :done => @batch_limit.note_success()
    :failed(:rejected(413)) if chunks is [only] => fail Problem.chunk_too_large(only.size)
    :failed(failure) => @batch_limit.note_failure(failure, batch.size)
  }

  outcome
}

// It's done only if the server confirms the whole batch.
fn Uploader.upload(edit self, batch: [Upload]) -> Outcome fails Problem {
  hashes = batch.map(upload => upload.hash)
  @uploaded.extend(hashes)
  stored = match BackupApi.upload(batch) {
    :stored(reply) => reply
    :failed(failure) => return :failed(failure)
    :timed_out | :canceled | :malformed => return :failed(no_answer())
  }

  confirmed = hashes.filter(hash => stored.has(hash))
  @record(confirmed)
  if confirmed.size < batch.size { return :failed(:interrupted("the server left out a chunk")) }
  :done
}

fn Uploader.record(edit self, hashes: [Hash]) fails Problem {
  @journal.record(hashes) catch e { fail Problem.journal_unwritable(e) }
}

// Posting a manifest twice does no harm, so it's simply sent again.
fn post(manifest: Manifest) fails retry.GaveUp {
  retry.keep_trying(() => match BackupApi.post_manifest(manifest) {
    :saved => {}
    :failed(failure) => fail failure
    :timed_out | :canceled | :malformed => fail no_answer()
  })
}
