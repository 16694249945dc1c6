// How a call to the server is tried again: how often, after what waits and with how many chunks.
import backoff { Backoff }
import ./backup_server { Failure }

// A page of the list, a manifest or some chunks are given up on after this many failed calls
// with no progress between them.
const max_attempts = 10

pub fn new_backoff() -> Backoff { Backoff.new(max_attempts, first_delay: 1s, max_delay: 1m) }

pub type GaveUp =
  | refused(Failure)      // It's no use trying again.
  | stuck(last: Failure)  // It has used up its tries.

pub fn GaveUp.reason(self) -> Text {
  match self {
    :refused(failure) | :stuck(failure) => failure.reason()
  }
}

// Repeats a call for as long as its failure may pass and it has tries left.
pub fn keep_trying<T>(call: fn() -> T fails Failure) -> T fails GaveUp {
  var retries = new_backoff()
  loop {
    return call() catch failure {
      if not failure.is_temporary() { fail GaveUp.refused(failure) }
      if not retries.wait() { fail GaveUp.stuck(failure) }
      continue
    }
  }
}

const max_batch_size = 16

type BatchSize = Int where 1 <= it <= max_batch_size

// The most chunks to put in one request. It shrinks after a failure and slowly grows back, so that
// a link that breaks after every few chunks still makes progress.
pub type BatchLimit { pub readonly size: BatchSize }

pub fn BatchLimit.new() -> BatchLimit { BatchLimit { size: max_batch_size } }

pub fn BatchLimit.note_success(edit self) { @size = min(@size + 1, max_batch_size) }

// Neither a busy server nor a refusal other than a 413 says that the batch was too large.
pub fn BatchLimit.note_failure(edit self, failure: Failure, batch_size: Size) {
  if failure is :interrupted(_) | :rejected(413) { @size = max(batch_size / 2, 1) }
}
