// The record of which chunks a server has confirmed. It's a file with one hash on each line, and
// it's only ever added to.
//
// A crash can leave a torn or garbled line, which is passed over. That's safe without a checksum,
// because a damaged hash names no chunk, and the server is asked about any that isn't recorded.
import io
import ./manifest { Hash }

// Holds the file's lock until it's dropped.
pub unique type Journal { log: io.Appender, pub readonly confirmed: Set<Hash> }

// Creates the file if it's missing. Fails with `busy` if another run has it open.
pub fn open(path: Path) -> Journal fails io.Error {
  var log = io.open_appender(path, wait: 0s), confirmed = Set<Hash>()
  log.file.each_line(line => {
    if line.utf8() is some(text) and Hash.read(text) is some(hash) { confirmed.add(hash) }
  })

  // End a torn line, so that it doesn't spoil the next one.
  if log.size > 0 and log.file.read_exact(log.size - 1, 1) != "\n".bytes { log.add("\n") }
  Journal { log, confirmed }
}

pub fn Journal.name(self) -> Str { @log.file.name }

// The hashes are on the disk when this returns.
pub fn Journal.record(edit self, hashes: [Hash]) fails io.Error {
  claim every hash: Hash {
    @confirmed.has(hash) == ((old @confirmed).has(hash) or (succeeds and hashes.has(hash)))
  }

  if hashes.is_empty() { return }
  @log.add(hashes.map(hash => "{hash}\n").join(""))
  @log.sync()
  @confirmed.extend(hashes)
}
