// The record of which chunks a server has confirmed, and of the folder that's backed up there. It's
// a file that's only ever added to. Each line is a hash or a folder, and the last folder counts.
//
// A crash can leave a torn or garbled line, which is passed over. A hash needs no checksum, because
// a damaged one names no chunk, and the server is asked about any that isn't recorded. A folder has
// one, because part of a path is another path.
import io
import ./manifest { Hash }

// Holds the file's lock until it's dropped.
pub unique type Journal {
  log: io.Appender,
  pub readonly confirmed: Set<Hash>,
  pub readonly folder: Text?,  // Its absolute path, with links resolved.
}

// Creates the file if it's missing. Fails with `busy` if another run has it open.
pub fn open(path: Path) -> Journal fails io.Error {
  var log = io.open_appender(path, wait: 0s), confirmed = Set<Hash>(), folder: Text? = none
  log.file.each_line(line => {
    text = line.utf8() else return
    if Hash.read(text) is some(hash) {
      confirmed.add(hash)
    } else if read_folder_line(text) is some(named) {
      folder = named
    }
  })

  // End a torn line, so that it doesn't spoil the next one.
  if log.size > 0 and log.file.read_exact(log.size - 1, 1) != "\n".bytes { log.add("\n") }

  // A run that was killed may have left lines unsynced, and this one is about to rely on them.
  log.sync()
  Journal { log, confirmed, folder }
}

fn folder_line(folder: Str) -> Text { "folder {folder.percent_encode()} {Hash.of(folder)}" }

fn read_folder_line(line: Str) -> Text? {
  folder = try (try line.split(' ').get(1)).percent_decode()
  if line == folder_line(folder) { folder } else { none }
}

pub fn Journal.name(self) -> Str { @log.file.name }
pub fn Journal.stat(self) -> io.Stat fails io.Error { @log.file.stat() }

// The hashes are on the disk when this returns.
pub fn Journal.record(edit self, hashes: [Hash]) fails io.Error {
  claim every hash: Hash {
    @confirmed.has(hash) == ((old @confirmed).has(hash) or (succeeds and hashes.has(hash)))
  }

  if hashes.is_empty() { return }
  @log.add(hashes.map(hash => "{hash}\n").join(""))
  @log.sync()
  @confirmed.extend(hashes)
}

// Replaces the folder that the journal is for. It's on the disk when this returns.
pub fn Journal.remember(edit self, folder: Str) fails io.Error {
  claim if succeeds { @folder == folder } else { @folder == old @folder }
  claim @confirmed == old @confirmed

  if @folder == folder { return }
  @log.add("{folder_line(folder)}\n")
  @log.sync()
  @folder = folder
}
