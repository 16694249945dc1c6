// A file that's being restored is written as a draft, which gets the file's name only when it's
// whole. Until then it's in the file's work folder, where it stays if the run is cut short.
import file_details
import io
import ./disk
import ./keeper { Keeper, NotKept }
import ./manifest { Hash, Manifest }
import ./work_folder

const private_file = 0o600
const private_folder = 0o700

pub unique type Draft {
  work: io.Folder,
  lock: io.Lock,  // On `work`, since a restore with another journal may be using the same folder.
  name: Text,
  log: io.Appender,
  pub readonly chunks_kept: Size,  // It began with this many of the manifest's chunks.
}
  claim @log.file.name == @work.name_of(@name)

// Carries on from an earlier run's draft, as far as that's right. Makes any missing folders above
// the file. Fails with `busy` if another run is restoring it. `address` names the server.
pub fn open(folder: io.Folder, listed: Manifest, address: Hash) -> Draft fails io.Error {
  work_path = work_folder.path_for(listed.path)
  folder.make_folders(work_path, mode: private_folder)
  work = folder.subfolder(work_path)
  lock = work.lock(wait: 0s)

  names = work_folder.draft_names(address, listed, work.list_names())
  for name in names.earlier {
    // A draft with a read error is left as it is, so that the next one can have the rest of it.
    (log, chunks_kept) = carry_on(work, name, listed) catch error {
      if error.reason is disk.read_error { continue }
      fail error
    }

    return Draft { work, lock, name, log, chunks_kept }
  }

  (log, chunks_kept) = carry_on(work, names.fresh, listed)
  Draft { work, lock, name: names.fresh, log, chunks_kept }
}

// Opens or creates a draft, cuts it after the chunks that are right, and returns how many those
// are.
fn carry_on(work: io.Folder, name: Str, listed: Manifest) -> (io.Appender, Size) fails io.Error {
  var log = work.open_appender(name, wait: 0s, mode: private_file)
  var chunks_kept: Size = 0, end: Size = 0
  for chunk in listed.chunks {
    if not chunk.is_in(log.file) { break }
    chunks_kept += 1
    end = chunk.offset + chunk.size
  }

  log.cut_to(end)
  (log, chunks_kept)
}

// Opens what else earlier runs left of the file, such as its other versions.
pub fn Draft.open_others(self) -> List<io.File> fails io.Error {
  var files = List<io.File>()
  for name in @work.list_names() {
    if name == @name { continue }
    files.push(@work.open(name) catch io.Error { reason: disk.read_error, .. } { continue })
  }

  files
}

// This is only for reading.
pub fn Draft.file(self) -> read io.File { @log.file }

pub fn Draft.add(edit self, bytes: [u8]) fails io.Error { @log.add(bytes) }

// What a failed sync lost still reads back, so the next run would carry on from it. The appender
// cuts it off, but on a failing disk that may take a second try.
pub fn Draft.sync(edit self) fails io.Error {
  @log.sync() catch error {
    @log.cut_to(@log.synced_size) catch _ {}  // The first failure is the one to report.
    fail error
  }
}

// Gives the draft its name, for good. Fails with `exists` if that's taken.
pub fn Draft.publish(take self, folder: io.Folder, listed: Manifest) fails io.Error {
  claim before io.Folder.rename_new(_, from, to, _, into) {
    from == (old @name)
      and to == listed.path
      and into?.name == folder.name
      and is_finished(old @log.file.name, listed)
  }

  claim succeeds == (io.Folder.rename_new returned _)
  claim never uses files except [
    files.read,
    io.Appender.sync,
    io.Appender.cut_to,
    io.Folder.rename_new,
  ]

  @finish(listed)
  @work.rename_new(@name, listed.path, into: folder)
}

// Puts the draft in the place of a regular file, for good, and with that file's permissions. With a
// keeper, it has that file kept first, and returns where.
pub fn Draft.replace(
  take self,
  folder: io.Folder,
  listed: Manifest,
  keeper: Keeper? = none,
) -> Text? fails io.Error | NotKept {
  claim before io.Folder.rename(_, _, _) { is_finished(old @log.file.name, listed) }
  claim before io.Folder.swap(_, _, _) { is_finished(old @log.file.name, listed) }
  claim if succeeds and keeper is none {
    last io.Folder.rename(_, _, to, _, into) returned _
      and to == listed.path
      and into?.name == folder.name
  }

  claim if succeeds and keeper is not none {
    last Keeper.replace(_, _, within, path) returned _
      and within.name == folder.name
      and path == listed.path
  }

  claim never uses files except [
    files.read,
    io.Appender.sync,
    io.Appender.cut_to,
    io.Folder.rename,
    file_details.copy_permissions,
    Keeper.replace,
  ]

  @finish(listed)

  // With those permissions it may be neither private nor writable, so no run may carry on from it.
  finished = work_folder.finished_name(@name)
  @work.rename(@name, finished)

  // This is opened only now, since something else may have taken the name during the download.
  replaced = folder.open(listed.path)
  if not file_details.copy_permissions(replaced, @log.file) { fail replaced.error(:denied) }

  if keeper is some(given) {
    staged = "{work_folder.path_for(listed.path)}/{finished}"
    return given.replace(replaced, folder, listed.path, staged)
  }

  @work.rename(finished, listed.path, into: folder)
  none
}

// The draft is on the disk, and has been read back and found to match the manifest.
spec fn is_finished(name: Str, listed: Manifest) -> Bool {
  (io.Appender.sync returned _)
    and any Manifest.matches(checked, file) returned true {
      checked == listed and file.name == name
    }
}

// Fails with `changed` if the draft doesn't read back as the file that the manifest lists.
fn Draft.finish(edit self, listed: Manifest) fails io.Error {
  @sync()
  if not listed.matches(@log.file) { fail @log.file.error(:changed) }
}
