// A file that's being restored is written as a draft, which gets the file's name only when it's
// whole. The draft is in a hidden work folder beside that name, so the two are on the same disk.
// Each version of the file's backup has a draft of its own there, which stays if a run is cut
// short.
//
// A run holds a work folder's lock while it writes or removes it, since a restore with another
// journal may be using the same folder.
import file_details
import io
import json
import ./keeper { Keeper, NotKept }
import ./manifest { Hash, Manifest }
import ./spellings

const private_file = 0o600
const private_folder = 0o700

const work_prefix = ".chunkup-unfinished-"

// It's named by a hash, since the file's own name may already be as long as the disk allows.
fn work_path(path: Str) -> Text {
  (parent, some(name)) = path.cut_last('/') else return "{work_prefix}{Hash.of(path)}"
  "{parent}/{work_prefix}{Hash.of(name)}"
}

// Returns true if a folder at this path is a work folder.
pub fn is_work_path(path: Str) -> Bool {
  (first, last) = path.cut_last('/')
  (last else first).strip_prefix(work_prefix) is some(rest) and Hash.read(rest) is not none
}

// Begins the name of a draft for the file at `path`, or in the work folder at `path`. Restores into
// a folder and its parent can share a work folder, and its depth below each tells them apart.
fn owner_prefix(address: Hash, path: Str) -> Text { "{address}-{path.count("/")}-" }

fn version_of(listed: Manifest) -> Hash { Hash.of(json.encode(listed)) }

// Earlier releases left out the depth.
fn legacy_name(address: Hash, listed: Manifest) -> Text { "{address}-{version_of(listed)}" }

pub unique type Draft {
  work: io.Folder,
  lock: io.Lock,
  name: Text,
  log: io.Appender,
  pub readonly chunks_kept: Size,  // It began with this many of the manifest's chunks.
}
  claim @log.file.name == @work.name_of(@name)

// Carries on from an earlier run's draft, as far as that's right. Makes any missing folders above
// the file. Fails with `busy` if another run is restoring it. `address` names the server.
pub fn open(folder: io.Folder, listed: Manifest, address: Hash) -> Draft fails io.Error {
  folder.make_folders(work_path(listed.path), mode: private_folder)
  work = folder.subfolder(work_path(listed.path))
  lock = work.lock(wait: 0s)

  legacy = legacy_name(address, listed)
  stem = "{owner_prefix(address, listed.path)}{version_of(listed)}"
  earlier = work.list_names()
  var number = if earlier.has(legacy) { 0 } else { 1 }
  loop {
    name = if number == 0 { legacy } else { "{stem}.{number}" }

    // A draft with a read error is left as it is, so that the next one can have the rest of it.
    (log, chunks_kept) = carry_on(work, name, listed) catch error {
      if error.reason is not :other or not earlier.has(name) { fail error }
      number += 1
      continue
    }

    return Draft { work, lock, name, log, chunks_kept }
  }
}

// Opens a draft, cuts it after the chunks that are right, and returns how many those are.
fn carry_on(work: io.Folder, name: Str, listed: Manifest) -> (io.Appender, Size) fails io.Error {
  var log = work.open_appender(name, wait: 0s, mode: private_file)
  var chunks_kept: Size = 0, end: Size = 0
  for chunk in listed.chunks {
    if not chunk.is_in(log.file) { break }
    chunks_kept += 1
    end = chunk.offset + chunk.size
  }

  log.cut_to(end)
  (log, chunks_kept)
}

// Opens what else earlier runs left of the file, such as its other versions.
pub fn Draft.open_others(self) -> List<io.File> fails io.Error {
  var files = List<io.File>()
  for name in @work.list_names() {
    if name == @name { continue }
    files.push(@work.open(name) catch io.Error { reason: :other, .. } { continue })
  }

  files
}

// This is only for reading.
pub fn Draft.file(self) -> read io.File { @log.file }

pub fn Draft.add(edit self, bytes: [u8]) fails io.Error { @log.add(bytes) }

// What a failed sync lost still reads back, so the next run would carry on from it. The appender
// cuts it off, but on a failing disk that may take a second try.
pub fn Draft.sync(edit self) fails io.Error {
  @log.sync() catch error {
    @log.cut_to(@log.synced_size) catch _ {}  // The first failure is the one to report.
    fail error
  }
}

// Gives the draft its name, for good. Fails with `exists` if that's taken.
pub fn Draft.publish(take self, folder: io.Folder, listed: Manifest) fails io.Error {
  claim before io.Folder.rename_new(_, from, to, _, into) {
    from == (old @name)
      and to == listed.path
      and into?.name == folder.name
      and is_finished(old @log.file.name, listed)
  }

  claim succeeds == (io.Folder.rename_new returned _)
  claim never uses files except [
    files.read,
    io.Appender.sync,
    io.Appender.cut_to,
    io.Folder.rename_new,
  ]

  @finish(listed)
  @work.rename_new(@name, listed.path, into: folder)
}

// Puts the draft in the place of a regular file, for good, and with that file's permissions. With a
// keeper, it has that file kept first, and returns where.
pub fn Draft.replace(
  take self,
  folder: io.Folder,
  listed: Manifest,
  keeper: Keeper? = none,
) -> Text? fails io.Error | NotKept {
  claim before io.Folder.rename(_, _, _) { is_finished(old @log.file.name, listed) }
  claim before io.Folder.swap(_, _, _) { is_finished(old @log.file.name, listed) }
  claim if succeeds and keeper is none {
    last io.Folder.rename(_, _, to, _, into) returned _
      and to == listed.path
      and into?.name == folder.name
  }

  claim if succeeds and keeper is not none {
    last Keeper.replace(_, _, within, path) returned _
      and within.name == folder.name
      and path == listed.path
  }

  claim never uses files except [
    files.read,
    io.Appender.sync,
    io.Appender.cut_to,
    io.Folder.rename,
    file_details.copy_permissions,
    Keeper.replace,
  ]

  @finish(listed)

  // With those permissions it may be neither private nor writable, so no run may carry on from it.
  finished = "{@name}.finished"
  @work.rename(@name, finished)

  // This is opened only now, since something else may have taken the name during the download.
  replaced = folder.open(listed.path)
  if not file_details.copy_permissions(replaced, @log.file) { fail replaced.error(:denied) }

  if keeper is some(given) {
    return given.replace(replaced, folder, listed.path, "{work_path(listed.path)}/{finished}")
  }

  @work.rename(finished, listed.path, into: folder)
  none
}

// The draft is on the disk, and has been read back and found to match the manifest.
spec fn is_finished(name: Str, listed: Manifest) -> Bool {
  (io.Appender.sync returned _)
    and any Manifest.matches(checked, file) returned true {
      checked == listed and file.name == name
    }
}

// Fails with `changed` if the draft doesn't read back as the file that the manifest lists.
fn Draft.finish(edit self, listed: Manifest) fails io.Error {
  @sync()
  if not listed.matches(@log.file) { fail @log.file.error(:changed) }
}

// Removes all work on the file at this path.
pub fn discard(folder: io.Folder, path: Str) fails io.Error {
  remove_if(folder, work_path(path), _ => true)

  // A run that was cut short may have removed it, or named the file, and not have synced that.
  folder.sync(path[..path.find_last('/') else 0])
}

// Removes the work on this file that restores from this address into this folder did.
pub fn discard_own(folder: io.Folder, listed: Manifest, address: Hash) fails io.Error {
  prefixes = [owner_prefix(address, listed.path), legacy_name(address, listed)]
  remove_if(
    folder,
    work_path(listed.path),
    draft => prefixes.any(own => draft.name.starts_with(own)),
  )
}

// Removes the work on a file that no later run could carry on from.
pub fn discard_if_empty(folder: io.Folder, path: Str) fails io.Error {
  remove_if(folder, work_path(path), entry => entry.stat.size == 0)
}

// Removes the work in and below `path` that restores from this address into this folder did. That
// on the `spared` files stays, since their paths may be other spellings of ones below `path`.
pub fn discard_below(folder: io.Folder, path: Str, address: Hash, spared: [Text]) fails io.Error {
  if folder.stat(path)?.kind is not some(:folder) { return }

  // No restore could have worked in a folder that's closed to the user, such as lost+found.
  entries = folder.walk(
    path,
    _ => true,
    (_, e) => {
      if e.reason is not :denied { fail e }
    },
  )

  spared_work = Set.of(spared.map(file => spellings.key(work_path(file))))
  for entry in entries {
    if not is_work_path(entry.name) { continue }
    work = if path.is_empty() { entry.name } else { "{path}/{entry.name}" }
    if spared_work.has(spellings.key(work)) { continue }
    remove_if(folder, work, draft => draft.name.starts_with(owner_prefix(address, work)))
  }
}

// Removes a work folder's useless drafts, unless another run is using it. The folder goes with the
// last draft.
fn remove_if(folder: io.Folder, path: Str, is_useless: fn(io.Entry) -> Bool) fails io.Error {
  if folder.stat(path)?.kind is not some(:folder) { return }

  work = folder.subfolder(path)
  _lock = work.lock(wait: 0s) catch io.Error { reason: :busy, .. } { return }
  drafts = work.list()
  if drafts.all(draft => is_useless(draft)) { return folder.remove_tree(path) }
  for draft in drafts {
    if is_useless(draft) { work.remove_tree(draft.name) }
  }
}
