// Keeps a file that a restore is about to replace, under another name in the same folder. The file
// isn't renamed, since a kill would then leave nothing under its own name.
import file_details
import io
import system { FsError }
import ./disk
import ./work_folder

// The old file can't be kept, so it mustn't be replaced.
pub data NotKept { reason: FsError }

pub fn NotKept.message(self) -> LogLine {
  if @reason is :invalid {
    return "the old file can't be kept: its name would be too long"
  }

  "the old file can't be kept: {@reason}"
}

pub type Keeper { listed: [Text] }

// `listed` has every path that the server lists, in byte order.
pub fn Keeper.new(listed: [Text]) -> Keeper { Keeper { listed } }

// Puts the file at `staged` in the place of `file`, which is open at `path`, for good. Returns
// where what it replaced is kept.
pub fn Keeper.replace(self, file: io.File, folder: io.Folder, path: Str, staged: Str) -> Text
    fails NotKept | io.Error {
  claim if succeeds {
    io.Folder.swap(from: staged, to: path) returned true
      or io.Folder.rename(from: staged, to: path) returned _
  }

  claim never uses files except [
    files.read,
    Keeper.keep,
    io.Folder.swap,
    io.Folder.rename,
    io.Folder.rename_new,
  ]

  kept = @keep(file, folder, path, scratch: work_folder.old_copy_name(staged))

  // Unlike a rename, a swap doesn't destroy a file that was saved at the last moment. Some disks
  // can't swap, and a file that's open for writing isn't swapped.
  is_swapped = folder.swap(staged, path) catch io.Error { reason: :busy, .. } { false }
  if not is_swapped {
    folder.rename(staged, path)
    return kept.name
  }

  if kept.covers(folder.stat(staged)) { return kept.name }
  name = @free_name(folder, path)
  folder.rename_new(staged, name)
  name
}

// A hard link to a file, or a copy of it as it `was`.
data Kept { name: Text, was: io.Stat, is_linked: Bool }

// Returns true if nothing is lost with the file that `found` describes. A link has any later edit,
// but a copy doesn't, and neither has a file that was saved in the first one's place.
fn Kept.covers(self, found: io.Stat?) -> Bool {
  found is some(now) and if @is_linked { now.is_same_file(@was) } else { now == @was }
}

// If the file has to be copied, the copy is at `scratch` until it's whole.
fn Keeper.keep(self, file: io.File, folder: io.Folder, path: Str, scratch: Str) -> Kept
    fails NotKept {
  // It has made a link and synced it, or named a finished copy. Neither call replaces anything.
  claim if succeeds {
    (any file_details.make_hard_link_in(_, from, to) returned _ {
      from == path and to == result.name
    }) or io.Folder.rename_new(from: scratch, to: result.name) returned _
  }

  claim if succeeds {
    after file_details.make_hard_link_in returned _ { io.Folder.sync returned _ }
  }

  claim before io.Folder.rename_new(_, from) { write_copy(scratch: from) returned _ }
  claim before io.Folder.remove(_, removed) { removed == scratch }
  claim never uses files except [
    files.read,
    file_details.make_hard_link_in,
    io.Folder.sync,
    io.Folder.rename_new,
    write_copy,
  ]

  name = @free_name(folder, path)
  {
    was = file.stat()
    is_linked = link(folder, path, name)
    if not is_linked {
      write_copy(file, was, folder, scratch)
      folder.rename_new(scratch, name)
    }

    kept = Kept { name, was, is_linked }
    if not kept.covers(folder.stat(path)) { fail file.error(:changed) }
    kept
  } catch error {
    fail NotKept { reason: error.reason }
  }
}

// Returns false if the file can't have another hard link. It may be on FAT, belong to another user
// or have too many already.
fn link(folder: io.Folder, path: Str, name: Str) -> Bool fails io.Error {
  file_details.make_hard_link_in(folder, path, name) catch error {
    if error.reason is :unsupported | :denied | :invalid { return false }
    fail error
  }

  folder.sync(name)
  folder.sync(disk.parent_of(path))
  true
}

fn write_copy(file: io.File, was: io.Stat, folder: io.Folder, scratch: Str) fails io.Error {
  claim never uses files except [
    files.read,
    io.Folder.remove,
    io.Folder.create_new,
    io.File.add,
    io.File.sync,
    file_details.copy_permissions,
    file_details.set_metadata,
  ]

  folder.remove(scratch)  // An earlier run may have left it.
  duplicate = folder.create_new(scratch, replacing: none)
  file.read_with(bytes => duplicate.add(bytes))
  if file.stat() != was { fail file.error(:changed) }

  if not file_details.copy_permissions(file, duplicate) { fail file.error(:denied) }
  file_details.set_metadata(duplicate, modified: was.modified)
  duplicate.sync()
}

// Returns the first of `path.old`, `path.old.2` and so on that neither the folder nor the server
// has.
pub fn Keeper.free_name(self, folder: io.Folder, path: Str) -> Text fails NotKept {
  var number = 1
  loop {
    name = if number == 1 { "{path}.old" } else { "{path}.old.{number}" }
    is_there = folder.exists(name) catch error { fail NotKept { reason: error.reason } }
    if not is_there and not @is_listed(name) { return name }
    number += 1
  }
}

// Returns true if the server lists this path, or one under it. That takes two searches, since
// `a.old.2` comes between `a.old` and `a.old/x`.
fn Keeper.is_listed(self, name: Str) -> Bool {
  below = "{name}/"
  @first_from(name) == name or (@first_from(below) is some(path) and path.starts_with(below))
}

fn Keeper.first_from(self, start: Str) -> Str? {
  @listed.get(@listed.partition_point(path => path < start))
}
