// Keeps a file that a restore is about to replace, under another name in the same folder. The file
// isn't renamed, since a kill would then leave nothing under its own name.
import file_details
import io
import system { FsError }

// The old file can't be kept, so it mustn't be replaced.
pub data NotKept { reason: FsError }

pub fn NotKept.message(self) -> LogLine {
  if @reason is :invalid {
    return "the old file can't be kept: its name would be too long"
  }

  "the old file can't be kept: {@reason}"
}

pub type Keeper { listed: [Text] }

// `listed` has every path that the server lists, in byte order.
pub fn Keeper.new(listed: [Text]) -> Keeper { Keeper { listed } }

// Gives `file`, which is open at `path`, a second name, for good. Returns that name.
pub fn Keeper.keep(self, file: io.File, folder: io.Folder, path: Str) -> Text fails NotKept {
  name = @free_name(folder, path)
  {
    file_details.make_hard_link_in(folder, path, name)
    folder.sync(name)
    folder.sync(path[..path.find_last('/') else 0])

    // Syncs take time, and a file that was saved in its place meanwhile hasn't been kept.
    if folder.stat(path) is not some(now) or not now.is_same_file(file.stat()) {
      fail file.error(:changed)
    }
  } catch error {
    fail NotKept { reason: error.reason }
  }

  name
}

// Returns the first of `path.old`, `path.old.2` and so on that neither the folder nor the server
// has.
pub fn Keeper.free_name(self, folder: io.Folder, path: Str) -> Text fails NotKept {
  var number = 1
  loop {
    name = if number == 1 { "{path}.old" } else { "{path}.old.{number}" }
    is_there = folder.exists(name) catch error { fail NotKept { reason: error.reason } }
    if not is_there and not @is_listed(name) { return name }
    number += 1
  }
}

// Returns true if the server lists this path, or one under it. That takes two searches, since
// `a.old.2` comes between `a.old` and `a.old/x`.
fn Keeper.is_listed(self, name: Str) -> Bool {
  below = "{name}/"
  @first_from(name) == name or (@first_from(below) is some(path) and path.starts_with(below))
}

fn Keeper.first_from(self, start: Str) -> Str? {
  @listed.get(@listed.partition_point(path => path < start))
}
