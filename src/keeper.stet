// Keeps a file that a restore is about to replace, under another name in the same folder.
import io
import system { FsError }

// The old file can't be kept, so it mustn't be replaced.
pub data NotKept { reason: FsError }

pub type Keeper { listed: [Text] }

// `listed` has every path that the server lists, in byte order.
pub fn Keeper.new(listed: [Text]) -> Keeper { Keeper { listed } }

// Returns the first of `path.old`, `path.old.2` and so on that neither the folder nor the server
// has.
pub fn Keeper.free_name(self, folder: io.Folder, path: Str) -> Text fails NotKept {
  var number = 1
  loop {
    name = if number == 1 { "{path}.old" } else { "{path}.old.{number}" }
    is_there = folder.exists(name) catch error { fail NotKept { reason: error.reason } }
    if not is_there and not @is_listed(name) { return name }
    number += 1
  }
}

// Returns true if the server lists this path, or one under it. That takes two searches, since
// `a.old.2` comes between `a.old` and `a.old/x`.
fn Keeper.is_listed(self, name: Str) -> Bool {
  below = "{name}/"
  @first_from(name) == name or (@first_from(below) is some(path) and path.starts_with(below))
}

fn Keeper.first_from(self, start: Str) -> Str? {
  @listed.get(@listed.partition_point(path => path < start))
}
