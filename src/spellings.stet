// Finds the paths that a disk takes for one name, as one that ignores case does. Their text says
// which of them might be, and the disk says which are.
import io
import unicode
import ./disk

// Paths that may be one name have the same key. FAT also ignores the dots at the end of a name.
pub fn key(path: Str) -> Text {
  path.split('/').map(name => unicode.name_key(name.trim_end_chars("."))).join("/")
}

pub type Spellings { by_key: Map<Text, List<Text>> }

pub fn Spellings.of(paths: [Text]) -> Spellings {
  Spellings { by_key: paths.group_by(path => key(path)) }
}

// Returns the other paths that are the same name as `path`, where there has to be a file.
pub fn Spellings.others(self, folder: io.Folder, path: Str) -> List<Text> fails io.Error {
  var found = List<Text>()
  for other in @by_key.get(key(path)) else return [] {
    if other != path and is_same_name(folder, path, other) { found.push(other) }
  }

  found
}

// Hard links lead to one file too, but they're in two folders, or their folder lists them both.
fn is_same_name(folder: io.Folder, path: Str, other: Str) -> Bool fails io.Error {
  if not is_same_file(folder, path, other) { return false }
  if not is_same_file(folder, disk.parent_of(path), disk.parent_of(other)) { return false }

  (name, other_name) = (disk.name_of(path), disk.name_of(other))
  if name == other_name { return true }
  names = folder.list_names(disk.parent_of(path))
  not (names.has(name) and names.has(other_name))
}

fn is_same_file(folder: io.Folder, path: Str, other: Str) -> Bool fails io.Error {
  stat = folder.stat(path) else return false

  // Such trouble with only one of them means that it leads elsewhere. A failing disk says nothing.
  found = folder.stat(other) catch io.Error { reason: :denied | :link | :invalid, .. } { none }
  found is some(other_stat) and other_stat.is_same_file(stat)
}
