// Decides whether a restore replaces what's at a file's path. It changes nothing itself.
import file_details
import io
import ./disk
import ./downloader
import ./keeper { Keeper }
import ./manifest { Manifest }
import ./spellings { Spellings }

pub type Verdict = missing | right | replaceable(OldFile) | must_stay(Obstacle)

// `stat` describes the file as it was before it was compared, so a later change to it shows.
pub data OldFile { file: io.File, stat: io.Stat }

// Why something stays, though it isn't the file that was backed up.
pub table Obstacle | message: LogLine {
  not_regular      | "something other than a regular file is there"
  differs          | "a different file is there, and only --replace replaces it"
  unreadable       | "the file that's there can't be read, and only --replace replaces it"
  own_journal      | "it's this run's journal, so use another --journal"
  name_clash       | "this disk takes its name for that of another file, so choose one with --only"
}

pub unique type Judge {
  pub readonly may_replace: Bool,
  keeper: Keeper?,
  journal: io.Stat,
  spellings: Spellings,                           // Of the paths that were asked for.
  restored: Map<(Int, Int), List<Text>> = Map(),  // The paths, by their file's device and inode.
}

pub fn Judge.new(
  take spellings: Spellings,
  may_replace: Bool,
  keeper: Keeper?,
  journal: io.Stat,
) -> Judge {
  Judge { may_replace, keeper, journal, spellings }
}

// Fails if the disk or the server doesn't give what it takes to decide.
pub fn Judge.examine(self, folder: io.Folder, listed: Manifest) -> Verdict {
  // Only --replace makes a file replaceable.
  claim if succeeds and result is :replaceable(_) { @may_replace }

  path = listed.path
  found = folder.stat(path) else return :missing
  if found.kind is not :file { return :must_stay(:not_regular) }

  file = folder.open(path)
  stat = file.stat()
  fault = find_fault(file, listed) else return :right
  if stat.is_same_file(@journal) { return :must_stay(:own_journal) }
  if @was_restored_as_another(file, folder, path) { return :must_stay(:name_clash) }
  if not @may_replace { return :must_stay(fault) }
  if @is_right_for_another(file, folder, path) { return :must_stay(:name_clash) }

  // The name is chosen after the download, which would be wasted if there's none to be had.
  if @keeper is some(keeper) { _ = keeper.free_name(folder, path) }
  :replaceable(OldFile { file, stat })
}

// Returns none if the file is right.
fn find_fault(file: io.File, listed: Manifest) -> Obstacle? {
  is_right = listed.matches(file) catch io.Error { reason: disk.read_error, .. } {
    return :unreadable
  }

  if is_right { none } else { :differs }
}

// ## Names that clash
// Where case is ignored, two paths can be one name, so that restoring one would undo the other. It
// takes both `restored` and `spellings` to find that:
//
// - `restored` knows the files that this run has reported, whatever the server says of them later.
//   It also finds a spelling that `spellings` wouldn't think of, such as a FAT short name.
// - `spellings` knows the paths that the run hasn't yet reached. It also tells another spelling
//   from another hard link, which has the same inode but can be replaced by itself.

// Call this once the file at `path` is right, so that no later path undoes it.
pub fn Judge.note_restored(edit self, folder: io.Folder, path: Str) fails io.Error {
  stat = folder.stat(path) else fail folder.error(path, :missing)
  @restored.get_or_insert((stat.device, stat.inode), []).push(path)
}

fn Judge.was_restored_as_another(self, file: io.File, folder: io.Folder, path: Str) -> Bool {
  found = file_details.metadata_of(file)
  paths = @restored.get((found.device, found.inode)) else return false
  found.links == 1 or @spellings.others(folder, path).any(other => paths.has(other))
}

fn Judge.is_right_for_another(self, file: io.File, folder: io.Folder, path: Str) -> Bool {
  @spellings.others(folder, path).any(other => is_right_for(other, file))
}

// Fails if the server doesn't say, since the file may be right.
fn is_right_for(path: Str, file: io.File) -> Bool {
  sent = downloader.get_manifest(path) catch :refused(:rejected(404)) { return false }
  listed = sent.check() catch _ { return false }  // No file matches a flawed manifest.

  // A read error may pass, so the file gets a second reading before another backup takes its place.
  fault = find_fault(file, listed)
  fault is none or (fault is some(:unreadable) and find_fault(file, listed) is none)
}
