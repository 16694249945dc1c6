import file_details
import system { FakeDisk }
import ./cleanup
import ./manifest { Chunk }

with Fs, Disk, FileInfo, FileControl = FakeDisk.new()

fn out() -> io.Folder { io.Folder.open_or_create("out") }
fn vault() -> Hash { Hash.of("vault") }

fn manifest_of(path: Str, contents: [u8]) -> Manifest {
  chunk = Chunk { hash: Hash.of(contents), offset: 0, size: contents.size }
  Manifest { path, size: contents.size, chunks: [chunk] }
}

fn draft_with(listed: Manifest, contents: [u8]) -> Draft {
  var draft = open(out(), listed, vault())
  draft.add(contents)
  draft
}

fn restore(path: Str, contents: [u8]) {
  listed = manifest_of(path, contents)
  draft_with(listed, contents).publish(out(), listed)
  cleanup.after_restored_file(out(), path)
}

fn mode_of(path: Str) -> Int? { file_details.metadata_in(out(), path)?.mode }

test "a draft becomes a private file in private folders, and leaves nothing else" {
  path = "a/b/" + each("c", "c".repeat(255))
  restore(path, "one")
  Disk.restart(each(0..10))

  expect out().read(path) == "one".bytes and out().list_names("a/b").size == 1
  expect mode_of("a") == 0o700 and mode_of("a/b") == 0o700 and mode_of(path) == 0o600
}

test "a draft that isn't the manifest's file doesn't get its name" {
  listed = manifest_of("a", "one")
  expect draft_with(listed, each("", "on", "two", "one more"))
    .publish(out(), listed) fails io.Error { reason: :changed, .. }
  expect not out().exists("a")
}

test "nor does it replace a file" {
  listed = manifest_of("a", "one")
  out().save("a", "mine")
  expect draft_with(listed, "two").replace(out(), listed) fails io.Error { reason: :changed, .. }
  expect out().read("a") == "mine".bytes
}

test "a file that's replaced keeps its permissions through a power cut" {
  listed = manifest_of("a", "one")
  out().save("a", "mine", mode: 0o750)
  _ = draft_with(listed, "one").replace(out(), listed)
  Disk.restart(each(0..10))
  expect out().read("a") == "one".bytes and mode_of("a") == 0o750
}

test "a file that's kept has its contents, permissions and time, through a power cut" {
  Fs.supports_links = each(true, false)
  Fs.supports_swaps = each(true, false)
  listed = manifest_of("d/a", "one")
  out().make_folders("d")
  out().save("d/a", "mine", mode: 0o750, durable: false)
  modified = system.FileTime.from_seconds(1_600_000_000, 123)
  file_details.set_metadata(out(), "d/a", modified: modified)

  expect draft_with(listed, "one").replace(out(), listed, Keeper.new([])) == "d/a.old"
  Disk.restart(each(0..10))
  expect out().read("d/a") == "one".bytes and mode_of("d/a") == 0o750
  expect out().read("d/a.old") == "mine".bytes and mode_of("d/a.old") == 0o750
  expect out().stat("d/a.old")?.modified == modified
}

test "a file that can't be kept isn't replaced" {
  path = "n".repeat(255)
  listed = manifest_of(path, "one")
  out().save(path, "mine")
  expect draft_with(listed, "one").replace(out(), listed, Keeper.new([])) fails NotKept { .. }
  expect out().read(path) == "mine".bytes
}

test "nothing is kept for a draft that isn't the manifest's file" {
  listed = manifest_of("a", "one")
  out().save("a", "mine")
  expect draft_with(listed, "two").replace(out(), listed, Keeper.new([])) fails io.Error { .. }
  expect not out().exists("a.old")
}

test "a file that has taken the name meanwhile stays" {
  listed = manifest_of("a", "one")
  draft = draft_with(listed, "one")
  out().save("a", "mine")
  expect draft.publish(out(), listed) fails io.Error { reason: :exists, .. }
  expect out().read("a") == "mine".bytes
}

test "a draft that's in use is neither opened nor removed by another run" {
  listed = manifest_of("a", "one")
  draft = draft_with(listed, "one")
  expect open(out(), manifest_of("a", "two"), vault()) fails io.Error { reason: :busy, .. }
  cleanup.after_restored_file(out(), "a")

  draft.publish(out(), listed)
  expect out().read("a") == "one".bytes
}

test "work that was given up is kept only if it has something in it" {
  (contents, names) = each(("", 0), ("o", 1))
  listed = manifest_of("a", "one")
  _ = draft_with(listed, contents)
  cleanup.after_failed_file(out(), listed, vault(), is_disk_full: false)
  expect out().list_names().size == names
}

test "a draft is carried on from its last chunk that's right" {
  chunks = List.filled_by(3, at => Chunk { hash: Hash.of("{at}{at}"), offset: 2 * at, size: 2 })
  listed = Manifest { path: "a", size: 6, chunks }
  (contents, kept) = each(("", 0), ("0", 0), ("001", 1), ("00x122", 1), ("001122x", 3))
  _ = draft_with(listed, contents)

  draft = open(out(), listed, vault())
  expect draft.chunks_kept == kept and draft.file().read_all() == "001122"[..2 * kept].bytes
}

test "a sweep takes only this address's work, below its folder, that no run is using" {
  for path in ["a", "b/c", "b/d/e", "bb/f"] { _ = draft_with(manifest_of(path, "one"), "o") }
  _in_use = draft_with(manifest_of("b/g", "one"), "o")
  {
    var other = open(out(), manifest_of("b/h", "one"), Hash.of("other"))
    other.add("o")
  }

  out().make_folders("b/closed", mode: 0)
  cleanup.after_complete_run(out(), "b", vault(), spared: [])
  kept = ["a", "b/c", "b/d/e", "bb/f", "b/g", "b/h"].filter(
    path => out().exists(work_folder.path_for(path))
  )
  expect kept == ["a", "bb/f", "b/g", "b/h"]
}
