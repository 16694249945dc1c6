import file_details
import system { FakeDisk }

with Fs, Disk, FileInfo, FileControl = FakeDisk.new()

test "spellings that some disk takes for one name have one key" {
  (path, other) = each(("D/a", "d/A"), ("É", "e\u{301}"), ("Σ", "ς"), ("d./a..", "d/a"))
  expect key(path) == key(other)
}

test "a path that can't be followed is another name" {
  out = io.Folder.open_or_create("out")
  out.make_folders("d")
  out.save("d/a", "one")
  out.make_folders("d.", mode: 0)
  file_details.make_symlink_below(out, "D", "d")
  expect Spellings.of(["D/a", "d./a", "d/a"]).others(out, "d/a").is_empty()
  expect Spellings.of(["./a", "../a", "/a", "d/a", "d/a\u{0}"]).others(out, "d/a").is_empty()
}
