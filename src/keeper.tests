import file_details
import system { FakeDisk }

with Fs, Disk, FileInfo, FileControl = FakeDisk.new()

fn out() -> io.Folder { io.Folder.open_or_create("out") }

type Holder = nobody | file | folder | dead_link | listed_file | listed_folder

// None of these takes a name that d/a could be kept under.
const near_misses: List<Text> = [
  "a.old", "d/a", "d/a.ol", "d/a.old-x/y", "d/a.old.1", "d/a.old.20", "d/a.old.2x/y", "d/a.old0",
  "d/a.old.3é", "e/d/a.old",
]

test "the name is the first that neither the folder nor the server has" (holders: [Holder; 3]) {
  names = ["d/a.old", "d/a.old.2", "d/a.old.3", "d/a.old.4"]
  var listed: List<Text> = if each(false, true) { copy near_misses } else { [] }
  out().make_folders("d")
  for at, holder in holders {
    name = names[at]
    match holder {
      :nobody => {}
      :file => out().save(name, "")
      :folder => out().make_folders(name)
      :dead_link => file_details.make_symlink_below(out(), name, "nowhere")
      :listed_file => listed.push(name)
      :listed_folder => listed.push("{name}/x/y")
    }
  }

  listed.sort()
  expect Keeper.new(listed).free_name(out(), "d/a") == names[holders.find(:nobody) else 3]
}

test "the numbers go on past 9, though the list has 10 before 2" {
  listed = (["a.old"] + List.filled_by(10, at => "a.old.{at + 2}")).sorted()
  expect Keeper.new(listed).free_name(out(), "a") == "a.old.12"
}

fn replace_a(file: io.File) -> Text {
  out().save("staged", "one")
  Keeper.new([]).replace(file, out(), "a", "staged")
}

test "a file that can't be linked is copied, whatever an earlier run left" {
  out().save("a", "mine")
  out().save("staged.old", "left over", mode: 0o400)
  FileControl.link_in.answer_next(:failed(each(:unsupported, :denied, :invalid)))

  file = out().open("a")
  expect replace_a(file) == "a.old" and out().read("a.old") == "mine".bytes
  expect out().stat("a.old")?.inode != file.stat().inode
}

test "a file that has lost its name to another isn't taken for kept" {
  Fs.supports_links = each(true, false)
  out().save("a", "mine")
  file = out().open("a")
  out().save("a", "newer")
  expect replace_a(file) fails NotKept { reason: :changed }
  expect out().read("a") == "newer".bytes
}

test "a file that's open for writing is replaced, and later writes go to the kept one" {
  writer = out().open_to_write("a")
  expect replace_a(out().open("a")) == "a.old"
  writer.add("mine")
  expect out().read("a") == "one".bytes and out().read("a.old") == "mine".bytes
}

test "a name may be as long as the disk allows, and no longer" {
  path = "n".repeat(251)
  expect Keeper.new([]).free_name(out(), path) == "{path}.old"

  out().save("{path}.old", "")
  expect Keeper.new([]).free_name(out(), path) fails NotKept { reason: :invalid }
}
