// Reads and changes the disk of the simulated machine that the command runs on.
import file_details
import io
import system
import server/scenarios { main_host }

// ## Reading

// Lists every file and folder below this one.
pub fn names_in(folder: Path) -> List<Text> {
  main_host().run_function(() => io.walk(folder, _ => true).map(entry => entry.name))
}

pub fn stats_in(folder: Path) -> List<io.Stat> {
  main_host().run_function(() => io.walk(folder, _ => true).map(entry => entry.stat))
}

pub fn mode_of(path: Str) -> Int? {
  main_host().run_function(() => file_details.metadata_in(io.Folder.open_to_read("."), path)?.mode)
}

pub fn modified_time(path: Path) -> system.FileTime? {
  main_host().run_function(() => io.stat(path)?.modified)
}

// `read_file` finds a file with hard links under only one of its names.
pub fn text_of(path: Str) -> Text {
  main_host().run_function(() => io.Folder.open_to_read("out").read_text(path))
}

// The contents of each file that was kept for out/a, in order.
pub fn kept_for_a() -> List<Text> {
  names_in("out").filter(name => name.starts_with("a.old")).map(name => text_of(name))
}

// ## Changing

pub fn move(from: Str, to: Str) {
  main_host().run_function(() => io.Folder.open_to_edit(".").rename(from, to))
}

// Puts a new file in the place of the old one, as an editor does.
pub fn save_anew(path: Path, contents: [u8]) {
  main_host().run_function(() => io.save(path, contents))
}

pub fn remove_tree(path: Path) { main_host().run_function(() => io.remove_tree(path)) }

pub fn point_link(link: Path, target: Path) {
  main_host().run_function(() => {
    io.remove(link)
    file_details.make_symlink(target, link)
  })
}

pub type Intruder = folder | pipe | link | dead_link

pub fn Intruder.put_at(self, path: Path) {
  main_host().run_function(() => {
    io.remove(path)
    match self {
      :folder => io.make_folders(path)
      :pipe => file_details.make_pipe(path, 0o600)
      :link => file_details.make_symlink("/here/data/a", path)
      :dead_link => file_details.make_symlink("/here/nowhere", path)
    }
  })
}

// That's so of a file with a damaged inode, and of a network mount that has gone away.
pub fn make_lookup_fail(path: Str) {
  main_host().edit_disk(disk => { disk.denied = [path] })
}

pub fn mend_lookups() { main_host().edit_disk(disk => disk.denied.clear()) }

pub fn use_fat_disk() {
  main_host().edit_disk(disk => {
    disk.fixed_mode = 0o755
    disk.supports_links = false
    disk.supports_new_renames = false
  })
}

pub fn ignore_case() {
  main_host().edit_disk(disk => { disk.ignores_case = true })
}
