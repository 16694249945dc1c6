// Backups of files and folders that change during the run.
import file_details
import io
import server/scenarios {
  Peers, main_host, peer_address, read_file_bytes, run_command, set_peer, start_command, wait,
  write_file,
}
import ../sample_data { noise }
import ./fake_server { Vault }
import ./machine { make_lookup_fail, mend_lookups, move, remove_tree, save_anew }
import ./runs {
  back_up, backup_words, is_backed_up, meddle_at_each_file_operation, start_afresh, with_files,
}

with scenarios
with Peers = Vault {}

test "a folder that's renamed while the run lists files isn't missed without a word" {
  with_files([], () => {
    meddle_at_each_file_operation(
      backup_words(),
      prepare: () => {
        start_afresh()
        write_file("data/a/b", "1")
      },
      meddle: () => move("data/a", "data/c"),
      check: (run, _) => { expect run.exit_code == 1 or Peers.files.size == 1 },
    )
  })
}

const tree: List<Text> = ["a", "b/c", "b/d/e", "b/f", "g"]

test "trouble with one name leaves out only what's under it, and the run says so" {
  troubled = each("a", "b", "b/c", "b/d", "b/d/e", "g")
  is_moved = each(false, true)  // Or else it can't be looked up.
  others = tree.filter(name => not name.starts_with(troubled))
  with_files([], () => {
    meddle_at_each_file_operation(
      backup_words(),
      prepare: () => {
        remove_tree("data")
        for name in tree { write_file("data/{name}", name) }
        Peers.files.clear()
      },
      meddle: () => {
        path = "data/{troubled}"
        if is_moved { move(path, "data/moved") } else { make_lookup_fail(path) }
      },
      check: (run, _) => {
        mend_lookups()
        expect others.all(name => is_backed_up(name))

        // What was moved may be saved under its new name, and also reported under its old one.
        is_old_name_reported = is_moved and run.stderr.contains("no such file or folder")
        if Peers.files.size == tree.size and not is_old_name_reported {
          expect run.exit_code == 0
        } else {
          expect run.exit_code == 1 and run.stderr.starts_with("chunkup: {troubled}")
        }
      },
    )
  })
}

test "a file that's overwritten during its upload keeps its earlier backup" {
  with_files([("data/a", "old")], () => {
    expect back_up().exit_code == 0
    write_file("data/a", "new")

    // The file is read for its hashes after 10 s, and again for the upload after the slow query.
    set_peer("vault", :slow(10s))
    process = start_command(backup_words("--rate 6"))
    wait(15s)
    write_file("data/a", "NEW")

    expect process.wait_for_exit(1m) == 1 and process.stderr().contains("a: not backed up")
    expect Peers.files["a"] == "old".bytes
  })
}

fn large_chunks() -> Text { "data --server {peer_address("vault")} --chunk-size 8192" }

// The versions differ only at their ends, and the server has both. So a manifest with the old start
// and the new end needs no upload, and only the check of the file's size and time can stop it.
test "a file that's rewritten at any point of a run is never saved half old and half new" {
  before = concat(["old", "-".repeat(200_000), "old"])
  after = concat(["new", "-".repeat(each(200_000, 150_000, 250_000)), "new"])
  with_files([], () => {
    meddle_at_each_file_operation(
      large_chunks(),
      prepare: () => {
        start_afresh()
        for version in [after, before] {
          write_file("data/a", version)
          expect run_command(large_chunks()).exit_code == 0
        }
      },
      meddle: () => write_file("data/a", after),
      check: (run, _) => {
        if run.exit_code == 0 {
          expect Peers.files["a"] == before or Peers.files["a"] == after
        } else {
          expect run.exit_code == 1 and run.stderr.starts_with("chunkup: a: not backed up")
          expect Peers.files["a"] == before
        }
      },
    )
  })
}

// As a write through a memory mapping does, or `cp -p`.
fn write_keeping_time(path: Path, contents: [u8]) {
  main_host().run_function(() => {
    time = io.open(path).stat().modified
    io.open_to_write(path).write_at(0, contents)
    file_details.set_times(path, modified: time, accessed: time)
  })
}

test "a rewrite that keeps a file's size and time doesn't spoil its backup" {
  before = concat(["old", "-".repeat(200_000), "old"])
  after = concat(["new", "-".repeat(200_000), "new"])
  with_files([], () => {
    meddle_at_each_file_operation(
      large_chunks(),
      prepare: () => {
        start_afresh()
        write_file("data/a", before)
        expect run_command(large_chunks()).exit_code == 0
      },
      meddle: () => write_keeping_time("data/a", after),
      check: (_, _) => {
        saved = Peers.files["a"]
        expect saved.starts_with("old") == saved.ends_with("old")
      },
    )
  })
}

type Writer = in_place | keeping_time | by_rename

fn Writer.write(self, path: Path, contents: [u8]) {
  match self {
    :in_place => main_host().run_function(() => io.open_to_write(path).write_at(0, contents))
    :keeping_time => write_keeping_time(path, contents)
    :by_rename => save_anew(path, contents)
  }
}

test "however a file is written during a run, its backup is a version that it really had" {
  before = noise(1, 200_000)
  var after = copy before
  for at in [each(0, 70_000), each(100_000, 199_999)] { after[at] +%= 1 }

  writer = each(Writer.all)
  with_files([("data/a", before)], () => {
    expect run_command(large_chunks()).exit_code == 0
    meddle_at_each_file_operation(
      large_chunks(),
      prepare: () => write_file("data/a", before),
      meddle: () => writer.write("data/a", after),
      check: (run, write) => {
        is_old = Peers.files["a"] == before
        is_new = Peers.files["a"] == after
        expect is_old or is_new
        if write is none { expect run.exit_code == 0 and is_old }
      },
    )
  })
}

test "a file that grows after it was read is saved as it was then" {
  with_files([("data/a", "first")], () => {
    set_peer("vault", :slow(10s))
    process = start_command(backup_words())
    wait(5s)
    main_host().run_function(() => io.open_to_write("data/a").add(", and more"))

    expect process.wait_for_exit(1m) == 0 and Peers.files["a"] == "first".bytes
    expect read_file_bytes("data/a") == "first, and more".bytes
  })
}
