// These tests run the real main against a fake server, on a simulated disk, network and clock.
import file_details
import io
import tasks
import server/scenarios {
  Behavior, CommandResult, FakeResponse, Peers, checkpoint, main_host, peer_address, read_file,
  read_file_bytes, remove_file, run_command, set_disk_fault, set_peer, set_peer_behavior,
  start_command, wait, wait_for, write_file,
}
import ./sample_data { noise }
import ./end_to_end/fake_server {
  Vault, expect_ten_tries, has_no_repeated_upload, hash_of, shortest_gap,
}
import ./end_to_end/machine { make_lookup_fail, mend_lookups, move, point_link, remove_tree }
import ./end_to_end/runs {
  back_up, backup_words, is_backed_up, journal_file, meddle_at_each_file_operation, names_not,
  run_patiently, start_afresh, with_files, with_variables,
}

with scenarios
with Peers = Vault {}

// ## On a good link

test "every file is backed up, and a second run sends nothing" {
  large = noise(1, 9000)
  with_files([("data/a", large), ("data/sub/copy", large), ("data/sub/empty", "")], () => {
    expect back_up() == CommandResult {
      stdout: """
        a: 9,000 bytes sent, 0 skipped
        sub/copy: 0 bytes sent, 9,000 skipped
        sub/empty: 0 bytes sent, 0 skipped
        Backed up 3 files: 9,000 bytes sent, 9,000 skipped

        """,
    }

    expect ["a", "sub/copy", "sub/empty"].all(name => is_backed_up(name))
    expect back_up().stdout.ends_with("Backed up 3 files: 0 bytes sent, 18,000 skipped\n")
  })
}

test "an insertion sends only the chunks near it" {
  original = noise(1, 9000)
  with_files([("data/a", original)], () => {
    expect back_up().exit_code == 0

    // This lands in a chunk of 516 bytes.
    write_file("data/a", concat([original[..4000], "new", original[4000..]]))
    expect back_up().stdout.starts_with("a: 519 bytes sent, 8,484 skipped\n") and is_backed_up("a")
  })
}

test "what can't be read is reported, and the rest is backed up" {
  with_files([("data/a", "1"), ("data/b/c", "2"), ("data/d", "3")], () => {
    main_host().run_function(() => {
      file_details.chmod("data/a", 0)
      file_details.chmod("data/b", 0)
    })

    expect back_up() == CommandResult {
      exit_code: 1,
      stdout: "d: 1 byte sent, 0 skipped\nBacked up 1 file: 1 byte sent, 0 skipped\n",
      stderr: """
        chunkup: b: not backed up: access is denied
        chunkup: a: not backed up: access is denied
        chunkup: the backup is incomplete

        """,
    }

    expect Peers.files.keys() == ["d"]
  })
}

test "a folder that can't be listed is enough to make the backup incomplete" {
  with_files([("data/a/b", "1"), ("data/c", "2")], () => {
    main_host().run_function(() => file_details.chmod("data/a", 0))
    expect back_up().exit_code == 1 and Peers.files.keys() == ["c"]
  })
}

test "a name that can't be looked up doesn't keep the files beside it from being backed up" {
  with_files([("data/a", "1"), ("data/bad", "2"), ("data/c", "3")], () => {
    make_lookup_fail("data/bad")
    run = back_up()
    expect run.stderr
      == "chunkup: bad: not backed up: access is denied\nchunkup: the backup is incomplete\n"
    expect run.exit_code == 1 and Peers.files.keys() == ["a", "c"]
  })
}

test "a folder that's renamed while the run lists files isn't missed without a word" {
  with_files([], () => {
    meddle_at_each_file_operation(
      backup_words(),
      prepare: () => {
        start_afresh()
        write_file("data/a/b", "1")
      },
      meddle: () => move("data/a", "data/c"),
      check: (run, _) => { expect run.exit_code == 1 or Peers.files.size == 1 },
    )
  })
}

const tree: List<Text> = ["a", "b/c", "b/d/e", "b/f", "g"]

test "trouble with one name leaves out only what's under it, and the run says so" {
  troubled = each("a", "b", "b/c", "b/d", "b/d/e", "g")
  is_moved = each(false, true)  // Or else it can't be looked up.
  others = tree.filter(name => not name.starts_with(troubled))
  with_files([], () => {
    meddle_at_each_file_operation(
      backup_words(),
      prepare: () => {
        remove_tree("data")
        for name in tree { write_file("data/{name}", name) }
        Peers.files.clear()
      },
      meddle: () => {
        path = "data/{troubled}"
        if is_moved { move(path, "data/moved") } else { make_lookup_fail(path) }
      },
      check: (run, _) => {
        mend_lookups()
        expect others.all(name => is_backed_up(name))

        // What was moved may be saved under its new name, and also reported under its old one.
        is_old_name_reported = is_moved and run.stderr.contains("no such file or folder")
        if Peers.files.size == tree.size and not is_old_name_reported {
          expect run.exit_code == 0
        } else {
          expect run.exit_code == 1 and run.stderr.starts_with("chunkup: {troubled}")
        }
      },
    )
  })
}

test "every file is found, even if it's hidden, deep or oddly named" {
  names: List<Text> = [".a", ".git/b", "c/".repeat(40) + "d", "e\\ \"%2f\" é", "f\ng"]
  with_files([], () => {
    for name in names { write_file("data/{name}", name) }
    run = back_up()
    expect run.exit_code == 0 and names.all(name => is_backed_up(name))
    expect run.stdout.lines().size == names.size + 1  // A name can't add a line to the report.
  })
}

test "a link is passed over, and never followed" {
  with_files([("data/a", "1"), ("private", "2")], () => {
    main_host().run_function(() => file_details.make_symlink("../private", "data/link"))
    run = back_up()
    expect run.exit_code == 0 and run.stderr.contains("link: passed over")
    expect Peers.files.keys() == ["a"]
  })
}

test "a restore's work folder is passed over, and nothing else with a name like it" {
  work = ".chunkup-unfinished-{"0".repeat(64)}"
  kept: List<Text> = [".chunkup-unfinished-0/a", "b/{work}", "c{work}/d"]
  with_files([("data/{work}/draft", "1"), ("data/a/{work}/draft", "2")], () => {
    for name in kept { write_file("data/{name}", name) }
    run = back_up()
    expect run.exit_code == 0 and Peers.files.keys() == kept
    expect run.stderr.count("passed over, since it's a restore's unfinished work") == 2
  })
}

test "a backup that finds no regular file says so, and fails" {
  with_files([("elsewhere/a", "1")], () => {
    main_host().run_function(() => io.make_folders("data/empty"))
    is_linked = each(false, true)
    if is_linked { point_link("data/link", "../elsewhere") }

    warning = "chunkup: link: passed over, since it isn't a regular file\n"
    expect back_up() == CommandResult {
      exit_code: 1,
      stdout: "Backed up 0 files: 0 bytes sent, 0 skipped\n",
      stderr: (if is_linked { warning } else { "" }) + "chunkup: found nothing to back up\n",
    }

    write_file("data/a", "")
    expect back_up().exit_code == 0
  })
}

test "a file that can't be backed up isn't called nothing" {
  with_files([("data/b/c", "1")], () => {
    make_lookup_fail(each("data/b", "data/b/c"))
    run = back_up()
    expect run.exit_code == 1 and run.stderr.ends_with("chunkup: the backup is incomplete\n")
    expect not run.stderr.contains("nothing")
  })
}

test "a folder with only unfinished work has nothing to back up, but is remembered or refused" {
  work = ".chunkup-unfinished-{"0123456789abcdef".repeat(4)}"
  totals = "Backed up 0 files: 0 bytes sent, 0 skipped\n"
  with_files([("disk/{work}/part", "one"), ("other/sub/{work}/part", "two")], () => {
    for (arguments, exit_code, stdout, complaint) in [
      ("disk", 1, totals, "nothing"),
      ("other", 2, "", "--moved"),
      ("other --moved", 1, totals, "nothing"),
      ("disk", 2, "", "other"),
    ] {
      run = run_command("{arguments} --server http://127.0.0.1:1 --journal j")
      expect run.exit_code == exit_code and run.stdout == stdout and run.stderr.contains(complaint)
    }
  })
}

test "a chunk size of 255 is refused, and the largest size and rate are taken" {
  work = ".chunkup-unfinished-{"0123456789abcdef".repeat(4)}"
  totals = "Backed up 0 files: 0 bytes sent, 0 skipped\n"
  with_files([("photos/index.db", "one"), ("disk/{work}/part", "two")], () => {
    for (arguments, exit_code, stdout, complaint) in [
      ("photos --server http://127.0.0.1:1 --chunk-size 255", 2, "", "--chunk-size"),
      ("disk --server http://127.0.0.1:1 --chunk-size 16777216 --rate 60000", 1, totals, "nothing"),
      ("photos --server http://127.0.0.1:1/", 2, "", "--moved"),  // So that run did begin.
    ] {
      run = run_command("{arguments} --journal j")
      expect run.exit_code == exit_code and run.stdout == stdout and run.stderr.contains(complaint)
    }
  })
}

test "a server that refuses the user stops the run" {
  with_files([("data/a", "1"), ("data/b", "2")], () => {
    set_peer("vault", :status(401))
    expect back_up() == CommandResult {
      exit_code: 3,
      stdout: "Backed up 0 files: 0 bytes sent, 0 skipped\n",
      stderr: "chunkup: stopped early: the server responded with status 401\n",
    }
  })
}

test "a refused manifest stops the run only if the others would be refused too" {
  with_files([("data/a", "1"), ("data/b", "2")], () => {
    (status, exit_code, manifests) = each((each(400, 409, 413, 422), 1, 2), (403, 3, 1))
    set_peer_behavior("vault", Behavior { path: "/manifests", response: :status(status) })
    since = checkpoint()
    expect back_up().exit_code == exit_code
    expect since.outgoing_calls("POST /manifests").size == manifests
  })
}

test "a journal that can't be added to stops the run" {
  with_files([("data/a", "1"), ("data/b", "2")], () => {
    set_peer("vault", :slow(10s))
    process = start_command(backup_words())
    wait(5s)
    set_disk_fault(:full)

    expect process.wait_for_exit(1m) == 3
    expect process.stderr().starts_with("chunkup: stopped early: can't add to the journal")
    expect Peers.chunks.size == 1 and Peers.files.is_empty()
  })
}

test "a chunk that's too large for the server is sent once, and the user is told what to change" {
  with_files([("data/a", List.filled(3 * 1024, u8(0))), ("data/b", "1")], () => {
    Peers.max_upload_bytes = 1024
    since = checkpoint()
    expect back_up() == CommandResult {
      exit_code: 3,
      stdout: "Backed up 0 files: 0 bytes sent, 0 skipped\n",
      stderr: "chunkup: stopped early: the server won't take a chunk of 1024 bytes, "
        + "so lower --chunk-size\n",
    }

    expect since.outgoing_calls("POST").size == 2  // The query, and one upload.
  })
}

test "a server that takes one chunk, but not a full batch, gets the file" {
  with_files([("data/a", noise(1, 5000))], () => {
    Peers.max_upload_bytes = 1400
    expect back_up().stdout.starts_with("a: 5,000 bytes sent") and is_backed_up("a")
  })
}

test "a file that's overwritten during its upload keeps its earlier backup" {
  with_files([("data/a", "old")], () => {
    expect back_up().exit_code == 0
    write_file("data/a", "new")

    // The file is read for its hashes after 10 s, and again for the upload after the slow query.
    set_peer("vault", :slow(10s))
    process = start_command(backup_words("--rate 6"))
    wait(15s)
    write_file("data/a", "NEW")

    expect process.wait_for_exit(1m) == 1 and process.stderr().contains("a: not backed up")
    expect Peers.files["a"] == "old".bytes
  })
}

fn large_chunks() -> Text { "data --server {peer_address("vault")} --chunk-size 8192" }

// The versions differ only at their ends, and the server has both. So a manifest with the old start
// and the new end needs no upload, and only the check of the file's size and time can stop it.
test "a file that's rewritten at any point of a run is never saved half old and half new" {
  before = concat(["old", "-".repeat(200_000), "old"])
  after = concat(["new", "-".repeat(each(200_000, 150_000, 250_000)), "new"])
  with_files([], () => {
    meddle_at_each_file_operation(
      large_chunks(),
      prepare: () => {
        start_afresh()
        for version in [after, before] {
          write_file("data/a", version)
          expect run_command(large_chunks()).exit_code == 0
        }
      },
      meddle: () => write_file("data/a", after),
      check: (run, _) => {
        if run.exit_code == 0 {
          expect Peers.files["a"] == before or Peers.files["a"] == after
        } else {
          expect run.exit_code == 1 and run.stderr.starts_with("chunkup: a: not backed up")
          expect Peers.files["a"] == before
        }
      },
    )
  })
}

// As a write through a memory mapping does, or `cp -p`.
fn write_keeping_time(path: Path, contents: [u8]) {
  main_host().run_function(() => {
    time = io.open(path).stat().modified
    io.open_to_write(path).write_at(0, contents)
    file_details.set_times(path, modified: time, accessed: time)
  })
}

test "a rewrite that keeps a file's size and time doesn't spoil its backup" {
  before = concat(["old", "-".repeat(200_000), "old"])
  after = concat(["new", "-".repeat(200_000), "new"])
  with_files([], () => {
    meddle_at_each_file_operation(
      large_chunks(),
      prepare: () => {
        start_afresh()
        write_file("data/a", before)
        expect run_command(large_chunks()).exit_code == 0
      },
      meddle: () => write_keeping_time("data/a", after),
      check: (_, _) => {
        saved = Peers.files["a"]
        expect saved.starts_with("old") == saved.ends_with("old")
      },
    )
  })
}

type Writer = in_place | keeping_time | by_rename

fn Writer.write(self, path: Path, contents: [u8]) {
  match self {
    :in_place => main_host().run_function(() => io.open_to_write(path).write_at(0, contents))
    :keeping_time => write_keeping_time(path, contents)
    :by_rename => main_host().run_function(() => io.save(path, contents))
  }
}

test "however a file is written during a run, its backup is a version that it really had" {
  before = noise(1, 200_000)
  var after = copy before
  for at in [each(0, 70_000), each(100_000, 199_999)] { after[at] +%= 1 }

  writer = each(Writer.all)
  with_files([("data/a", before)], () => {
    expect run_command(large_chunks()).exit_code == 0
    meddle_at_each_file_operation(
      large_chunks(),
      prepare: () => write_file("data/a", before),
      meddle: () => writer.write("data/a", after),
      check: (run, write) => {
        is_old = Peers.files["a"] == before
        is_new = Peers.files["a"] == after
        expect is_old or is_new
        if write is none { expect run.exit_code == 0 and is_old }
      },
    )
  })
}

test "a file that grows after it was read is saved as it was then" {
  with_files([("data/a", "first")], () => {
    set_peer("vault", :slow(10s))
    process = start_command(backup_words())
    wait(5s)
    main_host().run_function(() => io.open_to_write("data/a").add(", and more"))

    expect process.wait_for_exit(1m) == 0 and Peers.files["a"] == "first".bytes
    expect read_file_bytes("data/a") == "first, and more".bytes
  })
}

test "a run that can't begin says why" {
  with_files([("data/a", "1")], () => {
    expect run_command("missing --server {peer_address("vault")}")
      == CommandResult { exit_code: 2, stderr: "chunkup: \"missing\": no such file or folder\n" }
    expect run_command("data --server vault") == CommandResult {
      exit_code: 2,
      stderr: "chunkup: --server has to be an http or https address\n",
    }

    expect back_up("--rate 0").exit_code == 2
  })
}

test "if the server has lost chunks, the user is told which journal to delete" {
  with_files([("data/a", "1")], () => {
    expect back_up("--journal journals").exit_code == 0
    Peers.chunks.clear()
    write_file("data/b", "2")

    run = back_up("--journal journals")
    expect run.exit_code == 1
      and run.stderr.starts_with("chunkup: a: not backed up: the server has lost")
    expect Peers.chunks.size == 1 and is_backed_up("b")

    remove_file(run.stderr.split('"').get(1) else panic("it names no file"))
    expect back_up("--journal journals").exit_code == 0 and Peers.chunks.size == 2
  })
}

test "what one server confirmed is still sent to another" {
  other = peer_address("other")
  with_files([("data/a", "1")], () => {
    expect back_up().exit_code == 0
    Peers.chunks.clear()
    expect run_command("data --server {other}").stdout.starts_with("a: 1 byte sent")
  })
}

test "a closing slash on the address doesn't change the journal" {
  with_files([("data/a", "1")], () => {
    (first, second) = each(("", "/"), ("/", ""))
    expect run_command("data --server {peer_address("vault")}{first}").exit_code == 0

    since = checkpoint()
    expect run_command("data --server {peer_address("vault")}{second}").exit_code == 0
    expect since.outgoing_calls("POST").size == 1  // The manifest, with no query before it.
    expect since.outgoing_calls("POST /manifests").size == 1
  })
}

test "another path on the same host has a journal of its own" {
  with_files([("data/a", "1")], () => {
    expect back_up().exit_code == 0

    since = checkpoint()
    slash = each("", "/")
    expect run_command("data --server {peer_address("vault")}/videos{slash}").exit_code == 3  // 404
    expect since.outgoing_calls("POST /videos/chunks/query").size == 1
  })
}

// If its place or its format changed, a new release would forget what the last one had confirmed.
test "the journal is in the state folder, and is named by the hash of the address" {
  name = hash_of(peer_address("vault"))
  (state, options, folder) = each(
    ("OTHER=state", "", "home/.local/state/chunkup"),
    ("XDG_STATE_HOME=/tmp/state", "", "/tmp/state/chunkup"),
    ("XDG_STATE_HOME=/tmp/state", "--journal named", "named"),
  )

  variables: [Str] = ["HOME=home", state]
  with_variables(variables, [("data/a", "1")], () => {
    expect back_up(options).exit_code == 0
    expect read_file("{folder}/{name}.journal") == """
      folder %2Fhere%2Fdata {hash_of("/here/data")}
      {hash_of("1")}

      """
  })
}

test "a folder that has the journal in it can be backed up" {
  with_files([("data/a", "1")], () => {
    expect back_up("--journal data/journals").exit_code == 0
    expect back_up("--journal data/journals").exit_code == 0 and Peers.files.size == 2
  })
}

test "the token goes with every request, and isn't logged or sent in the clear" {
  variables: [Str] = ["HOME=home", "CHUNKUP_TOKEN=placeholder-token"]
  with_variables(variables, [("data/a", "1")], () => {
    since = checkpoint()
    expect back_up().exit_code == 0
    expect since.outgoing_calls("POST").map(call => call.header("authorization"))
      == List.filled(3, "Bearer placeholder-token")
    expect not since.was_logged("placeholder-token")
    expect run_command("data --server http://backup.example") == CommandResult {
      exit_code: 2,
      stderr: "chunkup: CHUNKUP_TOKEN has to be just the token, and needs an https server\n",
    }
  })
}

// ## One folder for each address

fn with_two_folders(story: fn()) {
  with_files([("photos/index.db", "one"), ("videos/index.db", "two")], story)
}

fn back_up_folder(arguments: Str) -> CommandResult {
  run_command("{arguments} --server {peer_address("vault")}")
}

test "a second folder is refused, and the first is known however it's spelled" {
  other = peer_address("other")
  with_two_folders(() => {
    expect back_up_folder("photos").exit_code == 0

    since = checkpoint()
    refused = back_up_folder("videos")
    expect Peers.files["index.db"] == "one".bytes and since.outgoing_calls("POST").is_empty()
    expect refused == CommandResult {
      exit_code: 2,
      stderr: "chunkup: this address has the backup of /here/photos, so use another address, "
        + "or --moved if this folder replaces that one\n",
    }

    point_link("link", "photos")
    for spelling in ["./photos/", "link"] {
      run = back_up_folder(spelling)
      expect run.exit_code == 0
      expect run.stdout.ends_with("Backed up 1 file: 0 bytes sent, 3 skipped\n")
    }

    expect run_command("videos --server {other}").exit_code == 0
  })
}

test "a folder that was renamed needs --moved once, and its old name is then refused" {
  with_two_folders(() => {
    expect back_up_folder("photos").exit_code == 0
    move("photos", "pictures")
    expect back_up_folder("pictures").exit_code == 2

    since = checkpoint()
    run = back_up_folder("pictures --moved")
    expect run.exit_code == 0
    expect run.stdout.ends_with("Backed up 1 file: 0 bytes sent, 3 skipped\n")
    expect since.outgoing_calls("POST").size == 1
    expect since.outgoing_calls("POST /manifests").size == 1

    expect back_up_folder("pictures").exit_code == 0
    write_file("photos/index.db", "new")
    expect back_up_folder("photos").exit_code == 2
  })
}

test "--moved takes no value, and excuses no other mistake" {
  (arguments, complaint) = each(
    ("pictures --server http://127.0.0.1:1 --journal j --moved", "pictures"),
    ("photos/index.db --moved --server http://127.0.0.1:1 --journal j", "folder"),
    ("--moved photos --journal j", "--server"),
    ("photos --server ftp://127.0.0.1 --journal j --moved", "https"),
    ("photos --server http://127.0.0.1:1 --journal j --moved=no", "--moved"),
  )

  with_two_folders(() => {
    run = run_command(arguments)
    expect run.exit_code == 2 and run.stdout == "" and run.stderr.contains(complaint)
  })
}

test "a journal from before folders were remembered takes the next one, and keeps its chunks" {
  hash = hash_of("one")
  with_two_folders(() => {
    Peers.chunks[hash] = copy "one".bytes
    write_file(journal_file(), "{hash}\n")

    since = checkpoint()
    expect back_up_folder(each("photos", "photos --moved")).exit_code == 0
    expect back_up_folder("videos").exit_code == 2
    expect since.outgoing_calls("POST").size == 1  // The manifest, with no query before it.
  })
}

test "an empty folder is remembered too, and deleting the journal forgets it" {
  with_two_folders(() => {
    remove_file("photos/index.db")
    expect back_up_folder("photos").exit_code == 1 and back_up_folder("videos").exit_code == 2

    remove_file(journal_file())
    expect back_up_folder("videos").exit_code == 0
  })
}

test "the folder outlasts a kill or a power cut during the first request" {
  with_two_folders(() => {
    is_moved = each(false, true)
    if is_moved { expect back_up_folder("videos").exit_code == 0 }

    set_peer("vault", :stall)
    since = checkpoint()
    option = if is_moved { "--moved" } else { "" }
    _ = start_command("photos --server {peer_address("vault")} {option}")
    wait_for(1m, () => since.outgoing_calls("POST").size > 0)
    if each(true, false) { main_host().kill() } else { main_host().power_loss() }
    main_host().start()

    set_peer("vault", :ok)
    expect back_up_folder("videos").exit_code == 2 and back_up_folder("photos").exit_code == 0
  })
}

test "whatever fails, a run that makes a request has its folder remembered, and a 2 doesn't" {
  with_two_folders(() => {
    expect back_up_folder("photos").exit_code == 0

    since = checkpoint()
    run = simulate(() => back_up_folder("videos --moved"))
    has_called = since.outgoing_calls("POST").size > 0

    exit_codes = ["photos", "videos"].map(folder => back_up_folder(folder).exit_code)
    expect exit_codes.sorted() == [0, 2]
    if has_called { expect exit_codes == [2, 0] }
    if run.exit_code == 2 { expect exit_codes == [0, 2] }
  })
}

test "a run that exits with 2 at any point leaves the remembered folder as it was" {
  is_first_run = each(false, true)
  with_two_folders(
    () => meddle_at_each_file_operation(
      "videos --moved --server {peer_address("vault")}",
      prepare: () => {
        remove_tree("home")
        if not is_first_run { expect back_up_folder("photos").exit_code == 0 }
      },
      meddle: () => make_lookup_fail("videos"),
      check: (run, _) => {
        mend_lookups()
        expect back_up_folder("photos").exit_code == if run.exit_code == 2 { 0 } else { 2 }
      },
    )
  )
}

test "a link that's changed during a run doesn't let another folder in" {
  (first, second): (Path, Path) = each(("photos", "videos"), ("videos", "photos"))
  with_two_folders(() => {
    expect back_up_folder("photos").exit_code == 0
    meddle_at_each_file_operation(
      "link --server {peer_address("vault")}",
      prepare: () => point_link("link", first),
      meddle: () => point_link("link", second),
      check: (_, _) => { expect Peers.files["index.db"] == "one".bytes },
    )
  })
}

test "of two folders at once, only one is ever backed up" {
  folders: [Str] = ["photos", "videos"]
  with_two_folders(() => {
    runs = simulate(only: [], () => tasks.map_index(2, at => back_up_folder(folders[at])))
    expect runs.map(run => run.exit_code).sorted() == [0, 2] and Peers.chunks.size == 1
    for at, run in runs {
      expect back_up_folder(folders[at]).exit_code == run.exit_code
    }
  })
}

// Each way to name a folder, and the folder that it leads to.
table Route    | typed: Str   | folder: Str {
  plain        | "a/b"        | "a/b"
  absolute     | "/here/a/b/" | "a/b"
  by_link      | "link"       | "a/b"
  by_subfolder | "a/b/c/.."   | "a/b"
  subfolder    | "link/c"     | "a/b/c"
  parent       | "link/.."    | "a"
  longer_name  | "a/b2"       | "a/b2"
  same_name    | "b"          | "b"
}

data Attempt { route: Route, is_second_address: Bool, is_moved: Bool }
type Attempts = List<Attempt> where it.size <= 8

test "each address only ever hears of the folder that it's for" (attempts: Attempts) {
  addresses = [peer_address("vault"), peer_address("other")]
  with_files([], () => {
    for route in Route.all { write_file("{route.folder}/index.db", route.folder) }
    point_link("link", "a/b")

    var folders = Map<Text, Text>()  // By address.
    for attempt in attempts {
      address = addresses[if attempt.is_second_address { 1 } else { 0 }]
      folder = attempt.route.folder
      option = if attempt.is_moved { "--moved" } else { "" }
      since = checkpoint()
      run = run_command("{option} {attempt.route.typed} --server {address}")

      if folders.get(address) is some(remembered)
          and remembered != folder
          and not attempt.is_moved {
        expect since.outgoing_calls("POST").is_empty()
        expect run.exit_code == 2 and run.stdout == ""
        expect run.stderr.contains(" /here/{remembered},")
      } else {
        expect run.exit_code == 0 and Peers.files["index.db"] == folder.bytes
        folders[address] = folder
      }
    }

    expect has_no_repeated_upload()
  })
}

// ## The request rate

test "requests keep to the rate, even from one run to the next" {
  with_files([("data/a", noise(1, 9000)), ("data/b", "1")], () => {
    expect back_up("--rate 6").exit_code == 0 and back_up("--rate 6").exit_code == 0
    expect 10s <= shortest_gap() < 11s
  })
}

test "the rate is 600 a minute unless it's given, with a token or without" {
  variables: [Str] = ["HOME=home", each("OTHER=1", "CHUNKUP_TOKEN=placeholder-token")]
  with_variables(variables, [("data/a", "1")], () => {
    (options, interval) = each(("", 100ms), ("--rate 1", 1m))
    expect back_up(options).exit_code == 0
    expect interval <= shortest_gap() < interval * 6 / 5
  })
}

// At this rate, the waits before a retry are too short to keep to it by themselves.
test "the requests that follow a failure keep to the rate" {
  with_files([("data/a", "1")], () => {
    request = each(1..=3)  // The query, the upload or the manifest.
    mishap = each(
      FakeResponse { status: 0 },  // The connection breaks.
      FakeResponse { status: 429, headers: [("retry-after", "1")] },
      FakeResponse { status: 500 },
      FakeResponse { body: "<html>Sign in</html>" },
    )

    Peers.mishaps = Map.of_pairs([(request, mishap), (request + 1, mishap)])
    expect back_up("--rate 6").exit_code == 0 and is_backed_up("a")
    expect Peers.arrivals.size >= 5 and 10s <= shortest_gap() < 12s
  })
}

test "a refusal that's met by a smaller batch, the next file or a new run keeps to the rate" {
  with_files([("data/a", noise(1, 1000)), ("data/b", "1")], () => {
    (request, status, exit_code) = each((2, 413, 0), (3, 422, 1), (1, 401, 3))
    Peers.mishaps[request] = FakeResponse { status }
    expect back_up("--rate 6").exit_code == exit_code and back_up("--rate 6").exit_code == 0
    expect 10s <= shortest_gap() < 12s
  })
}

test "a request that's held up on its way doesn't arrive just before the next" {
  with_files([("data/a", "1")], () => {
    set_peer_behavior("vault", Behavior {
      path: each("/chunks/query", "/manifests"),
      response: :slow(each(9s, 30s)),
    })

    expect back_up("--rate 6").exit_code == 0 and back_up("--rate 6").exit_code == 0
    expect shortest_gap() >= 10s
  })
}

test "a request that's held up and then gets no reply doesn't arrive just before its retry" {
  with_files([("data/a", "1")], () => {
    set_peer("vault", :slow(9s))
    Peers.mishaps[1] = FakeResponse { status: 0 }
    process = start_command(backup_words("--rate 6"))
    wait(15s)  // The first request is on its way.
    set_peer("vault", :ok)
    expect process.wait_for_exit(2m) == 0 and shortest_gap() >= 10s
  })
}

test "a server that asks for a wait gets it" {
  with_files([("data/a", "1")], () => {
    status = each(429, 503)
    set_peer_behavior("vault", Behavior {
      response: :status(status),
      headers: [("retry-after", "600")],
    })

    since = checkpoint()
    process = start_command(backup_words())
    wait(599s)
    expect since.outgoing_calls("POST").size == 1

    set_peer_behavior("vault", Behavior {})
    expect process.wait_for_exit(1m) == 0 and is_backed_up("a")
  })
}

// ## When things fail

test "whatever fails, the next run finishes and sends nothing that the server has" {
  with_files([("data/a", noise(1, 5000)), ("data/b", "1")], () => {
    first = simulate(() => back_up())
    expect first.exit_code != 0 or (is_backed_up("a") and is_backed_up("b"))

    held = Set.of(Peers.chunks.keys())
    Peers.uploads.clear()
    expect back_up().exit_code == 0 and is_backed_up("a") and is_backed_up("b")
    expect not Peers.uploads.any(hash => held.has(hash)) and Peers.early_manifests == 0
  })
}

test "a run that's killed is resumed from its journal" {
  with_files([("data/a", noise(1, 20_000))], () => {
    process = start_command(backup_words("--rate 6"))
    wait_for(1m, () => Peers.chunks.size > 0)
    wait(1s)
    process.signal(:kill)
    expect process.wait_for_exit(1s) == 137 and Peers.files.is_empty()

    confirmed = Peers.chunks.keys()
    skipped = Peers.chunks.values().sum(bytes => bytes.size)
    since = checkpoint()
    expect back_up().stdout
      .contains("{(20_000 - skipped).with_commas()} bytes sent, {skipped.with_commas()} skipped")
    expect not since.outgoing_calls("POST /chunks")
      .any(call => confirmed.any(hash => call.contains(hash)))
    expect is_backed_up("a")
  })
}

test "a run gives up on a network that stays down, and the next carries on" {
  with_files([("data/a", noise(1, 20_000))], () => {
    process = start_command(backup_words("--rate 6"))
    wait_for(1m, () => Peers.chunks.size > 0)
    wait(1s)
    set_peer("vault", each(:down, :stall, :drop))
    expect process.wait_for_exit(30m) == 3

    sent = Peers.chunks.values().sum(bytes => bytes.size)
    expect process.stdout() == "Backed up 0 files: {sent.with_commas()} bytes sent, 0 skipped\n"
    set_peer("vault", :ok)
    expect back_up().exit_code == 0 and is_backed_up("a") and has_no_repeated_upload()
  })
}

test "a call that keeps failing is tried ten times, after waits that grow from 1 s to 1 min" {
  with_files([("data/a", "1"), ("data/b", "2")], () => {
    for call in 1..=20 { Peers.mishaps[call] = FakeResponse { status: 500 } }
    expect back_up().exit_code == 3 and Peers.files.is_empty()
    expect_ten_tries(Peers.arrivals)
  })
}

test "a call times out only after 2 minutes with no progress" {
  with_files([("data/a", "1")], () => {
    (behavior, exit_code) = each(
      (Behavior { response: :slow(119s) }, 0),
      (Behavior { send_duration: 5m }, 0),
      (Behavior { response: :slow(121s) }, 3),
    )

    set_peer_behavior("vault", behavior)
    since = checkpoint()
    expect start_command(backup_words()).wait_for_exit(1h) == exit_code
    expect since.outgoing_calls("POST").size == if exit_code == 0 { 3 } else { 10 }
  })
}

test "of two runs at once, one gives way" {
  with_files([("data/a", noise(1, 5000))], () => {
    // At this rate a run lasts long enough that the two always overlap.
    runs = simulate(only: [], () => tasks.map_index(2, _ => back_up("--rate 1")))
    expect runs.map(run => run.exit_code).sorted() == [0, 2]
    expect runs.any(run => run.stderr == "chunkup: another run is using this server\n")
    expect is_backed_up("a") and has_no_repeated_upload()
  })
}

// ## Manifests that don't get through

test "a manifest that never gets through is reported, and the next file is backed up" {
  with_files([("data/a.img", "1"), ("data/b.txt", "2")], () => {
    Peers.manifest_mishaps["a.img"] = FakeResponse { status: 500 }
    expect run_patiently(backup_words()) == CommandResult {
      exit_code: 1,
      stdout: "b.txt: 1 byte sent, 0 skipped\nBacked up 1 file: 2 bytes sent, 0 skipped\n",
      stderr: """
        chunkup: a.img: not backed up: the server responded with status 500
        chunkup: the backup is incomplete

        """,
    }

    expect Peers.files.keys() == ["b.txt"]
  })
}

test "each manifest has ten tries of its own, and is reported with its last failure" {
  with_files([("data/a", "1"), ("data/b", "2")], () => {
    for name in ["a", "b"] { Peers.manifest_mishaps[name] = FakeResponse { status: 500 } }
    Peers.mishaps[12] = FakeResponse { status: 502 }
    run = run_patiently(backup_words())
    expect run.exit_code == 1
    expect run.stderr.starts_with("chunkup: a: not backed up: the server responded with status 502")

    // Each file begins with a query and an upload.
    expect_ten_tries(Peers.arrivals[2..12])
    expect_ten_tries(Peers.arrivals[14..])
  })
}

test "a wait that's asked for at a manifest's last try holds back the next file" {
  with_files([("data/a", "1"), ("data/b", "2")], () => {
    Peers.manifest_mishaps["a"] = FakeResponse { status: 429, headers: [("retry-after", "600")] }
    expect run_patiently(backup_words()).exit_code == 1 and is_backed_up("b")
    expect shortest_gap() >= 100ms and Peers.arrivals[12] - Peers.arrivals[11] >= 10m
  })
}

// Each of f1 to f9 holds its own digit, and its manifest gets a 500.
fn with_nine_stuck_files(story: fn()) {
  with_files([], () => {
    for digit in 1..=9 {
      write_file("data/f{digit}", "{digit}")
      Peers.manifest_mishaps["f{digit}"] = FakeResponse { status: 500 }
    }

    story()
  })
}

test "a manifest that's saved starts the count of stuck ones again" {
  with_nine_stuck_files(() => {
    _ = Peers.manifest_mishaps.swap_remove("f5")
    since = checkpoint()
    run = run_patiently(backup_words())
    expect run.exit_code == 1 and Peers.files.keys() == ["f5"]
    expect run.stdout.ends_with("Backed up 1 file: 9 bytes sent, 0 skipped\n")

    expect names_not("backed up", run) == ["f1", "f2", "f3", "f4", "f6", "f7", "f8", "f9"]
    for name in names_not("backed up", run) {
      expect since.outgoing_calls("POST /manifests").count(call => call.contains("\"{name}\""))
        == 10
    }
  })
}

test "a manifest that's refused neither counts as stuck nor starts the count again" {
  with_nine_stuck_files(() => {
    Peers.manifest_mishaps["f3"] = FakeResponse { status: each(400, 409) }
    run = run_patiently(backup_words())
    expect run.exit_code == 3 and run.stdout == "Backed up 0 files: 6 bytes sent, 0 skipped\n"
    expect names_not("backed up", run) == ["f1", "f2", "f3", "f4", "f5", "f6"]

    // Six queries and uploads, one refusal, and ten tries of each of the others.
    expect Peers.arrivals.size == 6 + 6 + 1 + 50
  })
}

test "a dead server stops a run with no chunks to send at its fifth file, even if that's the last" {
  (files, exit_code) = each((4, 1), (5, 3), (6, 3))
  with_files([], () => {
    for at in 0..files { write_file("data/f{at}", "1") }
    expect back_up().exit_code == 0

    set_peer("vault", each(:down, :stall, :drop))
    run = run_patiently(backup_words())
    expect run.exit_code == exit_code and names_not("backed up", run).size == min(files, 5)
    expect run.stderr.ends_with("stopped early: 5 manifests in a row didn't get through\n")
      == (exit_code == 3)
  })
}

// What becomes of a file: whether it's stuck, and how often its manifest is posted.
table Fate     | is_stuck: Bool | posts: Int {
  saved        | false          | 1
  refused      | false          | 1
  unreadable   | false          | 0
  server_error | true           | 10
  busy         | true           | 10
  link_breaks  | true           | 10
  sign_in_page | true           | 10
}

fn Fate.arrange(self, name: Str) {
  write_file("data/{name}", name)
  match self {
    :saved => {}
    :refused => Peers.manifest_mishaps[name] = FakeResponse { status: 422 }
    :unreadable => main_host().run_function(() => file_details.chmod("data/{name}", 0))
    :server_error => Peers.manifest_mishaps[name] = FakeResponse { status: 500 }
    :busy => Peers.manifest_mishaps[name] = FakeResponse { status: 429 }
    :link_breaks => Peers.manifest_mishaps[name] = FakeResponse { status: 0 }
    :sign_in_page => Peers.manifest_mishaps[name] = FakeResponse { body: "<html>Sign in</html>" }
  }
}

fn has_five_stuck_together(fates: [Fate]) -> Bool {
  fates.split_where(fate => fate == :saved).any(part => part.count(fate => fate.is_stuck) >= 5)
}

test "a file costs later ones nothing, unless it's the fifth stuck since one was saved" (
  fates: [Fate; 9],
) {
  with_files([], () => {
    for at, fate in fates { fate.arrange("f{at}") }
    since = checkpoint()
    run = run_patiently(backup_words())

    for at, fate in fates {
      name = "f{at}"
      is_reached = not has_five_stuck_together(fates[..at])
      posts = since.outgoing_calls("POST /manifests").count(call => call.contains("\"{name}\""))
      expect is_backed_up(name) == (is_reached and fate == :saved)
      expect run.stderr.contains("{name}: not backed up") == (is_reached and fate != :saved)
      expect posts == if is_reached { fate.posts } else { 0 }
    }

    is_complete = fates.all(fate => fate == :saved)
    expect run.exit_code
      == if has_five_stuck_together(fates) { 3 } else if is_complete { 0 } else { 1 }
  })
}
