// Which journal a backup uses, and which folder that journal lets it back up.
import tasks
import server/scenarios {
  CommandResult, Peers, checkpoint, main_host, peer_address, read_file, remove_file, run_command,
  set_disk_fault, set_peer, start_command, wait, wait_for, write_file,
}
import ./fake_server { Vault, has_no_repeated_upload, hash_of }
import ./machine { make_lookup_fail, mend_lookups, move, point_link, remove_tree }
import ./runs {
  back_up, backup_words, is_backed_up, journal_file, meddle_at_each_file_operation, with_files,
  with_variables,
}

with scenarios
with Peers = Vault {}

test "a journal that can't be added to stops the run" {
  with_files([("data/a", "1"), ("data/b", "2")], () => {
    set_peer("vault", :slow(10s))
    process = start_command(backup_words())
    wait(5s)
    set_disk_fault(:full)

    expect process.wait_for_exit(1m) == 3
    expect process.stderr().starts_with("chunkup: stopped early: can't add to the journal")
    expect Peers.chunks.size == 1 and Peers.files.is_empty()
  })
}

test "if the server has lost chunks, the user is told which journal to delete" {
  with_files([("data/a", "1")], () => {
    expect back_up("--journal journals").exit_code == 0
    Peers.chunks.clear()
    write_file("data/b", "2")

    run = back_up("--journal journals")
    expect run.exit_code == 1
      and run.stderr.starts_with("chunkup: a: not backed up: the server has lost")
    expect Peers.chunks.size == 1 and is_backed_up("b")

    remove_file(run.stderr.split('"').get(1) else panic("it names no file"))
    expect back_up("--journal journals").exit_code == 0 and Peers.chunks.size == 2
  })
}

test "what one server confirmed is still sent to another" {
  other = peer_address("other")
  with_files([("data/a", "1")], () => {
    expect back_up().exit_code == 0
    Peers.chunks.clear()
    expect run_command("data --server {other}").stdout.starts_with("a: 1 byte sent")
  })
}

test "a closing slash on the address doesn't change the journal" {
  with_files([("data/a", "1")], () => {
    (first, second) = each(("", "/"), ("/", ""))
    expect run_command("data --server {peer_address("vault")}{first}").exit_code == 0

    since = checkpoint()
    expect run_command("data --server {peer_address("vault")}{second}").exit_code == 0
    expect since.outgoing_calls("POST").size == 1  // The manifest, with no query before it.
    expect since.outgoing_calls("POST /manifests").size == 1
  })
}

test "another path on the same host has a journal of its own" {
  with_files([("data/a", "1")], () => {
    expect back_up().exit_code == 0

    since = checkpoint()
    slash = each("", "/")
    expect run_command("data --server {peer_address("vault")}/videos{slash}").exit_code == 3  // 404
    expect since.outgoing_calls("POST /videos/chunks/query").size == 1
  })
}

// If its place or its format changed, a new release would forget what the last one had confirmed.
test "the journal is in the state folder, and is named by the hash of the address" {
  name = hash_of(peer_address("vault"))
  (state, options, folder) = each(
    ("OTHER=state", "", "home/.local/state/chunkup"),
    ("XDG_STATE_HOME=/tmp/state", "", "/tmp/state/chunkup"),
    ("XDG_STATE_HOME=/tmp/state", "--journal named", "named"),
  )

  variables: [Str] = ["HOME=home", state]
  with_variables(variables, [("data/a", "1")], () => {
    expect back_up(options).exit_code == 0
    expect read_file("{folder}/{name}.journal") == """
      folder %2Fhere%2Fdata {hash_of("/here/data")}
      {hash_of("1")}

      """
  })
}

test "a folder that has the journal in it can be backed up" {
  with_files([("data/a", "1")], () => {
    expect back_up("--journal data/journals").exit_code == 0
    expect back_up("--journal data/journals").exit_code == 0 and Peers.files.size == 2
  })
}

// ## One folder for each address

fn with_two_folders(story: fn()) {
  with_files([("photos/index.db", "one"), ("videos/index.db", "two")], story)
}

fn back_up_folder(arguments: Str) -> CommandResult {
  run_command("{arguments} --server {peer_address("vault")}")
}

test "a second folder is refused, and the first is known however it's spelled" {
  other = peer_address("other")
  with_two_folders(() => {
    expect back_up_folder("photos").exit_code == 0

    since = checkpoint()
    refused = back_up_folder("videos")
    expect Peers.files["index.db"] == "one".bytes and since.outgoing_calls("POST").is_empty()
    expect refused == CommandResult {
      exit_code: 2,
      stderr: "chunkup: this address has the backup of /here/photos, so use another address, "
        + "or --moved if this folder replaces that one\n",
    }

    point_link("link", "photos")
    for spelling in ["./photos/", "link"] {
      run = back_up_folder(spelling)
      expect run.exit_code == 0
      expect run.stdout.ends_with("Backed up 1 file: 0 bytes sent, 3 skipped\n")
    }

    expect run_command("videos --server {other}").exit_code == 0
  })
}

test "a folder that was renamed needs --moved once, and its old name is then refused" {
  with_two_folders(() => {
    expect back_up_folder("photos").exit_code == 0
    move("photos", "pictures")
    expect back_up_folder("pictures").exit_code == 2

    since = checkpoint()
    run = back_up_folder("pictures --moved")
    expect run.exit_code == 0
    expect run.stdout.ends_with("Backed up 1 file: 0 bytes sent, 3 skipped\n")
    expect since.outgoing_calls("POST").size == 1
    expect since.outgoing_calls("POST /manifests").size == 1

    expect back_up_folder("pictures").exit_code == 0
    write_file("photos/index.db", "new")
    expect back_up_folder("photos").exit_code == 2
  })
}

test "--moved takes no value, and excuses no other mistake" {
  (arguments, complaint) = each(
    ("pictures --server http://127.0.0.1:1 --journal j --moved", "pictures"),
    ("photos/index.db --moved --server http://127.0.0.1:1 --journal j", "folder"),
    ("--moved photos --journal j", "--server"),
    ("photos --server ftp://127.0.0.1 --journal j --moved", "https"),
    ("photos --server http://127.0.0.1:1 --journal j --moved=no", "--moved"),
  )

  with_two_folders(() => {
    run = run_command(arguments)
    expect run.exit_code == 2 and run.stdout == "" and run.stderr.contains(complaint)
  })
}

test "a journal from before folders were remembered takes the next one, and keeps its chunks" {
  hash = hash_of("one")
  with_two_folders(() => {
    Peers.chunks[hash] = copy "one".bytes
    write_file(journal_file(), "{hash}\n")

    since = checkpoint()
    expect back_up_folder(each("photos", "photos --moved")).exit_code == 0
    expect back_up_folder("videos").exit_code == 2
    expect since.outgoing_calls("POST").size == 1  // The manifest, with no query before it.
  })
}

test "an empty folder is remembered too, and deleting the journal forgets it" {
  with_two_folders(() => {
    remove_file("photos/index.db")
    expect back_up_folder("photos").exit_code == 1 and back_up_folder("videos").exit_code == 2

    remove_file(journal_file())
    expect back_up_folder("videos").exit_code == 0
  })
}

test "the folder outlasts a kill or a power cut during the first request" {
  with_two_folders(() => {
    is_moved = each(false, true)
    if is_moved { expect back_up_folder("videos").exit_code == 0 }

    set_peer("vault", :stall)
    since = checkpoint()
    option = if is_moved { "--moved" } else { "" }
    _ = start_command("photos --server {peer_address("vault")} {option}")
    wait_for(1m, () => since.outgoing_calls("POST").size > 0)
    if each(true, false) { main_host().kill() } else { main_host().power_loss() }
    main_host().start()

    set_peer("vault", :ok)
    expect back_up_folder("videos").exit_code == 2 and back_up_folder("photos").exit_code == 0
  })
}

test "whatever fails, a run that makes a request has its folder remembered, and a 2 doesn't" {
  with_two_folders(() => {
    expect back_up_folder("photos").exit_code == 0

    since = checkpoint()
    run = simulate(() => back_up_folder("videos --moved"))
    has_called = since.outgoing_calls("POST").size > 0

    exit_codes = ["photos", "videos"].map(folder => back_up_folder(folder).exit_code)
    expect exit_codes.sorted() == [0, 2]
    if has_called { expect exit_codes == [2, 0] }
    if run.exit_code == 2 { expect exit_codes == [0, 2] }
  })
}

test "a run that exits with 2 at any point leaves the remembered folder as it was" {
  is_first_run = each(false, true)
  with_two_folders(
    () => meddle_at_each_file_operation(
      "videos --moved --server {peer_address("vault")}",
      prepare: () => {
        remove_tree("home")
        if not is_first_run { expect back_up_folder("photos").exit_code == 0 }
      },
      meddle: () => make_lookup_fail("videos"),
      check: (run, _) => {
        mend_lookups()
        expect back_up_folder("photos").exit_code == if run.exit_code == 2 { 0 } else { 2 }
      },
    )
  )
}

test "a link that's changed during a run doesn't let another folder in" {
  (first, second): (Path, Path) = each(("photos", "videos"), ("videos", "photos"))
  with_two_folders(() => {
    expect back_up_folder("photos").exit_code == 0
    meddle_at_each_file_operation(
      "link --server {peer_address("vault")}",
      prepare: () => point_link("link", first),
      meddle: () => point_link("link", second),
      check: (_, _) => { expect Peers.files["index.db"] == "one".bytes },
    )
  })
}

test "of two folders at once, only one is ever backed up" {
  folders: [Str] = ["photos", "videos"]
  with_two_folders(() => {
    runs = simulate(only: [], () => tasks.map_index(2, at => back_up_folder(folders[at])))
    expect runs.map(run => run.exit_code).sorted() == [0, 2] and Peers.chunks.size == 1
    for at, run in runs {
      expect back_up_folder(folders[at]).exit_code == run.exit_code
    }
  })
}

// Each way to name a folder, and the folder that it leads to.
table Route    | typed: Str   | folder: Str {
  plain        | "a/b"        | "a/b"
  absolute     | "/here/a/b/" | "a/b"
  by_link      | "link"       | "a/b"
  by_subfolder | "a/b/c/.."   | "a/b"
  subfolder    | "link/c"     | "a/b/c"
  parent       | "link/.."    | "a"
  longer_name  | "a/b2"       | "a/b2"
  same_name    | "b"          | "b"
}

data Attempt { route: Route, is_second_address: Bool, is_moved: Bool }
type Attempts = List<Attempt> where it.size <= 8

test "each address only ever hears of the folder that it's for" (attempts: Attempts) {
  addresses = [peer_address("vault"), peer_address("other")]
  with_files([], () => {
    for route in Route.all { write_file("{route.folder}/index.db", route.folder) }
    point_link("link", "a/b")

    var folders = Map<Text, Text>()  // By address.
    for attempt in attempts {
      address = addresses[if attempt.is_second_address { 1 } else { 0 }]
      folder = attempt.route.folder
      option = if attempt.is_moved { "--moved" } else { "" }
      since = checkpoint()
      run = run_command("{option} {attempt.route.typed} --server {address}")

      if folders.get(address) is some(remembered)
          and remembered != folder
          and not attempt.is_moved {
        expect since.outgoing_calls("POST").is_empty()
        expect run.exit_code == 2 and run.stdout == ""
        expect run.stderr.contains(" /here/{remembered},")
      } else {
        expect run.exit_code == 0 and Peers.files["index.db"] == folder.bytes
        folders[address] = folder
      }
    }

    expect has_no_repeated_upload()
  })
}
