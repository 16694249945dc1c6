// These run the real main against main.tests's fake server.
import file_details
import server/scenarios {
  CommandResult, Peers, main_host, peer_address, read_file, read_file_bytes, run_command,
  start_command, write_file,
}

with scenarios
with Peers = Vault {}

// ## Running the tool

fn restore_words(arguments: Str) -> Text {
  "--restore {arguments} --server {peer_address("vault")} --journal restores"
}

fn restore_into(arguments: Str) -> CommandResult {
  process = start_command(restore_words(arguments))
  exit_code = process.wait_for_exit(24h) else panic("the run doesn't end")
  CommandResult { exit_code, stdout: process.stdout(), stderr: process.stderr() }
}

// Backs up these files from the folder data, and then tells the story.
fn with_backup(files: [(Str, [u8])], story: fn()) {
  with_files([], () => {
    for (name, contents) in files { write_file("data/{name}", contents) }
    expect back_up().exit_code == 0
    story()
  })
}

// Lists every file and folder below this one.
fn names_in(folder: Path) -> List<Text> {
  main_host().run_function(() => io.walk(folder, _ => true).map(entry => entry.name))
}

fn mode_of(path: Path) -> Int? {
  main_host().run_function(() => file_details.metadata(path, follow: false)?.mode)
}

fn is_restored(name: Str) -> Bool { read_file_bytes("out/{name}") == Peers.files[name] }

// ## On a good link

fn with_four_files(story: fn()) {
  with_backup([("a.txt", "one"), ("d/b.txt", "three"), ("d/e", ""), ("dd", "four")], story)
}

test "every file is restored in private, and a second restore fetches nothing" {
  with_four_files(() => {
    expect restore_into("out") == CommandResult {
      stdout: """
        a.txt: 3 bytes fetched, 0 skipped
        d/b.txt: 5 bytes fetched, 0 skipped
        d/e: 0 bytes fetched, 0 skipped
        dd: 4 bytes fetched, 0 skipped
        Restored 4 files: 12 bytes fetched, 0 skipped

        """,
    }

    expect names_in("out") == ["a.txt", "d", "d/b.txt", "d/e", "dd"]
    expect Peers.files.keys().all(name => is_restored(name))
    expect mode_of("out") == 0o700 and mode_of("out/d") == 0o700 and mode_of("out/dd") == 0o600

    Peers.downloads.clear()
    before = main_host().run_function(() => io.list("out"))
    run = restore_into("out")
    expect run.exit_code == 0
    expect run.stdout.ends_with("Restored 4 files: 0 bytes fetched, 12 skipped\n")
    expect Peers.downloads.is_empty() and main_host().run_function(() => io.list("out")) == before
  })
}

test "a file that differs is left out, and the user's other files stay" {
  with_four_files(() => {
    mine = each("", "on", "two", "one more")
    write_file("out/a.txt", mine)
    write_file("out/d/mine", "mine")

    run = restore_into("out")
    expect run.exit_code == 1 and run.stderr.starts_with("chunkup: a.txt: not restored: a differ")
    expect run.stderr.ends_with("\nchunkup: the restore is incomplete\n")
    expect run.stdout.ends_with("Restored 3 files: 9 bytes fetched, 0 skipped\n")
    expect read_file("out/a.txt") == mine and read_file("out/d/mine") == "mine"
  })
}

test "a server with no files is reported" {
  with_files([], () => {
    expect restore_into("out") == CommandResult {
      exit_code: 1,
      stdout: "Restored 0 files: 0 bytes fetched, 0 skipped\n",
      stderr: "chunkup: found nothing to restore\n",
    }
  })
}

test "a restore that can't begin says why" {
  (arguments, complaints): (Str, List<Text>) = each(
    ("--restore photos/index.db", ["index.db"]),
    ("--restore photos --moved", ["--moved", "--restore"]),
    ("photos --restore out", ["FOLDER", "--restore"]),
    ("", ["FOLDER"]),
  )

  with_files([("photos/index.db", "one")], () => {
    run = run_command("{arguments} --server http://127.0.0.1:1 --journal j")
    expect run.exit_code == 2 and run.stdout == ""
    expect complaints.all(word => run.stderr.contains(word))
  })
}
