// These run the real main against main.tests's fake server.
import file_details
import io
import json
import system
import tasks
import server/scenarios {
  Behavior, CommandResult, FakeResponse, Peers, checkpoint, main_host, peer_address, read_file,
  read_file_bytes, remove_file, run_command, set_peer_behavior, start_command, wait, wait_for,
  write_file,
}
import ./sample_data { noise }
import ./end_to_end/fake_server {
  Vault, chunks_fetched_again, expect_ten_tries, hash_of, plant, shortest_gap, times_asked_for,
  was_any_asked_for,
}
import ./end_to_end/machine {
  Intruder, ignore_case, kept_for_a, mode_of, modified_time, move, names_in, point_link,
  remove_tree, stats_in, text_of, use_fat_disk,
}
import ./end_to_end/runs {
  Ending, Interruption, back_up, backup_words, is_restored, journal_file, keeping,
  meddle_at_each_file_operation, names_not, restore_into, restore_words, with_backup, with_files,
  with_four_files, with_variables,
}

with scenarios
with Peers = Vault {}

// ## On a good link

test "every file is restored in private, and a second restore fetches nothing" {
  with_four_files(() => {
    expect restore_into("out") == CommandResult {
      stdout: """
        a.txt: 3 bytes fetched, 0 skipped
        d/b.txt: 5 bytes fetched, 0 skipped
        d/e: 0 bytes fetched, 0 skipped
        dd: 4 bytes fetched, 0 skipped
        Restored 4 files: 12 bytes fetched, 0 skipped

        """,
    }

    expect names_in("out") == ["a.txt", "d", "d/b.txt", "d/e", "dd"]
    expect Peers.files.keys().all(name => is_restored(name))
    expect mode_of("out") == 0o700 and mode_of("out/d") == 0o700 and mode_of("out/dd") == 0o600

    Peers.downloads.clear()
    before = main_host().run_function(() => io.list("out"))
    run = restore_into("out")
    expect run.exit_code == 0
    expect run.stdout.ends_with("Restored 4 files: 0 bytes fetched, 12 skipped\n")
    expect Peers.downloads.is_empty() and main_host().run_function(() => io.list("out")) == before
  })
}

test "a file that differs is left out, and the user's other files stay" {
  with_four_files(() => {
    mine = each("", "on", "two", "one more")
    write_file("out/a.txt", mine)
    write_file("out/d/mine", "mine")

    run = restore_into("out")
    expect run.exit_code == 1 and run.stderr.starts_with("chunkup: a.txt: not restored: a differ")
    expect run.stderr.ends_with("\nchunkup: the restore is incomplete\n")
    expect run.stdout.ends_with("Restored 3 files: 9 bytes fetched, 0 skipped\n")
    expect read_file("out/a.txt") == mine and read_file("out/d/mine") == "mine"
  })
}

test "--replace keeps a file's permissions, and leaves its other hard links alone" {
  mode = each(0o644, 0o751, 0o400)
  with_four_files(() => {
    write_file("out/a.txt", "mine")
    main_host().run_function(() => {
      file_details.chmod("out/a.txt", mode)
      file_details.make_hard_link("out/a.txt", "linked")
    })

    expect restore_into("out --replace").exit_code == 0 and is_restored("a.txt")
    expect mode_of("out/a.txt") == mode and mode_of("out/dd") == 0o600
    expect read_file("linked") == "mine"
  })
}

test "--replace fetches only what the edited file lacks, given the backup's chunk size" {
  original = noise(1, 9000)
  edited = concat([original[..4000], "new", original[4000..]])
  with_backup([("disk.img", original), ("zeros", List.filled(3072, u8(0)))], () => {
    write_file("out/disk.img", edited)
    run = restore_into("out --chunk-size 256")
    expect run.exit_code == 1 and names_not("restored", run) == ["disk.img"]
    expect run.stdout.starts_with("zeros: 1,024 bytes fetched, 2,048 skipped\n")
    expect read_file_bytes("out/disk.img") == edited

    // The edit is in the chunk of 516 bytes at 3,880. With another size, what has shifted is
    // missed.
    (size, totals) = each((256, "516 bytes fetched, 8,484"), (8192, "5,120 bytes fetched, 3,880"))
    replacing = restore_into("out --replace --chunk-size {size}")
    expect replacing.exit_code == 0 and is_restored("disk.img")
    expect replacing.stdout.starts_with("disk.img: {totals} skipped\n")
  })
}

test "nothing but a regular file is replaced, even if it comes during the download" {
  intruder = each(Intruder.all)
  with_backup([("a", "one")], () => {
    write_file("out/a", "mine")
    process = start_command(restore_words("out --replace"))
    if each(false, true) {
      set_peer_behavior("vault", Behavior { path: "/chunks/get", response: :slow(10s) })
      wait(5s)
    }

    intruder.put_at("out/a")
    before = main_host().run_function(() => io.stat_no_follow("out/a"))

    expect process.wait_for_exit(1m) == 1 and process.stderr().contains("a: not restored")
    expect main_host().run_function(() => io.stat_no_follow("out/a")) == before
    expect read_file("nowhere") is none
  })
}

test "a file that's deleted during its download comes back in the next run, which fetches nothing" {
  with_backup([("a", "one")], () => {
    write_file("out/a", "mine")
    set_peer_behavior("vault", Behavior { path: "/chunks/get", response: :slow(10s) })
    process = start_command(restore_words("out --replace"))
    wait(5s)
    remove_file("out/a")

    expect process.wait_for_exit(1m) == 1
    expect process.stderr().starts_with("chunkup: a: not restored: no such file or folder\n")
    expect restore_into("out").exit_code == 0 and is_restored("a") and times_asked_for("one") == 1
  })
}

test "a file that's in the place of a folder stays" {
  with_four_files(() => {
    write_file("out/d", "mine")
    expect names_not("restored", restore_into("out --replace")) == ["d/b.txt", "d/e"]
    expect read_file("out/d") == "mine" and is_restored("dd")
  })
}

test "a file that became a folder comes back as the file, unless the folder is made first" {
  with_backup([("a", "one")], () => {
    remove_file("data/a")
    write_file("data/a/b", "two")
    expect back_up().exit_code == 0

    (restored, left_out) = each(("a", "a/b"), ("a/b", "a"))
    if restored == "a/b" { main_host().run_function(() => io.make_folders("out/a")) }
    run = restore_into("out")
    expect run.exit_code == 1 and names_not("restored", run) == [left_out] and is_restored(restored)
  })
}

test "--replace doesn't undo one file with another, on a disk that ignores case" {
  with_backup([("A", "one"), ("a", "two")], () => {
    ignore_case()
    for _ in 0..2 {
      run = restore_into("out --replace")
      expect run.exit_code == 1 and names_not("restored", run) == ["a"] and is_restored("A")
    }
  })
}

test "--replace parts two hard links whose backups differ" {
  with_backup([("a", "one"), ("b", "two")], () => {
    write_file("out/a", each("one", "two", "mine"))
    main_host().run_function(() => file_details.make_hard_link("out/a", "out/b"))
    expect restore_into("out --replace").exit_code == 0 and is_restored("a") and is_restored("b")
  })
}

test "--replace leaves the run's own journal, even if that was backed up" {
  with_files([("data/a", "1")], () => {
    expect back_up("--journal data/journals").exit_code == 0
    [_, _, name] = names_in("data") else panic("there's a file, a folder and a journal")
    before = read_file("data/{name}")
    expect before != Peers.files[name].utf8()  // It has gained its own chunk since.

    run = run_command("--restore {backup_words("--replace --journal data/journals")}")
    expect run.exit_code == 1 and names_not("restored", run) == [name]
    expect read_file("data/{name}") == before
  })
}

test "--only takes a file or a folder by its whole name, and keeps the full paths" {
  (only, names, summary): (Str, List<Text>, Str) = each(
    (each("d", "d/"), ["d", "d/b.txt", "d/e"], "2 files: 5 bytes"),
    (each("d/b.txt", "d/b.txt/"), ["d", "d/b.txt"], "1 file: 5 bytes"),
    ("dd", ["dd"], "1 file: 4 bytes"),
  )

  with_four_files(() => {
    run = restore_into("part --only {only}")
    expect run.exit_code == 0 and names_in("part") == names
    expect run.stdout.ends_with("Restored {summary} fetched, 0 skipped\n")
  })
}

test "an --only that names nothing is reported" {
  with_four_files(() => {
    run = restore_into("part --only={each("a", "b.txt", "d/b", "/", "")}")
    expect run.exit_code == 1 and run.stderr == "chunkup: found nothing to restore\n"
    expect names_in("part").is_empty()
  })
}

test "a server with no files is reported" {
  with_files([], () => {
    expect restore_into("out") == CommandResult {
      exit_code: 1,
      stdout: "Restored 0 files: 0 bytes fetched, 0 skipped\n",
      stderr: "chunkup: found nothing to restore\n",
    }
  })
}

test "a restore that can't begin says why" {
  (arguments, complaints): (Str, List<Text>) = each(
    ("--restore photos/index.db", ["index.db"]),
    ("--restore photos --moved", ["--moved", "--restore"]),
    ("photos --only index.db", ["--only", "--restore"]),
    ("photos --replace", ["--replace", "--restore"]),
    ("--restore photos --keep-old", ["--keep-old", "--replace"]),
    ("photos --keep-old", ["--keep-old", "--replace"]),
    ("--restore photos/index.db --replace --keep-old", ["index.db"]),
    ("photos --replace --keep-old", ["--restore"]),
    ("--restore photos --replace --keep-old=yes", ["--keep-old"]),
    ("photos --restore out", ["FOLDER", "--restore"]),
    ("", ["FOLDER"]),
  )

  with_files([("photos/index.db", "one")], () => {
    run = run_command("{arguments} --server http://127.0.0.1:1 --journal j")
    expect run.exit_code == 2 and run.stdout == ""
    expect complaints.all(word => run.stderr.contains(word))
  })
}

test "a restore with a wrong setting doesn't create its folder" {
  (options, complaint) = each(
    ("--server http://127.0.0.1:1 --journal j --rate 60001", "--rate"),
    ("--server http://127.0.0.1:1 --journal photos/index.db", "index.db"),
    ("--server ftp://127.0.0.1 --journal j", "https"),
  )

  with_files([("photos/index.db", "one")], () => {
    run = run_command("--restore out {options}")
    expect run.exit_code == 2 and run.stdout == "" and run.stderr.contains(complaint)
    expect not names_in(".").has("out")
  })
}

test "a file that can't be written costs the others nothing, not even room" {
  with_backup([("a/closed", "1"), ("big", noise(1, 50_000)), ("c", noise(2, 15_000))], () => {
    write_file("out/a/mine", "mine")
    main_host().run_function(() => file_details.chmod("out/a", 0o500))
    main_host().edit_disk(disk => { disk.free_bytes = 30_000 })

    run = restore_into("out")
    expect run.exit_code == 1 and names_not("restored", run) == ["a/closed", "big"]
    expect names_in("out") == ["a", "a/mine", "c"] and is_restored("c")
  })
}

// ## A server that's wrong, or fails

fn names_outside_out() -> List<Text> {
  names_in(".").filter(name => name.cut('/').0 is not "out" | "restores")
}

test "bad paths, a wrong chunk and a lost one cost only their own files" {
  with_files([("elsewhere/mine", "mine"), ("out/mine", "mine")], () => {
    for path in ["../evil", "/evil", "bad", "l/x", "lost"] { plant(path, path) }
    plant("ok", "two")
    point_link("out/l", "../elsewhere")
    Peers.chunks[hash_of("bad")] = copy "BAD".bytes
    _ = Peers.chunks.swap_remove(hash_of("lost"))

    outside = names_outside_out()
    run = restore_into("out")
    expect names_not("restored", run) == ["../evil", "/evil", "bad", "l/x", "lost"]
    expect times_asked_for("bad") == 10 and times_asked_for("lost") == 1
    expect run.exit_code == 1
    expect run.stdout.ends_with("Restored 1 file: 3 bytes fetched, 0 skipped\n")
    expect names_in("out") == ["l", "mine", "ok"] and is_restored("ok")
    expect names_outside_out() == outside and read_file("/evil") is none
  })
}

// What a hostile path is made of. Only bytes above 0x7F are escaped, so the escapes of a slash and
// of dots are ordinary characters, while `respelled` would be the same name as é.
table Part      | text: Str              | is_plain: Bool {
  plain         | "a"                    | true
  three_dots    | "..."                  | true
  empty         | ""                     | false
  dot           | "."                    | false
  two_dots      | ".."                   | false
  link          | "l"                    | false
  nul           | "a\u{0}"               | false
  respelled     | "\u{10FEC3}\u{10FEA9}" | false
  escaped_slash | "..\u{10FE2F}a"        | true
  escaped_dots  | "\u{10FE2E}\u{10FE2E}" | true
}

type Parts = List<Part> where 1 <= it.size <= 3

test "whatever the path, nothing is written outside the folder" (parts: Parts) {
  with_files([("elsewhere/a", "mine")], () => {
    if parts.find(:link) is some(at) and parts[..at].all(part => part.is_plain) {
      folder = "out" + parts[..at].map(part => "/{part.text}").join("")
      write_file("{folder}/mine", "mine")
      point_link("l", "/here/elsewhere")
      move("l", "{folder}/l")
    }

    plant(parts.map(part => part.text).join("/"), "theirs")
    outside = names_outside_out()
    run = restore_into("out")
    expect names_outside_out() == outside and read_file("elsewhere/a") == "mine"
    expect run.exit_code == if parts.all(part => part.is_plain) { 0 } else { 1 }
  })
}

test "a path through a work folder isn't restored, though a file may have such a name" {
  work = ".chunkup-unfinished-{hash_of("a")}"
  with_files([], () => {
    for path in ["{work}/draft", "a", "b/{work}"] { plant(path, path) }
    expect names_not("restored", restore_into("out")) == ["{work}/draft"]
    expect names_in("out") == ["a", "b", "b/{work}"]
  })
}

test "a list that fails, or any refusal but a file's 404, stops the run" {
  with_backup([("a", "1"), ("b", "2")], () => {
    // The requests are for two pages, and then a's manifest and its chunk.
    (request, status) = each((each(1, 2), 404), (each(1..=4), each(400, 401, 409, 413, 422)))
    Peers.arrivals.clear()
    Peers.mishaps[request] = FakeResponse { status }

    run = restore_into("out")
    expect run.exit_code == 3 and run.stdout == "Restored 0 files: 0 bytes fetched, 0 skipped\n"
    expect run.stderr.starts_with("chunkup: stopped early") and run.stderr.ends_with("{status}\n")
    expect Peers.arrivals.size == request and names_in("out").is_empty()
  })
}

test "a list that never advances is tried ten times, after a backup's waits" {
  with_files([], () => {
    for call in 1..=20 {
      Peers.mishaps[call] = FakeResponse { body: `{"paths": ["a"]}` }
    }

    expect restore_into("out").exit_code == 3
    expect_ten_tries(Peers.arrivals[1..])
  })
}

fn is_taken_for_dead(endings: [Ending]) -> Bool {
  endings
    .split_where(ending => ending.is_right)
    .any(part => part.count(ending => ending.is_stuck) >= 5)
}

fn expect_endings(endings: [Ending]) {
  with_files([], () => {
    for at, ending in endings { ending.arrange("f{at}") }
    run = restore_into("out")

    for at, ending in endings {
      name = "f{at}"
      is_reached = not is_taken_for_dead(endings[..at])
      expect run.stdout.contains("{name}: ") == (is_reached and ending.is_right)
      expect names_not("restored", run).has(name) == (is_reached and not ending.is_right)
      expect is_restored(name) == (run.stdout.contains("{name}: ") or ending == :already_right)
    }

    is_complete = endings.all(ending => ending.is_right)
    expect run.exit_code == if is_taken_for_dead(endings) { 3 } else if is_complete { 0 } else { 1 }
  })
}

test "only a file that ends up right starts the count of stuck ones again" {
  stuck: List<Ending> = [:server_error, :other_manifest, :wrong_chunk, :server_error]
  expect_endings(stuck + [each(Ending.all), :wrong_chunk, :restored])
}

test "each file is restored or named, unless five are stuck together" (endings: [Ending; 9]) {
  expect_endings(endings)
}

// ## Carrying on

test "a restore that's cut short leaves nothing to back up, and the next one carries on" {
  other = peer_address("other")
  with_backup([("big", noise(1, 20_000))], () => {
    fetched = each(Interruption.all).cut_short("out")
    expect read_file_bytes("out/big") is none

    since = checkpoint()
    backing_up = run_command("out --server {other}")
    expect backing_up.exit_code == 1 and backing_up.stderr.ends_with("found nothing to back up\n")
    expect since.outgoing_calls("POST").is_empty()

    skipped = fetched.sum(hash => Peers.chunks[hash].size)
    run = restore_into("out")
    expect run.exit_code == 0 and not was_any_asked_for(fetched)
    expect run.stdout.contains(
      "{(20_000 - skipped).with_commas()} bytes fetched, {skipped.with_commas()} skipped"
    )
    expect names_in("out") == ["big"] and is_restored("big")
  })
}

test "if the backup has changed meanwhile, the new file is restored, with what was fetched" {
  original = noise(1, 20_000)
  changed = each(concat(["new", original]), copy original[..3000], noise(2, 20_000), [])
  with_backup([("big", original)], () => {
    fetched = Interruption.kill.cut_short("out")
    write_file("data/big", changed)
    expect back_up().exit_code == 0

    expect restore_into("out --chunk-size 256").exit_code == 0 and not was_any_asked_for(fetched)
    expect names_in("out") == ["big"] and read_file_bytes("out/big") == changed
  })
}

test "unfinished work is private, and goes once its file is found to be right" {
  with_backup([("big", noise(1, 20_000))], () => {
    _ = Interruption.kill.cut_short("out")
    [work, draft] = names_in("out") else panic("there's a folder with one draft")
    expect mode_of("out/{work}") == 0o700 and mode_of("out/{draft}") == 0o600

    write_file("out/big", Peers.files["big"])
    expect restore_into("out").exit_code == 0 and names_in("out") == ["big"]
  })
}

test "unfinished work outlasts a restore of other files, but not the file's place in the list" {
  with_backup([("d/big", noise(1, 20_000)), ("e", "1")], () => {
    _ = Interruption.kill.cut_short("out")
    unfinished = names_in("out")
    expect restore_into("out --only e").exit_code == 0 and names_in("out") == unfinished + ["e"]

    _ = Peers.manifests.swap_remove("d/big")
    expect restore_into("out").exit_code == 0 and names_in("out") == ["d", "e"]
  })
}

test "a finished restore leaves the work of a restore into a subfolder or a parent" {
  (cut_short, finished) = each(("data/recovered", "data"), ("e", "e/sub"))
  with_backup([("sub/big", noise(1, 20_000))], () => {
    fetched = Interruption.kill.cut_short(cut_short)
    expect restore_into(finished).exit_code == 0

    Peers.downloads.clear()
    expect restore_into(cut_short).exit_code == 0 and not was_any_asked_for(fetched)
  })
}

test "an earlier release's work doesn't name its folder, so it stays, and is carried on in place" {
  contents = noise(1, 20_000)
  with_backup([("big", contents)], () => {
    draft = "{hash_of(peer_address("vault"))}-{hash_of(Peers.manifests["big"])}"
    write_file("data/recovered/.chunkup-unfinished-{hash_of("big")}/{draft}", contents)
    expect restore_into("data").exit_code == 0

    main_host().edit_disk(disk => { disk.free_bytes = 10_000 })
    expect restore_into("data/recovered").exit_code == 0 and Peers.downloads.is_empty()
    expect names_in("data/recovered") == ["big"]
  })
}

test "a file that fills the disk costs another folder's restore none of its work" {
  with_backup([("big", noise(1, 20_000)), ("sub/big", noise(2, 20_000))], () => {
    _ = Interruption.kill.cut_short("out --only sub")
    unfinished = names_in("out")

    main_host().edit_disk(disk => { disk.free_bytes = 10_000 })
    expect names_not("restored", restore_into("out/sub --only big")) == ["big"]
    expect names_in("out") == unfinished
  })
}

test "--only with one spelling of a folder leaves the work on the files that another one lists" {
  with_files([], () => {
    ignore_case()
    write_file("data/d/big", noise(1, 20_000))
    expect back_up().exit_code == 0
    fetched = Interruption.kill.cut_short("out")

    plant("D/a", "one")
    expect restore_into("out --only D").exit_code == 0
    expect restore_into("out").exit_code == 0 and not was_any_asked_for(fetched)
  })
}

// Restores go into out, out/sub and out/sub/sub, and the server has big, sub/big and sub/sub/big.
type Depth = Int where 0 <= it <= 2
data Download { folder: Depth, file: Depth }
type Downloads = List<Download> where it.size <= 4

fn folder_at(depth: Depth) -> Text { "out" + "/sub".repeat(depth) }
fn file_at(depth: Depth) -> Text { "sub/".repeat(depth) + "big" }

test "a finished restore removes just its own folder's work, and that on the files it restored" (
  killed: Downloads,
  folder: Depth,
  is_still_listed: [Bool; 3],
  is_only_sub: Bool,
) {
  with_files([("out/mine", "mine"), ("data/sub/small", "1")], () => {
    for depth in 0..3 { write_file("data/{file_at(depth)}", noise(depth, 20_000)) }
    expect back_up().exit_code == 0

    var drafts = Map<Download, Text>()
    for download in killed {
      if drafts.has(download) { continue }
      before = names_in("out")
      _ = Interruption.kill.cut_short(
        "{folder_at(download.folder)} --only {file_at(download.file)}"
      )
      drafts[download] =
        names_in("out").last_where(name => not before.has(name)) else panic("it left no draft")
    }

    for depth, is_listed in is_still_listed {
      if not is_listed { _ = Peers.manifests.swap_remove(file_at(depth)) }
    }

    only = if is_only_sub { " --only sub" } else { "" }
    expect restore_into(folder_at(folder) + only).exit_code == 0

    for download, draft in drafts {
      depth = download.folder + download.file - folder  // Of its file, below the finished folder.
      is_covered = depth >= if is_only_sub { 1 } else { 0 }
      was_restored = is_still_listed.get(depth) == true
      is_gone = is_covered and (was_restored or download.folder == folder)
      expect names_in("out").has(draft) == not is_gone
    }
  })
}

test "whatever fails, a file is as it was or whole, and the next restore finishes" {
  with_backup([("a", noise(1, 6000)), ("d/e/b", "two")], () => {
    write_file("out/a", "mine")
    main_host().run_function(() => {
      file_details.chmod("out/a", 0o440)
      io.sync("out/a")
    })

    first = simulate(() => run_command(restore_words("out --replace")))
    expect read_file("out/a") == "mine" or is_restored("a")
    expect read_file("out/d/e/b") is none or is_restored("d/e/b")
    expect first.exit_code != 0 or (is_restored("a") and is_restored("d/e/b"))
    expect mode_of("out/a") == 0o440

    expect restore_into("out --replace").exit_code == 0
    main_host().power_loss()
    main_host().start()
    expect is_restored("a") and is_restored("d/e/b") and mode_of("out/a") == 0o440
    expect names_in("out") == ["a", "d", "d/e", "d/e/b"]
  })
}

test "what a failed sync lost isn't carried on from, though cutting it off failed at first" {
  with_backup([("a", "one")], () => {
    write_file("out/a", "mine")
    faults = "error(Disk.sync_yielding, 7, failed(other)), error(Disk.size, 3, failed(other)), "
      + "late_power_loss(after_failed_sync, 1)"
    first = simulate(replay: faults, () => run_command(restore_words("out --replace")))
    expect first.exit_code == 1

    expect restore_into("out --replace").exit_code == 0
    main_host().power_loss()
    main_host().start()
    expect is_restored("a")
  })
}

test "a kill or a power cut at any point costs at most one batch" {
  with_backup([("a", noise(1, 12_000))], () => {
    _ = simulate(only: [:crash, :power_loss], () => run_command(restore_words("out")))
    expect restore_into("out").exit_code == 0 and is_restored("a")
    expect chunks_fetched_again() <= 16
  })
}

test "a disk with no modes, links or exclusive renames can be restored to, and carried on" {
  with_backup([("a", "1"), ("big", noise(1, 20_000))], () => {
    use_fat_disk()
    write_file("out/big", "mine")
    fetched = Interruption.kill.cut_short("out --replace --only big")
    expect restore_into("out --replace").exit_code == 0 and not was_any_asked_for(fetched)
    expect names_in("out") == ["a", "big"] and is_restored("a") and is_restored("big")
  })
}

// ## The journal, the link and other runs

test "a restore leaves a journal's chunks and its folder, and works into any folder" {
  with_four_files(() => {
    before = read_file(journal_file())
    expect run_command("--restore out --server {peer_address("vault")}").exit_code == 0
    expect read_file(journal_file()) == before

    expect restore_into("out").exit_code == 0 and restore_into("part --only d/").exit_code == 0
    since = checkpoint()
    expect back_up("--journal restores").exit_code == 0
    expect since.outgoing_calls("POST /chunks/query").size == 3  // It knew none of the chunks.
  })
}

test "a restore can't run beside another run with its journal" {
  with_four_files(() => {
    restoring = restore_words("out")
    (first, second) = each(
      (restoring, each(restore_words("part"), backup_words("--journal restores"))),
      (backup_words("--journal restores"), restoring),
    )

    process = start_command("{first} --rate 1")
    wait(150s)
    expect run_command(second)
      == CommandResult { exit_code: 2, stderr: "chunkup: another run is using this server\n" }
    expect process.wait_for_exit(1h) == 0
  })
}

test "two restores into one folder, with two journals, spoil nothing" {
  with_backup([("a", noise(1, 6000))], () => {
    runs = simulate(only: [], () => tasks.map_index(2, at => {
      run_command("--restore out --server {peer_address("vault")} --journal j{at}")
    }))

    expect runs.any(run => run.exit_code == 0) and is_restored("a")
    expect runs.all(run => run.exit_code == 0 or names_not("restored", run) == ["a"])
    expect restore_into("out").exit_code == 0 and names_in("out") == ["a"]
  })
}

test "a restore keeps to the rate, after a backup and after failures" {
  with_backup([("a", "1")], () => {
    Peers.arrivals = copy Peers.arrivals.last_items(1)
    Peers.mishaps[each(2..=5)] = each(
      FakeResponse { status: 0 },
      FakeResponse { status: 429 },
      FakeResponse { status: 500 },
      FakeResponse { body: "<html>Sign in</html>" },
    )

    expect restore_into("out --rate 6").exit_code == 0 and is_restored("a")
    expect Peers.arrivals.size == 6 and 10s <= shortest_gap() < 11s
  })
}

test "a server that asks a restore for a wait gets it" {
  with_backup([("a", "1")], () => {
    Peers.arrivals.clear()
    Peers.mishaps[4] = FakeResponse { status: each(429, 503), headers: [("retry-after", "600")] }
    expect restore_into("out").exit_code == 0 and Peers.arrivals[4] - Peers.arrivals[3] >= 10m
  })
}

test "a download times out only after 2 minutes with no progress" {
  with_backup([("a", noise(1, 1000))], () => {
    (behavior, exit_code) = each(
      (Behavior { response: :slow(119s) }, 0),
      (Behavior { send_duration: 5m }, 0),
      (Behavior { response: :slow(121s) }, 1),
    )

    set_peer_behavior("vault", Behavior { ..behavior, path: "/chunks/get" })
    since = checkpoint()
    expect restore_into("out").exit_code == exit_code
    expect since.outgoing_calls("POST /chunks/get").size == if exit_code == 0 { 1 } else { 10 }
  })
}

test "the token goes with every request of a restore" {
  with_variables(["CHUNKUP_TOKEN=placeholder-token"], [], () => {
    plant("a", "1")
    since = checkpoint()
    expect restore_into("out").exit_code == 0
    expect since.outgoing_calls("POST").map(call => call.header("authorization"))
      == List.filled(4, "Bearer placeholder-token")
  })
}

// ## Keeping old files

test "each file that's replaced is kept, and a second restore changes nothing" {
  with_backup([("a.txt", "one"), ("d/b.txt", "three"), ("new", "five"), ("same", "four")], () => {
    write_file("out/a.txt", "mine")
    write_file("out/d/b.txt", "x")
    write_file("out/d/b.txt.old", "older")
    write_file("out/same", "four")
    in_2020 = system.FileTime.from_seconds(1_600_000_000)
    main_host().run_function(() => {
      file_details.chmod("out/a.txt", 0o640)
      file_details.set_times("out/a.txt", in_2020, in_2020)
    })

    expect restore_into(keeping) == CommandResult {
      stdout: """
        a.txt: 3 bytes fetched, 0 skipped, old file kept as a.txt.old
        d/b.txt: 5 bytes fetched, 0 skipped, old file kept as d/b.txt.old.2
        new: 4 bytes fetched, 0 skipped
        same: 0 bytes fetched, 4 skipped
        Restored 4 files: 12 bytes fetched, 4 skipped

        """,
    }

    expect Peers.files.keys().all(name => is_restored(name))
    expect mode_of("out/a.txt") == 0o640 and mode_of("out/a.txt.old") == 0o640
    expect read_file("out/a.txt.old") == "mine" and modified_time("out/a.txt.old") == in_2020
    expect read_file("out/d/b.txt.old") == "older" and read_file("out/d/b.txt.old.2") == "x"
    expect names_in("out")
      == ["a.txt", "a.txt.old", "d", "d/b.txt", "d/b.txt.old", "d/b.txt.old.2", "new", "same"]

    before = stats_in("out")
    run = restore_into(keeping)
    expect run.exit_code == 0
    expect run.stdout.ends_with("Restored 4 files: 0 bytes fetched, 16 skipped\n")
    expect stats_in("out") == before

    expect run_command("out --server {peer_address("vault")} --moved").exit_code == 0
    expect Peers.files["a.txt.old"] == "mine".bytes
  })
}

test "a kept file takes no name that the server lists, even outside --only, nor a dead link's" {
  with_backup([("a", "one"), ("a.old", "two"), ("a.old.2/x", "six")], () => {
    write_file("out/a", "mine")
    Intruder.dead_link.put_at("out/a.old.3")

    run = restore_into("{keeping} --only a")
    expect run.exit_code == 0
    expect run.stdout.starts_with("a: 3 bytes fetched, 0 skipped, old file kept as a.old.4\n")
    expect names_in("out") == ["a", "a.old.3", "a.old.4"]
    expect is_restored("a") and read_file("out/a.old.4") == "mine" and read_file("nowhere") is none
  })
}

test "a file whose kept name would be too long is neither fetched nor replaced" {
  long = "n".repeat(255)
  with_backup([(long, "one"), ("z", "two")], () => {
    for name in [long, "z"] { write_file("out/{name}", "mine") }

    run = restore_into(keeping)
    expect run.exit_code == 1 and names_not("restored", run) == [long]
    expect run.stderr.contains("the old file can't be kept: its name would be too long\n")
    expect run.stdout == """
      z: 3 bytes fetched, 0 skipped, old file kept as z.old
      Restored 1 file: 3 bytes fetched, 0 skipped

      """
    expect read_file("out/{long}") == "mine" and times_asked_for("one") == 0
    expect names_in("out") == [long, "z", "z.old"]
  })
}

test "keeping a file doesn't change which chunks are fetched" {
  original = noise(1, 9000)
  edited = concat([original[..4000], "new", original[4000..]])
  with_backup([("disk.img", original)], () => {
    write_file("out/disk.img", edited)
    run = restore_into("{keeping} --chunk-size 256")
    expect run.stdout.starts_with("disk.img: 516 bytes fetched, 8,484 skipped, old file kept as")
    expect is_restored("disk.img") and read_file_bytes("out/disk.img.old") == edited
  })
}

test "nothing is kept for a file whose download fails" {
  with_files([("out/a", "mine")], () => {
    each(Ending.no_chunk, Ending.wrong_chunk).arrange("a")
    expect names_not("restored", restore_into(keeping)) == ["a"]
    expect names_in("out") == ["a"] and read_file("out/a") == "mine"
  })
}

test "on a disk with no links, a file is kept if there's room, and costs the others none if not" {
  with_backup([("big", noise(1, 10_000)), ("c", noise(2, 25_000))], () => {
    use_fat_disk()
    write_file("out/big", noise(3, 50_000))
    write_file("out/c", "mine")
    main_host().edit_disk(disk => { disk.free_bytes = 30_000 })

    run = restore_into(keeping)
    expect run.exit_code == 1 and names_not("restored", run) == ["big"]
    expect names_in("out") == ["big", "c", "c.old"]
    expect read_file_bytes("out/big") == noise(3, 50_000)
    expect is_restored("c") and read_file("out/c.old") == "mine"
  })
}

test "whatever fails, a file stays under its name until it's kept, and the next restore finishes" {
  (has_links, has_swaps) = (each(true, false), each(true, false))
  with_backup([("a", "one")], () => {
    main_host().edit_disk(disk => {
      disk.supports_links = has_links
      disk.supports_swaps = has_swaps
    })

    write_file("out/a", "mine")
    write_file("out/a.old", "older")
    main_host().run_function(() => {
      file_details.chmod("out/a", 0o440)
      io.sync_tree("out")
    })

    modified = modified_time("out/a")
    first = simulate(() => run_command(restore_words(keeping)))
    expect text_of("a") == "mine" or (is_restored("a") and kept_for_a() == ["older", "mine"])
    expect first.exit_code != 0 or is_restored("a")

    expect restore_into(keeping).exit_code == 0
    main_host().power_loss()
    main_host().start()
    expect is_restored("a") and mode_of("out/a") == 0o440
    expect kept_for_a() == ["older", "mine"] or kept_for_a() == ["older", "mine", "mine"]
    for name in names_in("out")[2..] {
      expect mode_of("out/{name}") == 0o440 and modified_time("out/{name}") == modified
    }
  })
}

// What the user does while out/a is being restored.
type Meddling = take_kept_name | edit_in_place | save_anew

// Returns false if it was too late to write anything.
fn Meddling.write(self, text: Str) -> Bool {
  main_host().run_function(() => {
    if self == :take_kept_name and io.exists("out/a.old") { return false }
    match self {
      :take_kept_name => io.save("out/a.old", text)
      :edit_in_place => io.open_to_write("out/a").write_at(0, text)
      :save_anew => io.save("out/a", text)
    }

    true
  })
}

test "what the user writes at any point in a restore isn't lost" {
  (meddling, has_links) = (each(Meddling.all), each(true, false))
  with_backup([("a", "one")], () => {
    main_host().edit_disk(disk => { disk.supports_links = has_links })
    meddle_at_each_file_operation(
      restore_words(keeping),
      prepare: () => {
        remove_tree("out")
        write_file("out/a", "mine")
      },
      meddle: () => meddling.write("newer"),
      check: (run, did_write) => {
        left = kept_for_a() + [text_of("a")]
        expect left.has("newer") == (did_write == true)
        expect meddling != :take_kept_name or left.has("mine")
        expect run.exit_code == 0 or (names_not("restored", run) == ["a"] and text_of("a") != "one")
      },
    )
  })
}

test "two restores that keep old files in one folder, with two journals, lose nothing" {
  with_backup([("a", "one")], () => {
    write_file("out/a", "mine")
    runs = simulate(only: [], () => tasks.map_index(2, at => {
      run_command("--restore {keeping} --server {peer_address("vault")} --journal j{at}")
    }))

    // The second may have compared the file before the first replaced it.
    expect kept_for_a() == ["mine"] or kept_for_a() == ["mine", "one"]
    expect runs.any(run => run.exit_code == 0) and is_restored("a")
    expect runs.all(run => run.exit_code == 0 or names_not("restored", run) == ["a"])
  })
}

test "on a disk that ignores case, a kept file that's in another's place is kept again" {
  with_backup([("a", "one"), ("a.OLD", "two")], () => {
    ignore_case()
    write_file("out/a", "mine")
    run = restore_into(keeping)
    expect run.exit_code == 0 and run.stdout.contains("old file kept as a.OLD.old\n")
    expect ["a", "a.OLD", "a.OLD.old"].map(name => text_of(name)) == ["one", "two", "mine"]
  })
}

// ## Several spellings of one name

// The user renamed and edited a file, and out has one file for both.
fn with_two_spellings(name: Str, contents: Str, story: fn()) {
  is_linked = each(false, true)
  with_backup([("A", "old"), ("a", "new")], () => {
    ignore_case()
    write_file("out/{name}", contents)
    if is_linked {
      main_host().run_function(() => file_details.make_hard_link("out/{name}", "linked"))
    }

    story()
  })
}

test "a file that's right for a later spelling isn't replaced for an earlier one" {
  with_two_spellings("a", "new", () => {
    run = restore_into(each("out --replace", keeping))
    expect run.exit_code == 1 and names_not("restored", run) == ["A"]
    expect run.stdout
      == "a: 0 bytes fetched, 3 skipped\nRestored 1 file: 0 bytes fetched, 3 skipped\n"
    expect names_in("out") == ["a"] and text_of("a") == "new"
  })
}

test "a file that's right for an earlier spelling stays, unless --only chooses the later one" {
  with_two_spellings("A", "old", () => {
    run = restore_into("out --replace")
    expect run.exit_code == 1 and names_not("restored", run) == ["a"]
    expect run.stdout
      == "A: 0 bytes fetched, 3 skipped\nRestored 1 file: 0 bytes fetched, 3 skipped\n"
    expect text_of("A") == "old"

    expect restore_into("out --replace --only a").exit_code == 0 and text_of("A") == "new"
  })
}

const clash_of_a = """
  chunkup: a: not restored: this disk takes its name for that of another file, so choose one with --only
  chunkup: the restore is incomplete

  """

test "without --replace, a later spelling is reported as a clash, and not as a different file" {
  with_two_spellings("A", "old", () => {
    run = restore_into("out")
    expect run.exit_code == 1 and run.stderr == clash_of_a and text_of("A") == "old"
  })
}

test "a file that was reported as restored stays, even if the server then loses its manifest" {
  with_two_spellings("A", "old", () => {
    first_line = "A: 0 bytes fetched, 3 skipped\n"
    process = start_command(restore_words("out --replace --rate 6"))
    wait_for(10m, () => process.stdout() == first_line)
    Peers.manifest_mishaps["A"] = FakeResponse { status: 404 }

    expect process.wait_for_exit(10m) == 1 and process.stderr() == clash_of_a
    expect process.stdout() == first_line + "Restored 1 file: 0 bytes fetched, 3 skipped\n"
    expect text_of("A") == "old"
  })
}

test "a file that's right for no spelling is restored for the first" {
  with_two_spellings("a", "mine", () => {
    run = restore_into("out --replace")
    expect run.exit_code == 1 and names_not("restored", run) == ["a"]
    expect run.stdout.ends_with("Restored 1 file: 3 bytes fetched, 0 skipped\n")
    expect text_of("a") == "old"
  })
}

test "a file isn't replaced while the server doesn't say whether it's right for another spelling" {
  (ending, left) = each(
    (each(Ending.server_error, Ending.other_manifest), "a"),
    (each(Ending.no_manifest, Ending.flawed_manifest), "A"),
  )

  with_files([("out/a", "a")], () => {
    ignore_case()
    plant("A", "A")
    ending.arrange("a")
    expect restore_into("out --replace").exit_code == 1 and text_of("a") == left
  })
}

test "whatever fails, a file that's right for one spelling isn't replaced for another" {
  with_two_spellings("a", "new", () => {
    main_host().run_function(() => io.sync_tree("."))
    expect simulate(() => run_command(restore_words("out --replace"))).exit_code != 0
    expect text_of("a") == "new"
  })
}

test "a file that the user puts right during its download isn't replaced" {
  (saved, restored) = each(("old", "A"), ("new", "a"))
  with_two_spellings("a", "mine", () => {
    set_peer_behavior("vault", Behavior { path: "/chunks/get", response: :slow(10s) })
    process = start_command(restore_words(keeping))
    wait(5s)
    _ = Meddling.save_anew.write(saved)

    expect process.wait_for_exit(1m) == 1 and process.stdout().starts_with("{restored}: ")
    expect text_of("a") == saved and not names_in("out").has("A.old")
  })
}

test "a file isn't restored into another spelling of a work folder, which would then be removed" {
  work = ".chunkup-unfinished-{hash_of("a")}"
  path = each(work.upper_ascii(), work.replace(".c", ".C")) + "/b"
  with_files([], () => {
    ignore_case()
    for listed in [path, "a"] { plant(listed, listed) }
    run = restore_into("out")
    expect run.exit_code == 1 and names_not("restored", run) == [path] and names_in("out") == ["a"]
  })
}

// Paths in byte order, and the name that each has where case and the encoding of accents are
// ignored.
table Alias    | path: Str  | folded: Str {
  upper_a      | "A"        | "a"
  upper_b      | "B"        | "b"
  upper_folder | "D/a"      | "d/a"
  lower_a      | "a"        | "a"
  lower_b      | "b"        | "b"
  upper_file   | "d/A"      | "d/a"
  lower_both   | "d/a"      | "d/a"
  split_accent | "e\u{301}" | "é"
  upper_accent | "É"        | "é"
}

fn Alias.name_where(self, ignores_case: Bool) -> Text {
  if ignores_case { @folded } else { @path }
}

type Version = one | two | three

// What the server has for a path, and what the user wrote to it. Linked files are all one file.
data Plan { backup: Version?, on_disk: Version?, is_linked: Bool }

// Returns what each name holds.
fn arrange_aliases(plans: [Plan], ignores_case: Bool) -> Map<Text, Text> {
  var contents = Map<Text, Text>()
  write_file("linked", "two")
  for at, alias in Alias.all {
    plan = plans[at]
    if plan.backup is some(version) { plant(alias.path, version.name) }
    written = plan.on_disk else continue
    name = alias.name_where(ignores_case)
    if contents.has(name) { continue }

    contents[name] = if plan.is_linked { "two" } else { written.name }
    write_file("out/{alias.path}", written.name)
    if plan.is_linked {
      main_host().run_function(() => {
        here = io.Folder.open_to_edit(".")
        here.remove("out/{alias.path}")
        file_details.make_hard_link_in(here, "linked", "out/{alias.path}")
      })
    }
  }

  contents
}

test "each name keeps a backup that it had, or gets its first, and the report is true" (
  plans: [Plan; 9],
  ignores_case: Bool,
  keeps_old: Bool,
) {
  with_files([], () => {
    if ignores_case { ignore_case() }
    before = arrange_aliases(plans, ignores_case)
    run = restore_into(if keeps_old { keeping } else { "out --replace" })

    listed = Alias.all.filter(alias => Peers.files.has(alias.path))
    for alias in listed {
      name = alias.name_where(ignores_case)
      backups = listed
        .filter(other => other.name_where(ignores_case) == name)
        .map(other => Peers.files[other.path].utf8_lossy())
      right = if before.get(name) is some(had) and backups.has(had) { had } else { backups[0] }
      expect text_of(alias.path) == right

      is_right = Peers.files[alias.path] == right.bytes
      expect run.stdout.lines().any(line => line.starts_with("{alias.path}: ")) == is_right
      expect names_not("restored", run).has(alias.path) == not is_right
    }

    is_complete = not listed.is_empty() and names_not("restored", run).is_empty()
    expect run.exit_code == if is_complete { 0 } else { 1 }
  })
}

// ## Bad sectors

// These bytes in a file stand for a bad sector, which stays with the file until it's overwritten.
const bad_sector = "EIO"

data FailingDisk {}

FailingDisk is Disk {
  fn read_at(self, file: system.OpenFile, at: Int, edit into: [u8]) -> Disk.read_at {
    if has_bad_sector(file, at, into.size) { return :failed(:other) }
    Disk.read_at(file, at, edit into)
  }

  fn read_at_yielding(
    self,
    file: system.OpenFile,
    at: Int,
    edit into: [u8],
  ) -> Disk.read_at_yielding {
    if has_bad_sector(file, at, into.size) { return :failed(:other) }
    Disk.read_at_yielding(file, at, edit into)
  }

  forward open,
    open_like,
    open_to_change,
    open_above,
    save_target,
    draft,
    draft_in_turn,
    draft_like,
    create_to_replace,
    publish,
    copy_range,
    write_at,
    sync,
    sync_yielding,
    resize,
    reserve,
    truncate_and_reopen,
    size,
    stat_file,
    lock,
    is_locked,
    sync_parent,
    unlink,
    keep_open,
    free_space,
    close,
    real_path
}

fn has_bad_sector(file: system.OpenFile, at: Int, size: Int) -> Bool {
  start = max(at - (bad_sector.size - 1), 0)
  var bytes = List.filled(at + size + (bad_sector.size - 1) - start, u8(0))
  Disk.read_at(file, start, edit bytes) is :ok(count) and bytes[..count].contains(bad_sector)
}

fn main_on_failing_disk() -> u8 {
  with Disk = FailingDisk {} { main() }
}

fn with_backup_on_failing_disk(name: Str, contents: [u8], story: fn()) {
  _ = peer_address("vault")
  files: [(Str, [u8])] = [("data/{name}", contents)]
  scenarios.run(
    main_on_failing_disk,
    autostart: false,
    settings: ["HOME=home"],
    files: files,
    () => {
      expect back_up().exit_code == 0
      story()
    },
  )
}

fn damage(path: Str, at: Size) {
  main_host().run_function(() => {
    io.Folder.open_to_edit("out").open_to_write(path).write_at(at, bad_sector)
  })
}

test "a file that can't be read is left out, until --replace keeps and replaces it" {
  with_backup_on_failing_disk("a", "one", () => {
    write_file("out/a", bad_sector)
    main_host().run_function(() => file_details.chmod("out/a", 0o640))

    refused = restore_into("out")
    expect refused.exit_code == 1 and names_not("restored", refused) == ["a"]
    expect refused.stderr.contains("can't be read") and refused.stderr.contains("--replace")
    expect names_in("out") == ["a"] and text_of("a") == bad_sector

    run = restore_into(keeping)
    expect run.exit_code == 0
    expect run.stdout.starts_with("a: 3 bytes fetched, 0 skipped, old file kept as a.old\n")
    expect is_restored("a") and mode_of("out/a") == 0o640 and text_of("a.old") == bad_sector
  })
}

test "a file that can't be read or linked can't be kept, so --keep-old doesn't replace it" {
  with_backup_on_failing_disk("a", "one", () => {
    use_fat_disk()
    write_file("out/a", bad_sector)

    run = restore_into(keeping)
    expect run.exit_code == 1 and run.stderr.contains("a: not restored: the old file can't be kept")
    expect text_of("a") == bad_sector and kept_for_a().is_empty()
    expect restore_into("out --replace").exit_code == 0 and names_in("out") == ["a"]
  })
}

test "a file that the user may not read isn't replaced" {
  with_backup([("a", "one")], () => {
    write_file("out/a", "two")
    main_host().run_function(() => file_details.chmod("out/a", 0o200))
    run = restore_into(each("out", "out --replace", keeping))
    expect run.exit_code == 1 and run.stderr.contains("a: not restored: access is denied\n")
    expect names_in("out") == ["a"] and read_file("out/a") == "two"
  })
}

test "of unfinished work with a bad sector, just that chunk is fetched again" {
  with_backup_on_failing_disk("big", noise(1, 20_000), () => {
    fetched = Interruption.kill.cut_short("out")
    [_, draft] = names_in("out") else panic("there's a folder with one draft")
    size = fetched.sum(hash => Peers.chunks[hash].size)
    (at, damaged) = each((0, fetched[0]), (size - bad_sector.size, fetched[31]))
    damage(draft, at)

    expect restore_into("out").exit_code == 0 and is_restored("big") and names_in("out") == ["big"]
    expect fetched.filter(earlier => was_any_asked_for([earlier])) == [damaged]
  })
}

type Sector = Int where 0 <= it < 200  // In hundreds of bytes.
type Sectors = List<Sector> where it.size <= 4

test "wherever the bad sectors are, --replace fetches just the chunks that can't be read" (
  in_work: Sectors,
  in_file: Sectors,
  has_grown: Bool,
) {
  original = noise(1, 20_000)
  with_backup_on_failing_disk("big", original, () => {
    _ = Interruption.kill.cut_short("out")
    [_, draft] = names_in("out") else panic("there's a folder with one draft")
    for sector in in_work { damage(draft, sector * 100) }
    if not in_file.is_empty() { write_file("out/big", original) }
    for sector in in_file { damage("big", sector * 100) }

    // The work is then that of another version.
    if has_grown {
      write_file("data/big", original + noise(2, 1000))
      expect back_up().exit_code == 0
    }

    at_hand = [draft, "big"].filter_map(name => read_file_bytes("out/{name}"))
    chunks = json.parse(Peers.manifests["big"]).at("chunks").items()
    lacking = chunks
      .map(chunk => chunk.at("hash").text())
      .filter(hash => not at_hand.any(bytes => bytes.contains(Peers.chunks[hash])))

    run = restore_into("out --replace")
    expect run.exit_code == 0 and is_restored("big") and names_in("out") == ["big"]
    expect Peers.downloads.flat_map(hashes => hashes) == lacking
    fetched = lacking.sum(hash => Peers.chunks[hash].size)
    expect run.stdout.starts_with("big: {fetched.with_commas()} bytes fetched")
  })
}
