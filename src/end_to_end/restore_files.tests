// What a restore creates, leaves and replaces on a good link.
import file_details
import io
import server/scenarios {
  Behavior, CommandResult, Peers, main_host, read_file, read_file_bytes, remove_file, run_command,
  set_peer_behavior, start_command, wait, write_file,
}
import ../sample_data { noise }
import ./fake_server { Vault, times_asked_for }
import ./machine { Intruder, mode_of, names_in }
import ./runs {
  back_up, backup_words, is_restored, keeping, names_not, restore_into, restore_words, with_backup,
  with_files, with_four_files,
}

with scenarios
with Peers = Vault {}

test "every file is restored in private, and a second restore fetches nothing" {
  with_four_files(() => {
    expect restore_into("out") == CommandResult {
      stdout: """
        a.txt: 3 bytes fetched, 0 skipped
        d/b.txt: 5 bytes fetched, 0 skipped
        d/e: 0 bytes fetched, 0 skipped
        dd: 4 bytes fetched, 0 skipped
        Restored 4 files: 12 bytes fetched, 0 skipped

        """,
    }

    expect names_in("out") == ["a.txt", "d", "d/b.txt", "d/e", "dd"]
    expect Peers.files.keys().all(name => is_restored(name))
    expect mode_of("out") == 0o700 and mode_of("out/d") == 0o700 and mode_of("out/dd") == 0o600

    Peers.downloads.clear()
    before = main_host().run_function(() => io.list("out"))
    run = restore_into("out")
    expect run.exit_code == 0
    expect run.stdout.ends_with("Restored 4 files: 0 bytes fetched, 12 skipped\n")
    expect Peers.downloads.is_empty() and main_host().run_function(() => io.list("out")) == before
  })
}

test "a file that differs is left out, and the user's other files stay" {
  with_four_files(() => {
    mine = each("", "on", "two", "one more")
    write_file("out/a.txt", mine)
    write_file("out/d/mine", "mine")

    run = restore_into("out")
    expect run.exit_code == 1 and run.stderr.starts_with("chunkup: a.txt: not restored: a differ")
    expect run.stderr.ends_with("\nchunkup: the restore is incomplete\n")
    expect run.stdout.ends_with("Restored 3 files: 9 bytes fetched, 0 skipped\n")
    expect read_file("out/a.txt") == mine and read_file("out/d/mine") == "mine"
  })
}

test "a file that became a folder comes back as the file, unless the folder is made first" {
  with_backup([("a", "one")], () => {
    remove_file("data/a")
    write_file("data/a/b", "two")
    expect back_up().exit_code == 0

    (restored, left_out) = each(("a", "a/b"), ("a/b", "a"))
    if restored == "a/b" { main_host().run_function(() => io.make_folders("out/a")) }
    run = restore_into("out")
    expect run.exit_code == 1 and names_not("restored", run) == [left_out] and is_restored(restored)
  })
}

test "--only takes a file or a folder by its whole name, and keeps the full paths" {
  (only, names, summary): (Str, List<Text>, Str) = each(
    (each("d", "d/"), ["d", "d/b.txt", "d/e"], "2 files: 5 bytes"),
    (each("d/b.txt", "d/b.txt/"), ["d", "d/b.txt"], "1 file: 5 bytes"),
    ("dd", ["dd"], "1 file: 4 bytes"),
  )

  with_four_files(() => {
    run = restore_into("part --only {only}")
    expect run.exit_code == 0 and names_in("part") == names
    expect run.stdout.ends_with("Restored {summary} fetched, 0 skipped\n")
  })
}

test "an --only that names nothing is reported" {
  with_four_files(() => {
    run = restore_into("part --only={each("a", "b.txt", "d/b", "/", "")}")
    expect run.exit_code == 1 and run.stderr == "chunkup: found nothing to restore\n"
    expect names_in("part").is_empty()
  })
}

test "a server with no files is reported" {
  with_files([], () => {
    expect restore_into("out") == CommandResult {
      exit_code: 1,
      stdout: "Restored 0 files: 0 bytes fetched, 0 skipped\n",
      stderr: "chunkup: found nothing to restore\n",
    }
  })
}

test "a restore that can't begin says why" {
  (arguments, complaints): (Str, List<Text>) = each(
    ("--restore photos/index.db", ["index.db"]),
    ("--restore photos --moved", ["--moved", "--restore"]),
    ("photos --only index.db", ["--only", "--restore"]),
    ("photos --replace", ["--replace", "--restore"]),
    ("--restore photos --keep-old", ["--keep-old", "--replace"]),
    ("photos --keep-old", ["--keep-old", "--replace"]),
    ("--restore photos/index.db --replace --keep-old", ["index.db"]),
    ("photos --replace --keep-old", ["--restore"]),
    ("--restore photos --replace --keep-old=yes", ["--keep-old"]),
    ("photos --restore out", ["FOLDER", "--restore"]),
    ("", ["FOLDER"]),
  )

  with_files([("photos/index.db", "one")], () => {
    run = run_command("{arguments} --server http://127.0.0.1:1 --journal j")
    expect run.exit_code == 2 and run.stdout == ""
    expect complaints.all(word => run.stderr.contains(word))
  })
}

test "a restore with a wrong setting doesn't create its folder" {
  (options, complaint) = each(
    ("--server http://127.0.0.1:1 --journal j --rate 60001", "--rate"),
    ("--server http://127.0.0.1:1 --journal photos/index.db", "index.db"),
    ("--server ftp://127.0.0.1 --journal j", "https"),
  )

  with_files([("photos/index.db", "one")], () => {
    run = run_command("--restore out {options}")
    expect run.exit_code == 2 and run.stdout == "" and run.stderr.contains(complaint)
    expect not names_in(".").has("out")
  })
}

test "a file that can't be written costs the others nothing, not even room" {
  with_backup([("a/closed", "1"), ("big", noise(1, 50_000)), ("c", noise(2, 15_000))], () => {
    write_file("out/a/mine", "mine")
    main_host().run_function(() => file_details.chmod("out/a", 0o500))
    main_host().edit_disk(disk => { disk.free_bytes = 30_000 })

    run = restore_into("out")
    expect run.exit_code == 1 and names_not("restored", run) == ["a/closed", "big"]
    expect names_in("out") == ["a", "a/mine", "c"] and is_restored("c")
  })
}

// ## Replacing

test "--replace keeps a file's permissions, and leaves its other hard links alone" {
  mode = each(0o644, 0o751, 0o400)
  with_four_files(() => {
    write_file("out/a.txt", "mine")
    main_host().run_function(() => {
      file_details.chmod("out/a.txt", mode)
      file_details.make_hard_link("out/a.txt", "linked")
    })

    expect restore_into("out --replace").exit_code == 0 and is_restored("a.txt")
    expect mode_of("out/a.txt") == mode and mode_of("out/dd") == 0o600
    expect read_file("linked") == "mine"
  })
}

test "--replace fetches only what the edited file lacks, given the backup's chunk size" {
  original = noise(1, 9000)
  edited = concat([original[..4000], "new", original[4000..]])
  with_backup([("disk.img", original), ("zeros", List.filled(3072, u8(0)))], () => {
    write_file("out/disk.img", edited)
    run = restore_into("out --chunk-size 256")
    expect run.exit_code == 1 and names_not("restored", run) == ["disk.img"]
    expect run.stdout.starts_with("zeros: 1,024 bytes fetched, 2,048 skipped\n")
    expect read_file_bytes("out/disk.img") == edited

    // The edit is in the chunk of 516 bytes at 3,880. With another size, what has shifted is
    // missed.
    (size, totals) = each((256, "516 bytes fetched, 8,484"), (8192, "5,120 bytes fetched, 3,880"))
    replacing = restore_into("out --replace --chunk-size {size}")
    expect replacing.exit_code == 0 and is_restored("disk.img")
    expect replacing.stdout.starts_with("disk.img: {totals} skipped\n")
  })
}

test "nothing but a regular file is replaced, even if it comes during the download" {
  intruder = each(Intruder.all)
  with_backup([("a", "one")], () => {
    write_file("out/a", "mine")
    process = start_command(restore_words("out --replace"))
    if each(false, true) {
      set_peer_behavior("vault", Behavior { path: "/chunks/get", response: :slow(10s) })
      wait(5s)
    }

    intruder.put_at("out/a")
    before = main_host().run_function(() => io.stat_no_follow("out/a"))

    expect process.wait_for_exit(1m) == 1 and process.stderr().contains("a: not restored")
    expect main_host().run_function(() => io.stat_no_follow("out/a")) == before
    expect read_file("nowhere") is none
  })
}

test "a file that's deleted during its download comes back in the next run, which fetches nothing" {
  with_backup([("a", "one")], () => {
    write_file("out/a", "mine")
    set_peer_behavior("vault", Behavior { path: "/chunks/get", response: :slow(10s) })
    process = start_command(restore_words("out --replace"))
    wait(5s)
    remove_file("out/a")

    expect process.wait_for_exit(1m) == 1
    expect process.stderr().starts_with("chunkup: a: not restored: no such file or folder\n")
    expect restore_into("out").exit_code == 0 and is_restored("a") and times_asked_for("one") == 1
  })
}

test "a file that's in the place of a folder stays" {
  with_four_files(() => {
    write_file("out/d", "mine")
    expect names_not("restored", restore_into("out --replace")) == ["d/b.txt", "d/e"]
    expect read_file("out/d") == "mine" and is_restored("dd")
  })
}

test "--replace parts two hard links whose backups differ" {
  with_backup([("a", "one"), ("b", "two")], () => {
    write_file("out/a", each("one", "two", "mine"))
    main_host().run_function(() => file_details.make_hard_link("out/a", "out/b"))
    expect restore_into("out --replace").exit_code == 0 and is_restored("a") and is_restored("b")
  })
}

test "--replace leaves the run's own journal, even if that was backed up" {
  with_files([("data/a", "1")], () => {
    expect back_up("--journal data/journals").exit_code == 0
    [_, _, name] = names_in("data") else panic("there's a file, a folder and a journal")
    before = read_file("data/{name}")
    expect before != Peers.files[name].utf8()  // It has gained its own chunk since.

    run = run_command("--restore {backup_words("--replace --journal data/journals")}")
    expect run.exit_code == 1 and names_not("restored", run) == [name]
    expect read_file("data/{name}") == before
  })
}

test "a file that the user may not read isn't replaced" {
  with_backup([("a", "one")], () => {
    write_file("out/a", "two")
    main_host().run_function(() => file_details.chmod("out/a", 0o200))
    run = restore_into(each("out", "out --replace", keeping))
    expect run.exit_code == 1 and run.stderr.contains("a: not restored: access is denied\n")
    expect names_in("out") == ["a"] and read_file("out/a") == "two"
  })
}
