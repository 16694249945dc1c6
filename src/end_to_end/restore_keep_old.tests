// Restores with --keep-old.
import file_details
import io
import system
import tasks
import server/scenarios {
  CommandResult, Peers, main_host, peer_address, read_file, read_file_bytes, run_command,
  write_file,
}
import ../sample_data { noise }
import ./fake_server { Vault, times_asked_for }
import ./machine {
  Intruder, ignore_case, kept_for_a, mode_of, modified_time, names_in, remove_tree, stats_in,
  text_of, use_fat_disk,
}
import ./runs {
  Ending, is_restored, keeping, meddle_at_each_file_operation, names_not, restore_into,
  restore_words, with_backup, with_files,
}

with scenarios
with Peers = Vault {}

test "each file that's replaced is kept, and a second restore changes nothing" {
  with_backup([("a.txt", "one"), ("d/b.txt", "three"), ("new", "five"), ("same", "four")], () => {
    write_file("out/a.txt", "mine")
    write_file("out/d/b.txt", "x")
    write_file("out/d/b.txt.old", "older")
    write_file("out/same", "four")
    in_2020 = system.FileTime.from_seconds(1_600_000_000)
    main_host().run_function(() => {
      file_details.chmod("out/a.txt", 0o640)
      file_details.set_times("out/a.txt", in_2020, in_2020)
    })

    expect restore_into(keeping) == CommandResult {
      stdout: """
        a.txt: 3 bytes fetched, 0 skipped, old file kept as a.txt.old
        d/b.txt: 5 bytes fetched, 0 skipped, old file kept as d/b.txt.old.2
        new: 4 bytes fetched, 0 skipped
        same: 0 bytes fetched, 4 skipped
        Restored 4 files: 12 bytes fetched, 4 skipped

        """,
    }

    expect Peers.files.keys().all(name => is_restored(name))
    expect mode_of("out/a.txt") == 0o640 and mode_of("out/a.txt.old") == 0o640
    expect read_file("out/a.txt.old") == "mine" and modified_time("out/a.txt.old") == in_2020
    expect read_file("out/d/b.txt.old") == "older" and read_file("out/d/b.txt.old.2") == "x"
    expect names_in("out")
      == ["a.txt", "a.txt.old", "d", "d/b.txt", "d/b.txt.old", "d/b.txt.old.2", "new", "same"]

    before = stats_in("out")
    run = restore_into(keeping)
    expect run.exit_code == 0
    expect run.stdout.ends_with("Restored 4 files: 0 bytes fetched, 16 skipped\n")
    expect stats_in("out") == before

    expect run_command("out --server {peer_address("vault")} --moved").exit_code == 0
    expect Peers.files["a.txt.old"] == "mine".bytes
  })
}

test "a kept file takes no name that the server lists, even outside --only, nor a dead link's" {
  with_backup([("a", "one"), ("a.old", "two"), ("a.old.2/x", "six")], () => {
    write_file("out/a", "mine")
    Intruder.dead_link.put_at("out/a.old.3")

    run = restore_into("{keeping} --only a")
    expect run.exit_code == 0
    expect run.stdout.starts_with("a: 3 bytes fetched, 0 skipped, old file kept as a.old.4\n")
    expect names_in("out") == ["a", "a.old.3", "a.old.4"]
    expect is_restored("a") and read_file("out/a.old.4") == "mine" and read_file("nowhere") is none
  })
}

test "a file whose kept name would be too long is neither fetched nor replaced" {
  long = "n".repeat(255)
  with_backup([(long, "one"), ("z", "two")], () => {
    for name in [long, "z"] { write_file("out/{name}", "mine") }

    run = restore_into(keeping)
    expect run.exit_code == 1 and names_not("restored", run) == [long]
    expect run.stderr.contains("the old file can't be kept: its name would be too long\n")
    expect run.stdout == """
      z: 3 bytes fetched, 0 skipped, old file kept as z.old
      Restored 1 file: 3 bytes fetched, 0 skipped

      """
    expect read_file("out/{long}") == "mine" and times_asked_for("one") == 0
    expect names_in("out") == [long, "z", "z.old"]
  })
}

test "keeping a file doesn't change which chunks are fetched" {
  original = noise(1, 9000)
  edited = concat([original[..4000], "new", original[4000..]])
  with_backup([("disk.img", original)], () => {
    write_file("out/disk.img", edited)
    run = restore_into("{keeping} --chunk-size 256")
    expect run.stdout.starts_with("disk.img: 516 bytes fetched, 8,484 skipped, old file kept as")
    expect is_restored("disk.img") and read_file_bytes("out/disk.img.old") == edited
  })
}

test "nothing is kept for a file whose download fails" {
  with_files([("out/a", "mine")], () => {
    each(Ending.no_chunk, Ending.wrong_chunk).arrange("a")
    expect names_not("restored", restore_into(keeping)) == ["a"]
    expect names_in("out") == ["a"] and read_file("out/a") == "mine"
  })
}

test "on a disk with no links, a file is kept if there's room, and costs the others none if not" {
  with_backup([("big", noise(1, 10_000)), ("c", noise(2, 25_000))], () => {
    use_fat_disk()
    write_file("out/big", noise(3, 50_000))
    write_file("out/c", "mine")
    main_host().edit_disk(disk => { disk.free_bytes = 30_000 })

    run = restore_into(keeping)
    expect run.exit_code == 1 and names_not("restored", run) == ["big"]
    expect names_in("out") == ["big", "c", "c.old"]
    expect read_file_bytes("out/big") == noise(3, 50_000)
    expect is_restored("c") and read_file("out/c.old") == "mine"
  })
}

test "whatever fails, a file stays under its name until it's kept, and the next restore finishes" {
  (has_links, has_swaps) = (each(true, false), each(true, false))
  with_backup([("a", "one")], () => {
    main_host().edit_disk(disk => {
      disk.supports_links = has_links
      disk.supports_swaps = has_swaps
    })

    write_file("out/a", "mine")
    write_file("out/a.old", "older")
    main_host().run_function(() => {
      file_details.chmod("out/a", 0o440)
      io.sync_tree("out")
    })

    modified = modified_time("out/a")
    first = simulate(() => run_command(restore_words(keeping)))
    expect text_of("a") == "mine" or (is_restored("a") and kept_for_a() == ["older", "mine"])
    expect first.exit_code != 0 or is_restored("a")

    expect restore_into(keeping).exit_code == 0
    main_host().power_loss()
    main_host().start()
    expect is_restored("a") and mode_of("out/a") == 0o440
    expect kept_for_a() == ["older", "mine"] or kept_for_a() == ["older", "mine", "mine"]
    for name in names_in("out")[2..] {
      expect mode_of("out/{name}") == 0o440 and modified_time("out/{name}") == modified
    }
  })
}

// What the user does while out/a is being restored.
type Meddling = take_kept_name | edit_in_place | save_anew

// Returns false if it was too late to write anything.
fn Meddling.write(self, text: Str) -> Bool {
  main_host().run_function(() => {
    if self == :take_kept_name and io.exists("out/a.old") { return false }
    match self {
      :take_kept_name => io.save("out/a.old", text)
      :edit_in_place => io.open_to_write("out/a").write_at(0, text)
      :save_anew => io.save("out/a", text)
    }

    true
  })
}

test "what the user writes at any point in a restore isn't lost" {
  (meddling, has_links) = (each(Meddling.all), each(true, false))
  with_backup([("a", "one")], () => {
    main_host().edit_disk(disk => { disk.supports_links = has_links })
    meddle_at_each_file_operation(
      restore_words(keeping),
      prepare: () => {
        remove_tree("out")
        write_file("out/a", "mine")
      },
      meddle: () => meddling.write("newer"),
      check: (run, did_write) => {
        left = kept_for_a() + [text_of("a")]
        expect left.has("newer") == (did_write == true)
        expect meddling != :take_kept_name or left.has("mine")
        expect run.exit_code == 0 or (names_not("restored", run) == ["a"] and text_of("a") != "one")
      },
    )
  })
}

test "two restores that keep old files in one folder, with two journals, lose nothing" {
  with_backup([("a", "one")], () => {
    write_file("out/a", "mine")
    runs = simulate(only: [], () => tasks.map_index(2, at => {
      run_command("--restore {keeping} --server {peer_address("vault")} --journal j{at}")
    }))

    // The second may have compared the file before the first replaced it.
    expect kept_for_a() == ["mine"] or kept_for_a() == ["mine", "one"]
    expect runs.any(run => run.exit_code == 0) and is_restored("a")
    expect runs.all(run => run.exit_code == 0 or names_not("restored", run) == ["a"])
  })
}

test "on a disk that ignores case, a kept file that's in another's place is kept again" {
  with_backup([("a", "one"), ("a.OLD", "two")], () => {
    ignore_case()
    write_file("out/a", "mine")
    run = restore_into(keeping)
    expect run.exit_code == 0 and run.stdout.contains("old file kept as a.OLD.old\n")
    expect ["a", "a.OLD", "a.OLD.old"].map(name => text_of(name)) == ["one", "two", "mine"]
  })
}
