// Restores that are cut short, and what becomes of their unfinished work.
import file_details
import io
import server/scenarios {
  Peers, checkpoint, main_host, peer_address, read_file, read_file_bytes, run_command, write_file,
}
import ../sample_data { noise }
import ./fake_server { Vault, chunks_fetched_again, hash_of, plant, was_any_asked_for }
import ./machine { ignore_case, mode_of, names_in, use_fat_disk }
import ./runs {
  Interruption, back_up, is_restored, names_not, restore_into, restore_words, with_backup,
  with_files,
}

with scenarios
with Peers = Vault {}

test "a restore that's cut short leaves nothing to back up, and the next one carries on" {
  other = peer_address("other")
  with_backup([("big", noise(1, 20_000))], () => {
    fetched = each(Interruption.all).cut_short("out")
    expect read_file_bytes("out/big") is none

    since = checkpoint()
    backing_up = run_command("out --server {other}")
    expect backing_up.exit_code == 1 and backing_up.stderr.ends_with("found nothing to back up\n")
    expect since.outgoing_calls("POST").is_empty()

    skipped = fetched.sum(hash => Peers.chunks[hash].size)
    run = restore_into("out")
    expect run.exit_code == 0 and not was_any_asked_for(fetched)
    expect run.stdout.contains(
      "{(20_000 - skipped).with_commas()} bytes fetched, {skipped.with_commas()} skipped"
    )
    expect names_in("out") == ["big"] and is_restored("big")
  })
}

test "if the backup has changed meanwhile, the new file is restored, with what was fetched" {
  original = noise(1, 20_000)
  changed = each(concat(["new", original]), copy original[..3000], noise(2, 20_000), [])
  with_backup([("big", original)], () => {
    fetched = Interruption.kill.cut_short("out")
    write_file("data/big", changed)
    expect back_up().exit_code == 0

    expect restore_into("out --chunk-size 256").exit_code == 0 and not was_any_asked_for(fetched)
    expect names_in("out") == ["big"] and read_file_bytes("out/big") == changed
  })
}

test "unfinished work is private, and goes once its file is found to be right" {
  with_backup([("big", noise(1, 20_000))], () => {
    _ = Interruption.kill.cut_short("out")
    [work, draft] = names_in("out") else panic("there's a folder with one draft")
    expect mode_of("out/{work}") == 0o700 and mode_of("out/{draft}") == 0o600

    write_file("out/big", Peers.files["big"])
    expect restore_into("out").exit_code == 0 and names_in("out") == ["big"]
  })
}

test "unfinished work outlasts a restore of other files, but not the file's place in the list" {
  with_backup([("d/big", noise(1, 20_000)), ("e", "1")], () => {
    _ = Interruption.kill.cut_short("out")
    unfinished = names_in("out")
    expect restore_into("out --only e").exit_code == 0 and names_in("out") == unfinished + ["e"]

    _ = Peers.manifests.swap_remove("d/big")
    expect restore_into("out").exit_code == 0 and names_in("out") == ["d", "e"]
  })
}

test "a finished restore leaves the work of a restore into a subfolder or a parent" {
  (cut_short, finished) = each(("data/recovered", "data"), ("e", "e/sub"))
  with_backup([("sub/big", noise(1, 20_000))], () => {
    fetched = Interruption.kill.cut_short(cut_short)
    expect restore_into(finished).exit_code == 0

    Peers.downloads.clear()
    expect restore_into(cut_short).exit_code == 0 and not was_any_asked_for(fetched)
  })
}

test "an earlier release's work doesn't name its folder, so it stays, and is carried on in place" {
  contents = noise(1, 20_000)
  with_backup([("big", contents)], () => {
    draft = "{hash_of(peer_address("vault"))}-{hash_of(Peers.manifests["big"])}"
    write_file("data/recovered/.chunkup-unfinished-{hash_of("big")}/{draft}", contents)
    expect restore_into("data").exit_code == 0

    main_host().edit_disk(disk => { disk.free_bytes = 10_000 })
    expect restore_into("data/recovered").exit_code == 0 and Peers.downloads.is_empty()
    expect names_in("data/recovered") == ["big"]
  })
}

test "a file that fills the disk costs another folder's restore none of its work" {
  with_backup([("big", noise(1, 20_000)), ("sub/big", noise(2, 20_000))], () => {
    _ = Interruption.kill.cut_short("out --only sub")
    unfinished = names_in("out")

    main_host().edit_disk(disk => { disk.free_bytes = 10_000 })
    expect names_not("restored", restore_into("out/sub --only big")) == ["big"]
    expect names_in("out") == unfinished
  })
}

test "--only with one spelling of a folder leaves the work on the files that another one lists" {
  with_files([], () => {
    ignore_case()
    write_file("data/d/big", noise(1, 20_000))
    expect back_up().exit_code == 0
    fetched = Interruption.kill.cut_short("out")

    plant("D/a", "one")
    expect restore_into("out --only D").exit_code == 0
    expect restore_into("out").exit_code == 0 and not was_any_asked_for(fetched)
  })
}

// Restores go into out, out/sub and out/sub/sub, and the server has big, sub/big and sub/sub/big.
type Depth = Int where 0 <= it <= 2
data Download { folder: Depth, file: Depth }
type Downloads = List<Download> where it.size <= 4

fn folder_at(depth: Depth) -> Text { "out" + "/sub".repeat(depth) }
fn file_at(depth: Depth) -> Text { "sub/".repeat(depth) + "big" }

test "a finished restore removes just its own folder's work, and that on the files it restored" (
  killed: Downloads,
  folder: Depth,
  is_still_listed: [Bool; 3],
  is_only_sub: Bool,
) {
  with_files([("out/mine", "mine"), ("data/sub/small", "1")], () => {
    for depth in 0..3 { write_file("data/{file_at(depth)}", noise(depth, 20_000)) }
    expect back_up().exit_code == 0

    var drafts = Map<Download, Text>()
    for download in killed {
      if drafts.has(download) { continue }
      before = names_in("out")
      _ = Interruption.kill.cut_short(
        "{folder_at(download.folder)} --only {file_at(download.file)}"
      )
      drafts[download] =
        names_in("out").last_where(name => not before.has(name)) else panic("it left no draft")
    }

    for depth, is_listed in is_still_listed {
      if not is_listed { _ = Peers.manifests.swap_remove(file_at(depth)) }
    }

    only = if is_only_sub { " --only sub" } else { "" }
    expect restore_into(folder_at(folder) + only).exit_code == 0

    for download, draft in drafts {
      depth = download.folder + download.file - folder  // Of its file, below the finished folder.
      is_covered = depth >= if is_only_sub { 1 } else { 0 }
      was_restored = is_still_listed.get(depth) == true
      is_gone = is_covered and (was_restored or download.folder == folder)
      expect names_in("out").has(draft) == not is_gone
    }
  })
}

test "whatever fails, a file is as it was or whole, and the next restore finishes" {
  with_backup([("a", noise(1, 6000)), ("d/e/b", "two")], () => {
    write_file("out/a", "mine")
    main_host().run_function(() => {
      file_details.chmod("out/a", 0o440)
      io.sync("out/a")
    })

    first = simulate(() => run_command(restore_words("out --replace")))
    expect read_file("out/a") == "mine" or is_restored("a")
    expect read_file("out/d/e/b") is none or is_restored("d/e/b")
    expect first.exit_code != 0 or (is_restored("a") and is_restored("d/e/b"))
    expect mode_of("out/a") == 0o440

    expect restore_into("out --replace").exit_code == 0
    main_host().power_loss()
    main_host().start()
    expect is_restored("a") and is_restored("d/e/b") and mode_of("out/a") == 0o440
    expect names_in("out") == ["a", "d", "d/e", "d/e/b"]
  })
}

test "what a failed sync lost isn't carried on from, though cutting it off failed at first" {
  with_backup([("a", "one")], () => {
    write_file("out/a", "mine")
    faults = "error(Disk.sync_yielding, 7, failed(other)), error(Disk.size, 3, failed(other)), "
      + "late_power_loss(after_failed_sync, 1)"
    first = simulate(replay: faults, () => run_command(restore_words("out --replace")))
    expect first.exit_code == 1

    expect restore_into("out --replace").exit_code == 0
    main_host().power_loss()
    main_host().start()
    expect is_restored("a")
  })
}

test "a kill or a power cut at any point costs at most one batch" {
  with_backup([("a", noise(1, 12_000))], () => {
    _ = simulate(only: [:crash, :power_loss], () => run_command(restore_words("out")))
    expect restore_into("out").exit_code == 0 and is_restored("a")
    expect chunks_fetched_again() <= 16
  })
}

test "a disk with no modes, links or exclusive renames can be restored to, and carried on" {
  with_backup([("a", "1"), ("big", noise(1, 20_000))], () => {
    use_fat_disk()
    write_file("out/big", "mine")
    fetched = Interruption.kill.cut_short("out --replace --only big")
    expect restore_into("out --replace").exit_code == 0 and not was_any_asked_for(fetched)
    expect names_in("out") == ["a", "big"] and is_restored("a") and is_restored("big")
  })
}
