// Restores over files and unfinished work that give read errors.
import file_details
import io
import json
import system
import server/scenarios { Peers, main_host, peer_address, read_file_bytes, write_file }
import ../main
import ../sample_data { noise }
import ./fake_server { Vault, was_any_asked_for }
import ./machine { kept_for_a, mode_of, names_in, text_of, use_fat_disk }
import ./runs { Interruption, back_up, is_restored, keeping, names_not, restore_into }

with scenarios
with Peers = Vault {}

// These bytes in a file stand for a bad sector, which stays with the file until it's overwritten.
const bad_sector = "EIO"

data FailingDisk {}

FailingDisk is Disk {
  fn read_at(self, file: system.OpenFile, at: Int, edit into: [u8]) -> Disk.read_at {
    if has_bad_sector(file, at, into.size) { return :failed(:other) }
    Disk.read_at(file, at, edit into)
  }

  fn read_at_yielding(
    self,
    file: system.OpenFile,
    at: Int,
    edit into: [u8],
  ) -> Disk.read_at_yielding {
    if has_bad_sector(file, at, into.size) { return :failed(:other) }
    Disk.read_at_yielding(file, at, edit into)
  }

  forward open,
    open_like,
    open_to_change,
    open_above,
    save_target,
    draft,
    draft_in_turn,
    draft_like,
    create_to_replace,
    publish,
    copy_range,
    write_at,
    sync,
    sync_yielding,
    resize,
    reserve,
    truncate_and_reopen,
    size,
    stat_file,
    lock,
    is_locked,
    sync_parent,
    unlink,
    keep_open,
    free_space,
    close,
    real_path
}

fn has_bad_sector(file: system.OpenFile, at: Int, size: Int) -> Bool {
  start = max(at - (bad_sector.size - 1), 0)
  var bytes = List.filled(at + size + (bad_sector.size - 1) - start, u8(0))
  Disk.read_at(file, start, edit bytes) is :ok(count) and bytes[..count].contains(bad_sector)
}

fn main_on_failing_disk() -> u8 {
  with Disk = FailingDisk {} { main.main() }
}

fn with_backup_on_failing_disk(name: Str, contents: [u8], story: fn()) {
  _ = peer_address("vault")
  files: [(Str, [u8])] = [("data/{name}", contents)]
  scenarios.run(
    main_on_failing_disk,
    autostart: false,
    settings: ["HOME=home"],
    files: files,
    () => {
      expect back_up().exit_code == 0
      story()
    },
  )
}

fn damage(path: Str, at: Size) {
  main_host().run_function(() => {
    io.Folder.open_to_edit("out").open_to_write(path).write_at(at, bad_sector)
  })
}

test "a file that can't be read is left out, until --replace keeps and replaces it" {
  with_backup_on_failing_disk("a", "one", () => {
    write_file("out/a", bad_sector)
    main_host().run_function(() => file_details.chmod("out/a", 0o640))

    refused = restore_into("out")
    expect refused.exit_code == 1 and names_not("restored", refused) == ["a"]
    expect refused.stderr.contains("can't be read") and refused.stderr.contains("--replace")
    expect names_in("out") == ["a"] and text_of("a") == bad_sector

    run = restore_into(keeping)
    expect run.exit_code == 0
    expect run.stdout.starts_with("a: 3 bytes fetched, 0 skipped, old file kept as a.old\n")
    expect is_restored("a") and mode_of("out/a") == 0o640 and text_of("a.old") == bad_sector
  })
}

test "a file that can't be read or linked can't be kept, so --keep-old doesn't replace it" {
  with_backup_on_failing_disk("a", "one", () => {
    use_fat_disk()
    write_file("out/a", bad_sector)

    run = restore_into(keeping)
    expect run.exit_code == 1 and run.stderr.contains("a: not restored: the old file can't be kept")
    expect text_of("a") == bad_sector and kept_for_a().is_empty()
    expect restore_into("out --replace").exit_code == 0 and names_in("out") == ["a"]
  })
}

test "of unfinished work with a bad sector, just that chunk is fetched again" {
  with_backup_on_failing_disk("big", noise(1, 20_000), () => {
    fetched = Interruption.kill.cut_short("out")
    [_, draft] = names_in("out") else panic("there's a folder with one draft")
    size = fetched.sum(hash => Peers.chunks[hash].size)
    (at, damaged) = each((0, fetched[0]), (size - bad_sector.size, fetched[31]))
    damage(draft, at)

    expect restore_into("out").exit_code == 0 and is_restored("big") and names_in("out") == ["big"]
    expect fetched.filter(earlier => was_any_asked_for([earlier])) == [damaged]
  })
}

type Sector = Int where 0 <= it < 200  // In hundreds of bytes.
type Sectors = List<Sector> where it.size <= 4

test "wherever the bad sectors are, --replace fetches just the chunks that can't be read" (
  in_work: Sectors,
  in_file: Sectors,
  has_grown: Bool,
) {
  original = noise(1, 20_000)
  with_backup_on_failing_disk("big", original, () => {
    _ = Interruption.kill.cut_short("out")
    [_, draft] = names_in("out") else panic("there's a folder with one draft")
    for sector in in_work { damage(draft, sector * 100) }
    if not in_file.is_empty() { write_file("out/big", original) }
    for sector in in_file { damage("big", sector * 100) }

    // The work is then that of another version.
    if has_grown {
      write_file("data/big", original + noise(2, 1000))
      expect back_up().exit_code == 0
    }

    at_hand = [draft, "big"].filter_map(name => read_file_bytes("out/{name}"))
    chunks = json.parse(Peers.manifests["big"]).at("chunks").items()
    lacking = chunks
      .map(chunk => chunk.at("hash").text())
      .filter(hash => not at_hand.any(bytes => bytes.contains(Peers.chunks[hash])))

    run = restore_into("out --replace")
    expect run.exit_code == 0 and is_restored("big") and names_in("out") == ["big"]
    expect Peers.downloads.flat_map(hashes => hashes) == lacking
    fetched = lacking.sum(hash => Peers.chunks[hash].size)
    expect run.stdout.starts_with("big: {fetched.with_commas()} bytes fetched")
  })
}
